// A slow model of the spreading and the softening. It shares no code with the meshes or the
// multigrid solver: it works on the whole sheet, in F64, by conjugate gradients, and stops only
// when there's next to no error left.
import ../paint/areas { areas_of }
import ../paint/pigment { Paint }
import ../paint/sheet { Sheet, Wall }

data Amounts {
  red: F64 = 0.0,
  green: F64 = 0.0,
  blue: F64 = 0.0,
  clearness: F64 = 0.0,
  softness: F64 = 0.0,
}

Amounts is vector

// Green is in finer units than red and blue, and softness is in coarser ones.
inline fn Amounts.dot(self, other: Amounts) -> F64 {
  @red * other.red
    + @green * other.green * 1e-6
    + @blue * other.blue
    + @clearness * other.clearness
    + @softness * other.softness * 1e3
}

// A cell is at rest when it's the weighted average of its target and the neighbors that it reaches.
data Spring { pull: F64, target: Amounts, reaches_right: Bool, reaches_below: Bool }

pub fn modeled_paints(sheet: Sheet) -> List<Paint> {
  var amounts = at_rest(sheet.columns, sheet.cells.map(cell => {
    target = match cell.shore {
      some(shore) => Amounts {
        red: F64(shore.paint.red),
        green: F64(shore.paint.green),
        blue: F64(shore.paint.blue),
        clearness: F64(shore.paint.clearness),
        softness: F64(shore.softness),
      }
      none => Amounts {}
    }

    Spring {
      pull: F64(cell.pull) / 128.0,
      target,
      reaches_right: cell.right == :open,
      reaches_below: cell.below == :open,
    }
  }))

  // Only an area with a soft bank in view is blurred.
  soft_areas = areas_of(sheet)
    .filter(area => area.any(at => sheet.cells[at].shore is some(shore) and shore.softness > 0))
  if not soft_areas.is_empty() {
    blurred = at_rest(sheet.columns, List.filled_by(amounts.size, at => {
      // Each step of softness blurs by 600 fine units.
      blur = amounts[at].softness * 600.0 / F64(sheet.cell_size)
      cell = sheet.cells[at]
      Spring {
        pull: 1.0 / (blur * blur + 0.001),
        target: amounts[at],
        reaches_right: cell.right != :hard,
        reaches_below: cell.below != :hard,
      }
    }))

    for at in soft_areas.flatten() { amounts[at] = blurred[at] }
  }

  amounts.map(it => Paint {
    red: whole(it.red),
    green: whole(it.green),
    blue: whole(it.blue),
    clearness: whole(it.clearness),
  })
}

fn whole(amount: F64) -> i32 {
  i32(amount.round().to_int() else panic("the model diverged"))
}

fn at_rest(columns: Size, springs: [Spring]) -> List<Amounts> {
  eases = springs.map(spring => 1.0 / (spring.pull + 4.0))
  var values = List.filled(springs.size, Amounts {})
  var errors = springs.map(spring => spring.target * spring.pull)
  var heading = List.filled_by(springs.size, at => errors[at] * eases[at])
  var forces = List.filled(springs.size, Amounts {})
  var unrest = 0.0
  for at, error in errors { unrest += error.dot(heading[at]) }
  while unrest > 0.01 {
    var stiffness = 0.0
    for at, spring in springs {
      here = heading[at]
      var force = here * spring.pull
      if spring.reaches_right { force += here - heading[at + 1] }
      if at > 0 and springs[at - 1].reaches_right { force += here - heading[at - 1] }
      if spring.reaches_below and at + columns < springs.size {
        force += here - heading[at + columns]
      }

      if at >= columns and springs[at - columns].reaches_below {
        force += here - heading[at - columns]
      }

      forces[at] = force
      stiffness += force.dot(here)
    }

    stride = unrest / stiffness
    var remaining = 0.0
    for at, force in forces {
      values[at] += heading[at] * stride
      errors[at] -= force * stride
      remaining += errors[at].dot(errors[at]) * eases[at]
    }

    carried = remaining / unrest
    for at, error in errors { heading[at] = error * eases[at] + heading[at] * carried }
    unrest = remaining
  }

  values
}
