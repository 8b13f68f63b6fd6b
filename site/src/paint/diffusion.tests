import ./mesh { Bond }

// A row of nodes, whose two ends are held firmly.
fn chain(size: Int) -> Mesh {
  var mesh = Mesh {}
  for x in 0..size {
    if x > 0 { mesh.bonds.push(Bond { to: u32(x - 1), weight: 1.0 }) }
    if x + 1 < size { mesh.bonds.push(Bond { to: u32(x + 1), weight: 1.0 }) }
    mesh.finish_node(u16(x), 0, if x == 0 or x + 1 == size { 1000.0 } else { 0.0 })
  }

  mesh
}

test "between two held ends, paint settles into an even ramp" {
  size = each(2, 3, 64, 101, 1200)
  targets = List.filled_by(size, x => Wash {} + (if x == 0 { 0.0 } else { 255.0 }))
  for x, wash in settle(chain(size), targets) {
    expect wash.amounts[0].is_near(255.0 * F32(x) / F32(size - 1), 1.0)
  }
}
