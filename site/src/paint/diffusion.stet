// Works out where paint comes to rest in a mesh: each node ends up as the weighted average of its
// neighbors and of its own target. Averaging again and again would take a million rounds to cross
// the page, so this is a multigrid solver, which leaves the long distances to coarser meshes.
import ./mesh { Mesh }

// Four amounts that spread together. They're an array so that one instruction can handle them all.
pub data Wash { amounts: [F32; 4] = [0.0; 4] }
pub Wash is vector

pub inline fn Wash.times(self, other: Wash) -> Wash {
  ([a, b, c, d], [e, f, g, h]) = (@amounts, other.amounts)
  Wash { amounts: [a * e, b * f, c * g, d * h] }
}

// A coarse mesh's errors spread over many pixels, and it's cheap to correct, so it gets more care.
table corrections_for(node_count: Int) -> Int {
  0..=5_000   => 6
  0..=300_000 => 2
  else        => 1
}

// Every group of bonded nodes needs at least one that has a pull.
pub fn settle(take mesh: Mesh, take targets: List<Wash>) -> List<Wash> {
  require targets.size == mesh.nodes.size
  proved require mesh.is_whole()
  claim never panics except ["deep recursion"]
  claim terminates
  claim result.size == old mesh.nodes.size

  var levels: List<Level> = [Level.of(mesh, finer_pulls: [])]
  levels[0].load_targets(targets)

  // A node's coordinates have 16 bits, so by then all that are bonded have been merged.
  for _ in 0..16 {
    invariant are_stacked(levels) and levels[0].values.size == old mesh.nodes.size

    if levels[levels.size - 1].mesh.bonds.is_empty() { break }
    coarser = levels[levels.size - 1].coarser()
    levels.push(coarser)
  }

  // Each mesh starts from the answer of the next coarser one.
  for depth in reverse 0..levels.size {
    invariant are_stacked(levels) and levels[0].values.size == old mesh.nodes.size

    if depth + 1 < levels.size { levels.edit_two(depth, depth + 1, Level.add_from) }
    for _ in 0..corrections_for(levels[depth].values.size) {
      invariant are_stacked(levels) and levels[0].values.size == old mesh.nodes.size

      correct(edit levels[depth..])
    }
  }

  levels[0].values.take()
}

// A node's load is its target times its pull, and its `ease` is 1 over all the weights on it.
data Level {
  mesh: Mesh,
  eases: List<F32>,
  loads: List<Wash>,
  values: List<Wash>,
  parents: List<u32> = [],
  // What each node's members pulled in the finer level, before merging weakened them.
  finer_pulls: List<F32>,
}

spec fn Level.is_whole(self) -> Bool {
  @mesh.is_whole() and @eases.size == @loads.size == @values.size == @mesh.nodes.size
}

spec fn Level.rests_on(self, coarser: Level) -> Bool {
  coarser.finer_pulls.size == coarser.values.size
    and @parents.size == @values.size
    and every parent in @parents { parent < coarser.values.size }
}

// Each level is a coarser copy of the one before it.
spec fn are_stacked(levels: [Level]) -> Bool {
  levels.size > 0
    and every level in levels { level.is_whole() }
    and every at in 1..levels.size { levels[at - 1].rests_on(levels[at]) }
}

// Only the amounts have changed.
spec fn Level.is_shaped_like(self, before: Level) -> Bool {
  identical(self, Level { ..before, loads: @loads, values: @values })
    and @loads.size == before.loads.size
    and @values.size == before.values.size
}

fn Level.of(take mesh: Mesh, take finer_pulls: List<F32>) -> Level {
  eases = mesh.nodes.map(node => 1.0 / (node.pull + mesh.bonds_of(node).sum(bond => bond.weight)))
  size = mesh.nodes.size
  Level {
    mesh,
    eases,
    finer_pulls,
    loads: List.filled(size, Wash {}),
    values: List.filled(size, Wash {}),
  }
}

fn Level.load_targets(edit self, targets: [Wash]) {
  for index, node in @mesh.nodes { @loads[index] = targets[index] * node.pull }
}

// Makes the next coarser level, whose targets are the averages of this one's.
fn Level.coarser(edit self) -> Level {
  proved require @is_whole()
  claim never panics
  claim result.is_whole() and @rests_on(result)
  claim identical(self, Level { ..old self, parents: @parents })

  mesh.Coarsening { mesh: merged, parents } = @mesh.coarsened()
  var totals = List.filled(merged.nodes.size, Wash {})
  var pulls = List.filled(merged.nodes.size, F32(0))
  for index, parent in parents {
    totals[parent] += @loads[index]
    pulls[parent] += @mesh.nodes[index].pull
  }

  for parent, pull in pulls {
    if pull > 0.0 { totals[parent] /= pull }
  }

  @parents = parents
  var level = Level.of(merged, finer_pulls: pulls)
  level.load_targets(totals)
  level
}

// Brings the first level's values closer to rest. Relaxing removes the fine part of their error,
// and the coarser levels work out the broad part.
fn correct(edit levels: [Level]) {
  proved require are_stacked(levels)
  decreases levels.size
  claim never panics except ["deep recursion"]
  claim every at, level in levels { level.is_shaped_like((old levels)[at]) }

  levels[0].relax()
  if levels.size == 1 { return }
  levels.edit_two(0, 1, Level.hand_error_to)
  correct(edit levels[1..])

  // A second try makes up for the coarser mesh's roughness, and costs little if it's much smaller.
  if levels[1].values.size * 3 <= levels[0].values.size {
    correct(edit levels[1..])
  } else {
    levels[1].rein_in()
  }

  levels.edit_two(0, 1, Level.add_from)
  levels[0].relax()
  levels[0].relax()
}

fn Level.relax(edit self) {
  proved require @is_whole()
  claim never panics
  claim @is_shaped_like(old self)

  relax(@mesh, @eases, @loads, edit @values)
}

simd fn relax(mesh: Mesh, eases: [F32], loads: [Wash], edit values: [Wash]) {
  for index, node in mesh.nodes {
    var total = loads[index]
    for bond in mesh.bonds_of(node) { total += values[bond.to] * bond.weight }
    values[index] = total * eases[index]
  }
}

simd fn Level.hand_error_to(edit self, edit coarser: Level) {
  proved require @is_whole() and coarser.is_whole() and @rests_on(coarser)
  claim never panics
  claim @is_shaped_like(old self) and coarser.is_shaped_like(old coarser)

  coarser.values.fill(Wash {})
  coarser.loads.fill(Wash {})
  for index, node in @mesh.nodes {
    value = @values[index]
    var unrest = @loads[index] - value * node.pull
    for bond in @mesh.bonds_of(node) { unrest += (@values[bond.to] - value) * bond.weight }
    coarser.loads[@parents[index]] += unrest
  }
}

// A coarser level's correction overshoots, by up to twice, and a second try takes that back.
// Without one, the overshoots of several levels would multiply, and the paint could run away. So
// this scales a correction down if it would add more strain to the finer level than it relieves.
simd fn Level.rein_in(edit self) {
  proved require @is_whole() and @finer_pulls.size == @values.size
  claim never panics
  claim @is_shaped_like(old self)

  var relief = Wash {}, strain = Wash {}
  for index, node in @mesh.nodes {
    value = @values[index]
    var force = value * @finer_pulls[index]

    // The finer level's bonds are twice as strong as these.
    for bond in @mesh.bonds_of(node) { force += (value - @values[bond.to]) * (2.0 * bond.weight) }
    strain += force * value
    relief += @loads[index] * value * 2.0
  }

  var share = Wash {}
  for at in 0..4 {
    share.amounts[at] = safe_share(relief.amounts[at], strain.amounts[at])
  }

  for edit value in @values { value = value * share }
}

fn safe_share(relief: F32, strain: F32) -> F32 {
  if relief >= strain { 1.0 } else if relief > 0.0 { relief / strain } else { 0.0 }
}

simd fn Level.add_from(edit self, edit coarser: Level) {
  proved require @rests_on(coarser)
  claim never panics
  claim @is_shaped_like(old self) and coarser.is_shaped_like(old coarser)

  for index, parent in @parents { @values[index] += coarser.values[parent] }
}
