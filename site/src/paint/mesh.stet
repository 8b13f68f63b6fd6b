// A mesh is a set of nodes that pull on each other through bonds. It starts with a node for each
// cell, and can be made coarser and coarser, which is how paint gets across the page quickly.
import ./grid { most_cells }

part lemmas/merging

pub data Bond { to: u32, weight: F32 }

// `pull` is how firmly a node is held to a paint of its own.
pub data Node { x: u16, y: u16, pull: F32, first_bond: u32, bonds_end: u32 }

pub data Mesh { nodes: List<Node> = [], bonds: List<Bond> = [] }

// Every bond belongs to one node, and leads to a node that's there.
pub spec fn Mesh.is_whole(self) -> Bool {
  @nodes.size <= most_cells
    and @bonds.size <= 4 * most_cells
    and @nodes.sum(bond_count) == @bonds.size
    and every node in @nodes { node.first_bond <= node.bonds_end <= @bonds.size }
    and every bond in @bonds { bond.to < @nodes.size }
}

// Whether every bond so far has been given to a node.
pub spec fn Mesh.is_between_nodes(self) -> Bool {
  @bonds_taken() == @bonds.size
    and @nodes.sum(bond_count) == @bonds.size
    and every node in @nodes { node.first_bond <= node.bonds_end <= @bonds.size }
}

spec fn bond_count(node: Node) -> Int { Int(node.bonds_end) - node.first_bond }

pub inline fn Mesh.bonds_of(self, node: Node) -> [Bond] { @bonds[node.first_bond..node.bonds_end] }

// Adds a node, which gets all the bonds that have been added since the last one.
pub inline fn Mesh.finish_node(edit self, x: u16, y: u16, pull: F32) {
  @nodes.push(Node { x, y, pull, first_bond: @bonds_taken(), bonds_end: u32(@bonds.size) })
}

inline fn Mesh.bonds_taken(self) -> u32 { @nodes.last()?.bonds_end else 0 }

// `parents` says which node of the coarser mesh each node of the finer one has become part of.
pub data Coarsening { mesh: Mesh, parents: List<u32> }

// A merged node is farther from the banks that hold it, so their pull meets this much resistance.
const added_resistance: F32 = 0.2

// Merges the nodes in each square of two by two. Those that a wall separates are kept apart, so a
// wall is as tight in the coarsest mesh as in the finest.
pub fn Mesh.coarsened(self) -> Coarsening {
  proved require @is_whole()
  claim never panics
  claim terminates
  claim result.mesh.is_whole() and result.parents.size == @nodes.size
  claim every parent in result.parents { parent < result.mesh.nodes.size }

  var parents = List.filled(@nodes.size, no_parent), members = List<u32>(), ends = List<u32>()
  members.reserve(@nodes.size)
  for index in 0..@nodes.size {
    invariant every done in 0..index { parents[done] != no_parent }
    invariant (ends.last() else 0) == members.size
    invariant every at, end in ends {
      (if at == 0 { 0 } else { ends[at - 1] }) < end <= members.size
    }

    if parents[index] != no_parent { continue }
    @gather(u32(index), u32(ends.size), edit parents, edit members)
    ends.push(u32(members.size))
  }

  var mesh = Mesh {}, start: u32 = 0
  proof has_no_more_bonds(self, members, parents, ends.size)
  for at, end in ends {
    invariant start == (if at == 0 { 0 } else { ends[at - 1] }) and mesh.nodes.size == at
    invariant mesh.is_between_nodes() and mesh.bonds.size <= @bonds_among(members[..start])
    invariant every bond in mesh.bonds { bond.to < ends.size }

    prove @bonds_among(members[..end])
      == @bonds_among(members[..start]) + @bonds_among(members[start..end])
    prove @bonds_among(members[..end]) <= @bonds_among(members)
    mesh.add_merged(self, members[start..end], parents)
    start = end
  }

  Coarsening { mesh, parents }
}

const no_parent = u32.max_value()

// Gives `parent` to a node and to all that it's bonded to within its square, and lists them.
fn Mesh.gather(self, seed: u32, parent: u32, edit parents: [u32], edit members: List<u32>) {
  proved require @is_whole() and @lists_members(members, parents, parent) and parent < most_cells
  proved require seed < parents.size and parents[seed] == no_parent
  claim never panics
  claim terminates
  claim @lists_members(members, parents, parent + 1) and members.size > old members.size
  claim parents[seed] != no_parent
    and every at, before in old parents { before == no_parent or parents[at] == before }

  (x, y) = (@nodes[seed].x / 2, @nodes[seed].y / 2)
  var next = members.size
  parents[seed] = parent
  members.push(seed)
  while next < members.size {
    decreases @nodes.size - next
    invariant @lists_members(members, parents, parent + 1)

    for bond in @bonds_of(@nodes[members[next]]) {
      other = @nodes[bond.to]
      if other.x / 2 == x and other.y / 2 == y and parents[bond.to] == no_parent {
        proof one_more_parent(self, parents, bond.to, parent, parents.size)
        parents[bond.to] = parent
        members.push(bond.to)
      }
    }

    next += 1
  }
}

fn Mesh.add_merged(edit self, fine: Mesh, members: [u32], parents: [u32]) {
  proved require fine.is_whole() and parents.size == fine.nodes.size and @is_between_nodes()
  proved require members.size > 0 and every member in members { member < fine.nodes.size }
  proved require @bonds.size + fine.bonds_among(members) <= 4 * most_cells
  claim never panics
  claim @is_between_nodes() and @nodes.size == old @nodes.size + 1
  claim @bonds.size <= old @bonds.size + fine.bonds_among(members)
  claim every at, bond in @bonds { parents.has(bond.to) or (old @bonds).get(at)?.to == bond.to }

  var pull = F32(0)
  first_bond = @bonds_taken()
  for done, member in members {
    invariant first_bond <= @bonds.size <= first_bond + fine.bonds_among(members[..done])
    invariant every at, it in @bonds { parents.has(it.to) or (old @bonds).get(at)?.to == it.to }

    pull += fine.nodes[member].pull
    for bond in fine.bonds_of(fine.nodes[member]) {
      to = parents[bond.to]
      if to == parents[member] { continue }

      // Merged nodes are twice as far apart, so each bond between them is half as strong.
      match @bonds[first_bond..].find_where(it => it.to == to) {
        some(at) => @bonds[first_bond + at].weight += bond.weight / 2
        none => @bonds.push(Bond { to, weight: bond.weight / 2 })
      }
    }
  }

  corner = fine.nodes[members[0]]
  @finish_node(corner.x / 2, corner.y / 2, pull / (1.0 + pull * added_resistance))
}
