// Merging takes each node once, so a coarser mesh never has more bonds than the finer one.
part of mesh

// `members` lists the nodes that have one of `count` parents, and lists each only once.
spec fn Mesh.lists_members(self, members: [u32], parents: [u32], count: Int) -> Bool {
  parents.size == @nodes.size
    and every parent in parents { parent == no_parent or parent < count }
    and every member in members { member < parents.size and parents[member] != no_parent }
    and members.size == parents.count(it => it != no_parent)
    and @bonds_among(members) == @bonds_with_parents(parents, parents.size)
}

spec fn Mesh.bonds_among(self, members: [u32]) -> Int { members.sum(member => @bonds_at(member)) }

spec fn Mesh.bonds_at(self, index: Int) -> Int {
  node = @nodes.get(index) else return 0
  max(bond_count(node), 0)
}

spec fn Mesh.bonds_with_parents(self, parents: [u32], end: Int) -> Int {
  require 0 <= end <= parents.size

  if end == 0 { return 0 }
  @bonds_with_parents(parents, end - 1)
    + if parents[end - 1] == no_parent { 0 } else { @bonds_at(end - 1) }
}

proof fn one_more_parent(mesh: Mesh, parents: [u32], index: Int, parent: u32, end: Int) {
  require 0 <= index < parents.size,
    0 <= end <= parents.size,
    parents[index] == no_parent,
    parent != no_parent

  claim mesh.bonds_with_parents(parents.with_item_at(index, parent), end)
    == mesh.bonds_with_parents(parents, end) + if index < end { mesh.bonds_at(index) } else { 0 }
}

proof fn has_no_more_bonds(mesh: Mesh, members: [u32], parents: [u32], count: Int) {
  require mesh.is_whole(), mesh.lists_members(members, parents, count)

  claim mesh.bonds_among(members) <= mesh.bonds.size
}
