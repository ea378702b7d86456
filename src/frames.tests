// Each number picks one of the frames so far as the parent of a new one.
fn tree_of(links: [(u8, Mobility)]) -> Tree {
  var tree = Tree.new()
  tree.add_root("f0")
  for i, (choice, mobility) in links {
    _ = tree.add("f{i + 1}", Link { parent: Int(choice) % (i + 1), mobility, name: "link{i + 1}" })
  }

  tree
}

test "a route goes up to the shared ancestor, and then down by inverses" {
  // The road has a car with two sensors, and a mast.
  tree = tree_of([(0, :moving), (1, :fixed), (1, :fixed), (0, :fixed)])
  across = tree.route(2, 3).map(hop => (copy tree.link(hop).name, hop.is_inverse()))
  expect across == [("link2", false), ("link3", true)]
  expect tree.route(4, 2).map(hop => tree.name(hop.to)) == ["f0", "f1", "f2"]
  expect tree.route(2, 2).is_empty()
  expect tree.is_rigid(2, 3) and tree.is_rigid(4, root) and not tree.is_rigid(2, 4)
}

test "the way back is the same route in reverse" (links: List<(u8, Mobility)>, a: u8, b: u8) {
  tree = tree_of(links)
  from = Int(a) % (links.size + 1)
  to = Int(b) % (links.size + 1)
  back = tree.route(to, from).map(hop => Hop { from: hop.to, to: hop.from })
  expect tree.route(from, to) == back.reversed()
  expect tree.is_rigid(from, to) == back.all(hop => tree.link(hop).mobility is :fixed)
}
