// The tree of reference frames, and the routes through it.

// A frame's position in its tree. A parent always comes before its children.
pub type Frame = Size

pub const root: Frame = 0

// Whether a frame keeps its place in its parent.
pub type Mobility = fixed | moving

// What joins a frame to its parent. `name` is the transform from the frame to the parent.
pub data Link { parent: Frame, mobility: Mobility, name: Text }

// One link of a route, which may be crossed in either direction.
pub data Hop { from: Frame, to: Frame }

// `body` is the highest frame that can be reached from this one by fixed links alone.
type Node { name: Text, link: Link?, body: Frame }

pub type Tree { nodes: List<Node> }
  claim every frame, node in @nodes {
    match node.link {
      none => frame == root and node.body == root
      some(link) => link.parent < frame
        and node.body <= frame
        and node.body == if link.mobility is :fixed { @nodes[link.parent].body } else { frame }
    }
  }

pub fn Tree.new() -> Tree { Tree { nodes: [] } }

pub fn Tree.has(self, frame: Frame) -> Bool { frame < @nodes.size }

pub fn Tree.add_root(edit self, name: Str) {
  require not @has(root)

  @nodes.push(Node { name, link: none, body: root })
}

pub fn Tree.add(edit self, name: Str, take link: Link) -> Frame {
  require @has(link.parent)

  // The link is recorded as it was declared, and no other frame changes.
  claim result == old @nodes.size and @nodes.size == result + 1
  claim @nodes[result].link == old link and @nodes[..result] == old @nodes

  frame = @nodes.size
  body = if link.mobility is :fixed { @nodes[link.parent].body } else { frame }
  @nodes.push(Node { name, link, body })
  frame
}

pub fn Tree.name(self, frame: Frame) -> Str { @nodes[frame].name }

fn Tree.link_above(self, frame: Frame) -> read Link {
  if @nodes[frame].link is some(link) { link } else { panic("the root has no link") }
}

pub fn Tree.link(self, hop: Hop) -> read Link { @link_above(max(hop.from, hop.to)) }

// A link's transform leads from the child to the parent, so going down takes its inverse.
pub fn Hop.is_inverse(self) -> Bool { @from < @to }

// Returns whether two frames never move in relation to each other.
pub fn Tree.is_rigid(self, a: Frame, b: Frame) -> Bool { @nodes[a].body == @nodes[b].body }

spec fn Tree.is_child(self, child: Frame, parent: Frame) -> Bool {
  child < @nodes.size and @nodes[child].link is some(link) and link.parent == parent
}

// The hop follows a declared link, and is marked as an inverse just when it goes against it.
pub spec fn Tree.is_linked(self, hop: Hop) -> Bool {
  if hop.is_inverse() { @is_child(hop.to, hop.from) } else { @is_child(hop.from, hop.to) }
}

pub spec fn Tree.is_fixed(self, hop: Hop) -> Bool {
  child = max(hop.from, hop.to)
  child < @nodes.size and @nodes[child].link is some(link) and link.mobility is :fixed
}

// Each hop starts where the one before it ended.
pub spec fn leads(hops: [Hop], from: Frame, to: Frame) -> Bool {
  if hops.size == 0 { return from == to }
  hops[0].from == from
    and hops[hops.size - 1].to == to
    and every i in 1..hops.size { hops[i - 1].to == hops[i].from }
}

// Returns the links between two frames: up to the ancestor that they share, and then down.
pub fn Tree.route(self, from: Frame, to: Frame) -> List<Hop> {
  require @has(from), @has(to)

  claim terminates
  claim leads(result, from, to)
  claim every hop in result { @is_linked(hop) }

  // There's no detour, since the route never comes back to a frame that it has left.
  claim every i in 0..result.size {
    every j in i..result.size { result[i].from != result[j].to }
  }

  claim @is_rigid(from, to) == every hop in result { @is_fixed(hop) }

  var up = List<Hop>(), down = List<Hop>(), start = from, end = to
  while start != end {
    decreases start + end
    invariant @has(start) and @has(end)
    invariant leads(up, from, start)
    invariant if down.size == 0 {
      end == to
    } else {
      down[0].to == to and down[down.size - 1].from == end
    }

    invariant every i in 1..down.size { down[i].to == down[i - 1].from }
    invariant every hop in up { @is_child(hop.from, hop.to) and hop.from > max(start, end) }
    invariant every hop in down { @is_child(hop.to, hop.from) and hop.to > max(start, end) }
    invariant every i in 0..up.size {
      every j in i..up.size { up[i].from > up[j].to }
    }

    invariant every i in 0..down.size {
      every j in i..down.size { down[i].to > down[j].from }
    }

    invariant every a in up {
      every b in down { a.from != b.to }
    }

    invariant @is_rigid(from, to)
      == (@is_rigid(start, end)
        and up.all(hop => @is_fixed(hop))
        and down.all(hop => @is_fixed(hop)))

    // The later of the two can't be an ancestor of the other, so its link is on the route.
    if start > end {
      parent = @link_above(start).parent
      up.push(Hop { from: start, to: parent })
      start = parent
    } else {
      parent = @link_above(end).parent
      down.push(Hop { from: parent, to: end })
      end = parent
    }
  }

  up + down.reversed()
}
