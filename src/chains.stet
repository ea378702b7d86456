// The sequence of transforms and inverses that leads from one frame to another.
import ./frames { Frame, Hop, Tree }
import ./types { Step, Type }

pub type Chain { pub readonly type_of: Type, pub readonly hops: List<Hop>, pub readonly step: Step }

// Returns none if the frames are the same. Moving links are taken at `step`.
pub fn between(tree: Tree, from: Frame, to: Frame, step: Step) -> Chain? {
  require tree.has(from), tree.has(to)

  // There's always a chain, and its links compose under the same rule as the user's own code.
  claim never panics
  claim (result is none) == (from == to)
  claim if result is some(chain) {
    chain.hops == tree.route(from, to)
      and chain.type_of is :transform(transform)
      and transform.source == from
      and transform.destination == to
      and transform.time == if tree.is_rigid(from, to) { :always } else { :at(step) }
  }

  hops = tree.route(from, to)
  first = try hops.first()
  var composed = link_type(tree, first, step)
  for i in 1..hops.size {
    invariant composed is :transform(transform)
      and transform.source == from
      and transform.destination == hops[i - 1].to
      and transform.time
        == if every j in 0..i { tree.is_fixed(hops[j]) } { :always } else { :at(step) }

    composed = types.combine(:then, composed, link_type(tree, hops[i], step)) catch _ {
      panic("the hops of a route meet")
    }
  }

  Chain { type_of: composed, hops, step }
}

fn link_type(tree: Tree, hop: Hop, step: Step) -> Type {
  types.of_hop(tree, hop, step) else panic("a link that has a step has a type")
}

// Returns the chain as it's written in a program.
pub fn Chain.code(self, tree: Tree) -> Text {
  @hops
    .map(hop => {
      name = @link_code(tree, hop)
      if hop.is_inverse() { "inverse({name})" } else { name }
    })
    .join(" then ")
}

pub fn Chain.link_code(self, tree: Tree, hop: Hop) -> Text {
  link = tree.link(hop)
  if link.mobility is :moving { "{link.name}[{@step}]" } else { link.name }
}

// Returns the frames that the chain passes through, as in "lidar -> car -> road".
pub fn Chain.stops(self, tree: Tree) -> Text {
  "{tree.name(@hops[0].from)} -> {@hops.map(hop => tree.name(hop.to)).join(" -> ")}"
}
