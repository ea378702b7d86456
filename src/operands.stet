// A checked expression, with the code for it. Repairs are made by combining these, so repaired code
// is typed by the same rules as any other.
import ./chains { Chain }
import ./frames { Frame, Hop, Tree }
import ./types { Function, Operator, Time, Transform, Type }

// From the loosest to the tightest.
type Binding = pipeline | sum | product | atom

// A transform's name, with any step that's written on it, or all of a held transform.
pub data Part {
  code: Text,
  transform: Transform,
  is_link: Bool = false,
  holds_motion: Bool = false,  // It's held, and has motions that cancel, so it's never given up.
}

// Each piece but a part applies to the one or two transforms that come before it.
pub type Piece =
  | part(Part)
  | group
  | inverse
  | then
  | joined  // by `motion`, but at one step, so it's an ordinary transform

// How a transform is written, so that a repair can replace one of its parts. It's in postfix order
// and not a tree, since repairs can nest a long line too deeply to recurse over.
pub data Makeup { pieces: List<Piece> }

pub fn Makeup.has_part(self, is_wanted: fn(Part) -> Bool) -> Bool {
  @pieces.any(piece => piece is :part(part) and is_wanted(part))
}

fn Makeup.wrap(take self, take outer: Piece) -> Makeup {
  @pieces.push(outer)
  self
}

fn Makeup.combine(take self, take operator: Piece, take second: Makeup) -> Makeup {
  @pieces.append(second.pieces)
  @wrap(operator)
}

pub type Operand {
  pub readonly type_of: Type,
  pub readonly code: Text,
  binding: Binding = :atom,

  // It's made of the tree's links alone, with no motion, so it can be rewritten without losing any
  // of the user's data.
  pub readonly is_only_links: Bool = false,

  // For a pipeline, the frame that it starts from.
  pub readonly origin: Frame? = none,

  // Only a transform has one, and not if there's a motion among its parts, since that's never
  // replaced.
  pub readonly makeup: Makeup? = none,
}

// Returns whether it's a motion, or a transform whose motions end at the step where they began.
pub fn Operand.has_motion(self) -> Bool {
  @type_of is :transform(_) | :motion(_) and @makeup is none
}

// Returns whether there's a motion inside one of its held parts.
pub fn Operand.holds_motion(self) -> Bool {
  @makeup is some(makeup) and makeup.has_part(part => part.holds_motion)
}

// Returns whether it has a measured part that's valid at just this step.
pub fn Operand.is_measured_at(self, time: Time) -> Bool {
  time is :at(_)
    and @makeup is some(makeup)
    and makeup.has_part(part => not part.is_link and part.transform.time == time)
}

pub fn atom(take type_of: Type, take code: Text, is_link: Bool = false) -> Operand {
  :transform(transform) = type_of else return Operand { type_of, code }
  of_part(Part { code, transform, is_link })
}

pub fn of_part(take part: Part) -> Operand {
  Operand {
    type_of: :transform(part.transform),
    code: part.code,
    is_only_links: part.is_link,
    makeup: Makeup { pieces: [:part(part)] },
  }
}

pub fn link(take type_of: Type, take code: Text) -> Operand { atom(type_of, code, is_link: true) }

pub fn of_chain(tree: Tree, chain: Chain) -> Operand {
  var makeup = makeup_of_hop(tree, chain, chain.hops[0])
  for hop in chain.hops[1..] {
    makeup = makeup.combine(:then, makeup_of_hop(tree, chain, hop))
  }

  Operand {
    type_of: chain.type_of,
    code: chain.code(tree),
    binding: :pipeline,
    is_only_links: true,
    makeup,
  }
}

fn makeup_of_hop(tree: Tree, chain: Chain, hop: Hop) -> Makeup {
  if hop.is_inverse() {
    return makeup_of_hop(tree, chain, Hop { from: hop.to, to: hop.from }).wrap(:inverse)
  }

  some(:transform(transform)) =
    types.of_hop(tree, hop, chain.step) else panic("a link is a transform")
  Makeup { pieces: [:part(Part { code: chain.link_code(tree, hop), transform, is_link: true })] }
}

pub fn Operand.grouped(take self) -> Operand {
  makeup: Makeup? = if @makeup.take() is some(inner) { inner.wrap(:group) } else { none }
  Operand { ..self, code: "({@code})", binding: :atom, makeup }
}

// Makes it valid at fewer steps than its code is, as a declared type may.
pub fn Operand.narrowed(take self, time: Time) -> Operand {
  require @type_of.end_time().covers(time)

  Operand { ..self, type_of: @type_of.with_time(time) }
}

fn Operand.code_at_least(take self, binding: Binding) -> Text {
  if Int(@binding) < Int(binding) { "({@code})" } else { take @code }
}

pub fn Operand.apply(take self, tree: Tree, function: Function) -> Operand {
  type_of = types.apply(tree, function, @type_of)
  is_only_links = @is_only_links
  if function is :hold and type_of is :transform(transform) {
    holds_motion = @has_motion() or @holds_motion()
    return of_part(Part { code: "hold({@code})", transform, is_link: is_only_links, holds_motion })
  }

  makeup: Makeup? = if @makeup.take() is some(inner) { inner.wrap(:inverse) } else { none }
  code = if function is :negate { "-{@code_at_least(:atom)}" } else { "{function.name}({@code})" }
  Operand { type_of, code, is_only_links, makeup }
}

// Like `apply`, but takes off an `inverse` that's there instead of adding another.
pub fn Operand.turned_around(take self, tree: Tree) -> Operand {
  if @binding is not :atom or not @code.starts_with("inverse(") { return @apply(tree, :inverse) }
  inner = @code.trim_prefix("inverse(").trim_suffix(")")
  if edit @makeup is some(makeup) {
    some(:inverse) = makeup.pieces.pop() else panic("its code and its makeup agree")
  }

  Operand {
    ..self,
    type_of: types.apply(tree, :inverse, @type_of),
    code: inner,
    binding: :pipeline,
  }
}

// Returns `motion(self, second)`, or none if they don't go together.
pub fn Operand.join(take self, tree: Tree, take second: Operand) -> Operand? {
  type_of = try types.join(tree, @type_of, second.type_of)
  makeup: Makeup? = if type_of is :transform(_)
      and @makeup.take() is some(from)
      and second.makeup.take() is some(to) {
    from.combine(:joined, to)
  } else {
    none
  }

  is_only_links = makeup is not none and @is_only_links and second.is_only_links
  Operand { type_of, code: "motion({@code}, {second.code})", is_only_links, makeup }
}

pub fn Operand.combine(take self, operator: Operator, take right: Operand) -> Operand {
  type_of = types.combine(operator, @type_of, right.type_of)
  is_only_links = @is_only_links and right.is_only_links
  (binding, left_needs, right_needs): (Binding, Binding, Binding) = match operator {
    :dot | :cross => return Operand { type_of, code: "{operator.symbol}({@code}, {right.code})" }
    :multiply | :divide => (:product, :product, :atom)
    :add | :subtract => (:sum, :sum, :product)
    // Arithmetic needs no parentheses before `then`, but is easily misread without them.
    :then => (:pipeline, if @binding is :pipeline { :pipeline } else { :atom }, :pipeline)
  }

  origin: Frame? = if operator is :then { @origin else @type_of.start_frame() } else { none }
  makeup: Makeup? = if @makeup.take() is some(first) and right.makeup.take() is some(next) {
    first.combine(:then, next)
  } else {
    none
  }

  var code = @code_at_least(left_needs)
  code.add(" {operator.symbol} {right.code_at_least(right_needs)}")
  Operand { type_of, code, binding, is_only_links, origin, makeup }
}
