// A checked expression, with the code for it. Repairs are made by combining these, so repaired code
// is typed by the same rules as any other.
import ./chains { Chain }
import ./frames { Frame, Hop, Tree }
import ./types { Function, Operator, Time, Transform, Type }

// From the loosest to the tightest.
type Binding = pipeline | sum | product | atom

// A transform's name, with any step that's written on it, or all of a held transform.
pub data Part {
  code: Text,
  transform: Transform,
  is_link: Bool = false,
  hides_motion: Bool = false,  // It holds motions that cancel, so it's never given up.
}

// Each piece but a part applies to the one or two transforms that come before it.
pub type Piece =
  | part(Part)
  | group
  | inverse
  | then
  | joined  // by `motion`, but at one step, so it's an ordinary transform

// What a repair can take apart.
type Makeup =
  // A number, a point or a direction.
  | value
  // An ordinary transform, as it's written. The pieces are in postfix order and not a tree, since
  // repairs can nest a long line too deeply to recurse over.
  | pieces(List<Piece>)
  // A motion, or a transform with motions among its parts. It's never replaced, so its pieces
  // aren't kept.
  | crossing

fn Makeup.wrap(take self, take outer: Piece) -> Makeup {
  if edit self is :pieces(pieces) { pieces.push(outer) }
  self
}

fn Makeup.combine(take self, take operator: Piece, take second: Makeup) -> Makeup {
  if self is :value { return :value }
  :pieces(next) = take second else return :crossing
  if edit self is :pieces(pieces) { pieces.append(next) }
  @wrap(operator)
}

pub type Operand {
  pub readonly type_of: Type,
  pub readonly code: Text,
  binding: Binding = :atom,
  makeup: Makeup = :value,

  // Its code is one call of `inverse`, which can be taken off again. The makeup can't tell, since a
  // motion has no pieces, and a chain of one link is never taken for a call.
  is_inverse_call: Bool = false,

  // It's made of the tree's links alone, with no motion, so it can be rewritten without losing any
  // of the user's data.
  pub readonly is_only_links: Bool = false,

  // For a pipeline, the frame that it starts from.
  pub readonly origin: Frame? = none,
}

// Returns whether what goes through it leaves its step, if only to come back to it.
pub fn Operand.crosses_steps(self) -> Bool { @makeup is :crossing }

// Returns whether there's a motion inside one of its held parts. That can't be seen from outside,
// so it doesn't count as crossing steps.
pub fn Operand.hides_motion(self) -> Bool { @has_part(part => part.hides_motion) }

pub fn Operand.pieces(self) -> [Piece] {
  :pieces(pieces) = @makeup else panic("only a transform that crosses no steps is taken apart")
  pieces
}

pub fn Operand.has_part(self, is_wanted: fn(Part) -> Bool) -> Bool {
  @makeup is :pieces(pieces) and pieces.any(piece => piece is :part(part) and is_wanted(part))
}

// Returns whether it has a measured part that's valid at just this step.
pub fn Operand.is_measured_at(self, time: Time) -> Bool {
  time is :at(_) and @has_part(part => not part.is_link and part.transform.time == time)
}

pub fn atom(take type_of: Type, take code: Text, is_link: Bool = false) -> Operand {
  if type_of is :transform(transform) { return of_part(Part { code, transform, is_link }) }
  makeup: Makeup = if type_of is :motion(_) { :crossing } else { :value }
  Operand { type_of, code, makeup }
}

pub fn of_part(take part: Part) -> Operand {
  Operand {
    type_of: :transform(part.transform),
    code: part.code,
    is_only_links: part.is_link,
    makeup: :pieces([:part(part)]),
  }
}

pub fn link(take type_of: Type, take code: Text) -> Operand { atom(type_of, code, is_link: true) }

pub fn of_chain(tree: Tree, chain: Chain) -> Operand {
  var makeup = makeup_of_hop(tree, chain, chain.hops[0])
  for hop in chain.hops[1..] {
    makeup = makeup.combine(:then, makeup_of_hop(tree, chain, hop))
  }

  Operand {
    type_of: chain.type_of,
    code: chain.code(tree),
    binding: :pipeline,
    is_only_links: true,
    makeup,
  }
}

fn makeup_of_hop(tree: Tree, chain: Chain, hop: Hop) -> Makeup {
  if hop.is_inverse() {
    return makeup_of_hop(tree, chain, Hop { from: hop.to, to: hop.from }).wrap(:inverse)
  }

  some(:transform(transform)) =
    types.of_hop(tree, hop, chain.step) else panic("a link is a transform")
  :pieces([:part(Part { code: chain.link_code(tree, hop), transform, is_link: true })])
}

pub fn Operand.grouped(take self) -> Operand {
  makeup = (take @makeup).wrap(:group)
  Operand { ..self, code: "({@code})", binding: :atom, makeup, is_inverse_call: false }
}

// Makes it valid at fewer steps than its code is, as a declared type may.
pub fn Operand.narrowed(take self, time: Time) -> Operand {
  require @type_of.end_time().covers(time)

  Operand { ..self, type_of: @type_of.with_time(time) }
}

fn Operand.code_at_least(take self, binding: Binding) -> Text {
  if Int(@binding) < Int(binding) { "({@code})" } else { take @code }
}

pub fn Operand.apply(take self, tree: Tree, function: Function) -> Operand {
  type_of = types.apply(tree, function, @type_of)
  is_only_links = @is_only_links
  if function is :hold and type_of is :transform(transform) {
    hides_motion = @crosses_steps() or @hides_motion()
    return of_part(Part { code: "hold({@code})", transform, is_link: is_only_links, hides_motion })
  }

  makeup = replace(edit @makeup, :value).wrap(:inverse)
  code = if function is :negate { "-{@code_at_least(:atom)}" } else { "{function.name}({@code})" }
  Operand { type_of, code, makeup, is_inverse_call: function is :inverse, is_only_links }
}

// Like `apply`, but takes off an `inverse` that's there instead of adding another.
pub fn Operand.turned_around(take self, tree: Tree) -> Operand {
  if not @is_inverse_call { return @apply(tree, :inverse) }
  if edit @makeup is :pieces(pieces) {
    some(:inverse) = pieces.pop() else panic("its code and its makeup agree")
  }

  // How the argument was written isn't kept, so it counts as the loosest kind of code.
  Operand {
    ..self,
    type_of: types.apply(tree, :inverse, @type_of),
    code: @code["inverse(".size..@code.size - 1],
    binding: :pipeline,
    is_inverse_call: false,
  }
}

// Returns `motion(self, second)`, or none if they don't go together.
pub fn Operand.join(take self, tree: Tree, take second: Operand) -> Operand? {
  type_of = try types.join(tree, @type_of, second.type_of)
  makeup: Makeup = if type_of is :motion(_) {
    :crossing
  } else {
    (take @makeup).combine(:joined, take second.makeup)
  }

  is_only_links = makeup is :pieces(_) and @is_only_links and second.is_only_links
  Operand { type_of, code: "motion({@code}, {second.code})", makeup, is_only_links }
}

pub fn Operand.combine(take self, operator: Operator, take right: Operand) -> Operand {
  type_of = types.combine(operator, @type_of, right.type_of)
  is_only_links = @is_only_links and right.is_only_links
  (binding, left_needs, right_needs): (Binding, Binding, Binding) = match operator {
    :dot | :cross => return Operand { type_of, code: "{operator.symbol}({@code}, {right.code})" }
    :multiply | :divide => (:product, :product, :atom)
    :add | :subtract => (:sum, :sum, :product)
    // Arithmetic needs no parentheses before `then`, but is easily misread without them.
    :then => (:pipeline, if @binding is :pipeline { :pipeline } else { :atom }, :pipeline)
  }

  origin: Frame? = if operator is :then { @origin else @type_of.start_frame() } else { none }
  makeup = replace(edit @makeup, :value).combine(:then, replace(edit right.makeup, :value))
  var code = @code_at_least(left_needs)
  code.add(" {operator.symbol} {right.code_at_least(right_needs)}")
  Operand { type_of, code, binding, is_only_links, origin, makeup }
}
