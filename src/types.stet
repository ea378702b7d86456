// The types of the geometry language, and the rules for combining them.
import ./frames { Frame, Hop, Tree }

// A time step, such as `t-1`, or `17` with no base. Steps with different bases are never the same.
// The base is shared, since steps are copied at every level of an expression.
pub data Step { base: Frozen<Text>?, offset: Int }

// When a value is valid.
pub type Time = always | at(Step)

pub type Kind = point | direction

pub data Vector { kind: Kind, frame: Frame, time: Time }
pub data Transform { source: Frame, destination: Frame, time: Time }

// It carries what stands still on the ground from one frame and step to another.
pub data Motion { source: Frame, start: Step, destination: Frame, end: Step } where start != end

// A number, such as a length, is the same in every frame, so it has no frame or time.
pub type Type = number | vector(Vector) | transform(Transform) | motion(Motion)

pub table Operator | symbol: Str {
  then             | "then"
  add              | "+"
  subtract         | "-"
  multiply         | "*"
  divide           | "/"
  dot              | "dot"
  cross            | "cross"
}

pub type Function = negate | inverse | length | unit | hold

// The first thing that's wrong with some operands. No conversion can repair `kinds`.
pub type Mismatch = kinds | frames | steps

// With equal steps, this is an ordinary transform.
pub fn between(source: Frame, start: Step, destination: Frame, end: Step) -> Type {
  claim result.ends() == (source, destination)
  claim result.step_before() == start and result.step_after() == end
  claim (result is :transform(_)) == (start == end)

  if start == end {
    return :transform(Transform { source, destination, time: :at(start) })
  }

  :motion(Motion { source, start, destination, end })
}

// This only differs from `end_time` for a motion.
pub fn Type.start_time(self) -> Time {
  if self is :motion(motion) { :at(motion.start) } else { @end_time() }
}

pub fn Type.end_time(self) -> Time {
  match self {
    :number => :always
    :vector(vector) => vector.time
    :transform(transform) => transform.time
    :motion(motion) => :at(motion.end)
  }
}

pub fn Type.with_time(self, take time: Time) -> Type {
  match self {
    :number => :number
    :vector(vector) => :vector(Vector { ..vector, time })
    :transform(transform) => :transform(Transform { ..transform, time })
    :motion(_) => panic("a motion has no one time")
  }
}

// Returns the frame that a vector is in, or that a transform starts from.
pub fn Type.start_frame(self) -> Frame? {
  match self {
    :transform(transform) => transform.source
    :motion(motion) => motion.source
    else => @end_frame()
  }
}

// Returns the frame that a vector is in, or that a transform leads to.
pub fn Type.end_frame(self) -> Frame? {
  match self {
    :number => none
    :vector(vector) => vector.frame
    :transform(transform) => transform.destination
    :motion(motion) => motion.destination
  }
}

pub fn Time.step(self) -> Step? {
  if self is :at(step) { step } else { none }
}

// Returns when both are valid, or none if that's never.
pub fn Time.overlap(self, other: Time) -> Time? {
  if self is :always { other } else if other is :always or other == self { self } else { none }
}

// Returns whether a value that's valid at this time may be used where `needed` is asked for.
pub fn Time.covers(self, needed: Time) -> Bool { self is :always or self == needed }

// Returns the type of the transform across one link, or none if the link moves and has no step.
pub fn of_hop(tree: Tree, hop: Hop, step: Step?) -> Type? {
  claim (result is none) == (step is none and not tree.is_fixed(hop))
  claim if result is some(link) {
    link is :transform(transform)
      and transform.source == hop.from
      and transform.destination == hop.to
  }

  // A fixed mounting holds at all times, and a moving link only at its own step.
  claim if result is some(link) {
    every other: Step {
      link.is_valid_at(other) == (tree.is_fixed(hop) or step == other)
    }
  }

  time: Time = if tree.link(hop).mobility is :fixed { :always } else { :at(try step) }
  :transform(Transform { source: hop.from, destination: hop.to, time })
}

// Returns the type of `left operator right`.
pub fn combine(operator: Operator, left: Type, right: Type) -> Type {
  // Two points can never be added.
  claim if operator is :add and left.sort() is :point and right.sort() is :point {
    fails Mismatch.kinds
  }

  // Each operation in the language is accepted if its operands' frames and steps agree, and gives
  // the right sort of value. Anything else is refused, for the first reason that's true.
  claim match sort_after(operator, left.sort(), right.sort()) {
    none => fails Mismatch.kinds
    some(sort) => if are_apart(left, right) {
      fails Mismatch.frames
    } else if clash(left, right) {
      fails Mismatch.steps
    } else {
      succeeds and result.sort() == sort
    }
  }

  // Transforms compose just when they meet in one frame and at one step.
  claim if operator is :then and left.ends() is some(first) and right.ends() is some(second) {
    succeeds == (first.1 == second.0 and not clash(left, right))
      and if succeeds {
        result.ends() == (first.0, second.1)
          and result.step_before() == (left.step_before() else right.step_before())
          and result.step_after() == (right.step_after() else left.step_after())
      }
  }

  // The same goes for a point or a direction, which stays what it was.
  claim if operator is :then
      and left is :vector(before)
      and right.ends() is some((source, destination)) {
    succeeds == (before.frame == source and not clash(left, right))
      and if succeeds {
        result is :vector(after)
          and after.kind == before.kind
          and after.frame == destination
          and result.step_after() == (right.step_after() else left.step_after())
      }
  }

  // Coordinates from different frames are never mixed, and arithmetic doesn't change their frame.
  claim if succeeds and left is :vector(a) and right is :vector(b) {
    a.frame == b.frame and if result is :vector(c) { c.frame == a.frame }
  }

  claim if succeeds and (left is :number or right is :number) and result is not :number {
    result == left or result == right
  }

  // A transform is only ever used by `then`.
  claim if succeeds and (left.sort() is :transform or right.sort() is :transform) {
    operator is :then and left is not :number and right.sort() is :transform
  }

  // Nothing is used outside its own time step.
  claim if clash(left, right) { fails }

  // Without a motion, no step changes, and nothing that always holds is tied to one.
  claim if succeeds
      and result is not :number
      and left is not :motion(_)
      and right is not :motion(_) {
    result is not :motion(_) and every step: Step {
      result.is_valid_at(step) == (left.is_valid_at(step) and right.is_valid_at(step))
    }
  }

  match (operator, left, right) {
    (:add | :subtract | :multiply | :divide, :number, :number) => :number
    (:multiply | :divide, :vector(vector), :number) if vector.kind is :direction => left
    (:multiply, :number, :vector(vector)) if vector.kind is :direction => right
    (:dot, :vector(a), :vector(b)) if a.kind is :direction and b.kind is :direction => {
      _ = meet(a.frame, a.time, b.frame, b.time)
      :number
    }
    (_, :vector(a), :vector(b)) => {
      kind = result_kind(operator, a.kind, b.kind) else fail Mismatch.kinds
      :vector(Vector { kind, frame: a.frame, time: meet(a.frame, a.time, b.frame, b.time) })
    }
    (:then, :vector(vector), :transform(next)) => {
      time = meet(vector.frame, vector.time, next.source, next.time)
      :vector(Vector { kind: vector.kind, frame: next.destination, time })
    }
    (:then, :transform(first), :transform(next)) => {
      time = meet(first.destination, first.time, next.source, next.time)
      :transform(Transform { source: first.source, destination: next.destination, time })
    }
    (:then, :vector(vector), :motion(next)) => {
      _ = meet(vector.frame, vector.time, next.source, :at(next.start))
      :vector(Vector { kind: vector.kind, frame: next.destination, time: :at(next.end) })
    }
    (:then, :transform(first), :motion(next)) => {
      _ = meet(first.destination, first.time, next.source, :at(next.start))
      :motion(Motion { ..next, source: first.source })
    }
    (:then, :motion(first), :transform(next)) => {
      _ = meet(first.destination, :at(first.end), next.source, next.time)
      :motion(Motion { ..first, destination: next.destination })
    }
    (:then, :motion(first), :motion(next)) => {
      _ = meet(first.destination, :at(first.end), next.source, :at(next.start))
      between(first.source, first.start, next.destination, next.end)
    }
    else => fail Mismatch.kinds
  }
}

table result_kind(operator: Operator, left: Kind, right: Kind) -> Kind? {
  :add                        | :point     | :direction => :point
  :add                        | :direction | :point     => :point
  :subtract                   | :point     | :direction => :point
  :subtract                   | :point     | :point     => :direction
  :add or :subtract or :cross | :direction | :direction => :direction
  _                           | _          | _          => none
}

// Checks that two operands are in one frame, and returns when both are valid.
fn meet(left_frame: Frame, left_time: Time, right_frame: Frame, right_time: Time) -> Time {
  if left_frame != right_frame { fail Mismatch.frames }
  left_time.overlap(right_time) else fail Mismatch.steps
}

pub fn Transform.inverse(self) -> Transform {
  Transform { source: @destination, destination: @source, time: @time }
}

// Returns the type of `function(argument)`.
pub fn apply(tree: Tree, function: Function, argument: Type) -> Type {
  // Each function accepts all that it's meant for. `hold` accepts all that can stay as it is.
  claim match sort_from(function, argument.sort()) {
    none => fails Mismatch.kinds
    some(sort) => if function is :hold and argument is :motion(_) {
      fails Mismatch.kinds
    } else if function is :hold and not argument.can_stay(tree) {
      fails Mismatch.frames
    } else {
      succeeds and result.sort() == sort
    }
  }

  claim if succeeds and function is :hold {
    result.ends() == argument.ends() and every step: Step { result.is_valid_at(step) }
  }

  // Only `hold` changes when a value is valid, and only for one that can stay as it is.
  claim if succeeds
      and result is not :number | :motion(_)
      and result.end_time() != argument.end_time() {
    function is :hold and argument.can_stay(tree)
  }

  claim if function is :inverse and argument.ends() is some((source, destination)) {
    succeeds
      and result.ends() == (destination, source)
      and result.step_before() == argument.step_after()
      and result.step_after() == argument.step_before()
  }

  claim if succeeds and argument is :vector(before) and result is :vector(after) {
    after.kind == before.kind and after.frame == before.frame
  }

  match (function, argument) {
    (:negate, :number) => :number
    (:negate | :unit, :vector(vector)) if vector.kind is :direction => argument
    (:length, :vector(vector)) if vector.kind is :direction => :number
    (:inverse, :transform(transform)) => :transform(transform.inverse())
    (:inverse, :motion(it)) => between(it.destination, it.end, it.source, it.start)
    (:hold, :vector(vector)) => {
      if not tree.is_rigid(vector.frame, frames.root) { fail Mismatch.frames }
      :vector(Vector { ..vector, time: :always })
    }
    (:hold, :transform(transform)) => {
      if not tree.is_rigid(transform.source, transform.destination) { fail Mismatch.frames }
      :transform(Transform { ..transform, time: :always })
    }
    else => fail Mismatch.kinds
  }
}

// Returns the type of `motion(first, second)`, or none if they don't go together.
pub fn join(tree: Tree, first: Type, second: Type) -> Type? {
  claim result == motion_of(tree, first, second)

  (:transform(from), :transform(to)) = (first, second) else return none
  (:at(start), :at(end)) = (from.time, to.time) else return none
  if from.destination != to.destination or not tree.is_rigid(from.destination, frames.root) {
    return none
  }

  between(from.source, start, to.source, end)
}

// Returns whether a value of this type may stand where `declared` is written.
pub fn Type.fits(self, tree: Tree, declared: Type) -> Bool {
  // A declaration can't make a value valid for longer, or move it to another frame.
  claim if result and self is not :motion(_) {
    every step: Step {
      if declared.is_valid_at(step) { @is_valid_at(step) }
    }
  }

  claim if result and self is :vector(a) {
    declared is :vector(b) and a.kind == b.kind and a.frame == b.frame
  }

  claim if result { @ends() == declared.ends() }

  // Nothing else is refused, so a value that has no step may be declared at any.
  claim if self == declared { result }
  claim result == @should_fit(tree, declared)

  // A declared motion needs the same frames and steps, so a fixed mounting never fits.
  claim if declared is :motion(_) { result == (self == declared) }

  if self is :motion(motion) {
    return self == declared or (declared is :transform(pose) and motion.gives(tree, pose))
  }

  @end_time().covers(declared.end_time()) and match (self, declared) {
    (:number, :number) => true
    (:vector(a), :vector(b)) => a.kind == b.kind and a.frame == b.frame
    (:transform(a), :transform(b)) => a.source == b.source and a.destination == b.destination
    else => false
  }
}

// The ground is in the same place at every step, so the step of an end that's on it doesn't matter.
fn Motion.gives(self, tree: Tree, pose: Transform) -> Bool {
  if @source != pose.source or @destination != pose.destination { return false }
  (pose.time == :at(@start) and tree.is_rigid(@destination, frames.root))
    or (pose.time == :at(@end) and tree.is_rigid(@source, frames.root))
}

// Returns whether this is a transform across a moving link that has no time step. No value may have
// such a type.
pub fn Type.lacks_step(self, tree: Tree) -> Bool {
  claim if self is :transform(transform) and @is_in(tree) {
    result
      == (@own_step() is none and any hop in tree.route(transform.source, transform.destination) {
        not tree.is_fixed(hop)
      })
  }

  self is :transform(transform)
    and transform.time is :always
    and not tree.is_rigid(transform.source, transform.destination)
}

// However they're combined, transforms across moving links never lose their time step.
pub proof fn moving_links_keep_their_step(
  tree: Tree,
  operator: Operator,
  function: Function,
  a: Type,
  b: Type,
) {
  require a.is_in(tree), b.is_in(tree), not a.lacks_step(tree), not b.lacks_step(tree)

  claim if combine(operator, a, b) returns both { not both.lacks_step(tree) }
  claim if apply(tree, function, a) returns applied { not applied.lacks_step(tree) }
  claim if join(tree, a, b) is some(joined) { not joined.lacks_step(tree) }
}

// How a pipeline is grouped never changes whether it passes, or its type when it does.
pub proof fn grouping_makes_no_difference(a: Type, b: Type, c: Type) {
  claim piped(piped(a, b), c) == piped(a, piped(b, c))
}

spec fn piped(left: Type?, right: Type?) -> Type? {
  if left is some(a) and right is some(b) and combine(:then, a, b) returns both {
    both
  } else {
    none
  }
}

// A point or a direction only gets from one step to another through `hold` or a motion.
pub proof fn vectors_keep_their_step(
  tree: Tree,
  operator: Operator,
  function: Function,
  a: Type,
  b: Type,
) {
  require a is :vector(_), a.own_step() is not none

  claim if combine(operator, a, b) returns both and both is not :number {
    both.own_step() == a.own_step()
      or (b is :motion(it) and a.own_step() == it.start and both.own_step() == it.end)
  }

  claim if combine(operator, b, a) returns both and both is not :number {
    both.own_step() == a.own_step()
  }

  claim if apply(tree, function, a) returns applied and applied is not :number {
    applied.own_step() == a.own_step() or function is :hold
  }

  claim if a.fits(tree, b) { b.own_step() == a.own_step() }
}

// A held calibration takes a point or a direction from any step, and leaves it at that step.
pub proof fn calibrations_hold_at_every_step(tree: Tree, estimate: Transform, value: Vector) {
  require tree.has(estimate.source), tree.has(estimate.destination)
  require tree.is_rigid(estimate.source, estimate.destination), value.frame == estimate.source

  claim apply(tree, :hold, :transform(estimate)) returns held
    and piped(:vector(value), held) == :vector(Vector { ..value, frame: estimate.destination })
}

pub spec fn Type.is_in(self, tree: Tree) -> Bool {
  match self {
    :number => true
    :vector(vector) => tree.has(vector.frame)
    :transform(transform) => tree.has(transform.source) and tree.has(transform.destination)
    :motion(motion) => tree.has(motion.source) and tree.has(motion.destination)
  }
}

spec type Sort = number | point | direction | transform

spec fn Type.sort(self) -> Sort {
  match self {
    :number => :number
    :vector(vector) => if vector.kind is :point { :point } else { :direction }
    :transform(_) | :motion(_) => :transform
  }
}

// Returns a transform's source and destination.
spec fn Type.ends(self) -> (Frame, Frame)? {
  match self {
    :transform(it) => (it.source, it.destination)
    :motion(it) => (it.source, it.destination)
    else => none
  }
}

// These two are the table of expressions in README.md. What isn't listed isn't allowed, so a point
// is never scaled or negated.
spec fn sort_after(operator: Operator, left: Sort, right: Sort) -> Sort? {
  match (left, operator, right) {
    (:point | :direction | :transform, :then, :transform) => left
    (:point, :subtract, :point) => :direction
    (:point, :add | :subtract, :direction) | (:direction, :add, :point) => :point
    (:direction, :add | :subtract | :cross, :direction) => :direction
    (:direction, :multiply | :divide, :number) | (:number, :multiply, :direction) => :direction
    (:direction, :dot, :direction) => :number
    (:number, :add | :subtract | :multiply | :divide, :number) => :number
    else => none
  }
}

spec fn sort_from(function: Function, argument: Sort) -> Sort? {
  match (function, argument) {
    (:inverse, :transform) => :transform
    (:negate | :unit, :direction) => :direction
    (:length, :direction) | (:negate, :number) => :number
    (:hold, :point | :direction | :transform) => argument
    else => none
  }
}

// The left operand ends in another frame than the right one starts from. A number is in no frame.
spec fn are_apart(left: Type, right: Type) -> Bool {
  match (left, right) {
    (:vector(a), :vector(b)) => a.frame != b.frame
    (:vector(a), _) => right.ends() is some((source, _)) and a.frame != source
    else => left.ends() is some((_, destination))
      and right.ends() is some((source, _))
      and destination != source
  }
}

// `motion` takes two ordinary transforms with steps, to one frame on the ground.
pub spec fn motion_of(tree: Tree, first: Type, second: Type) -> Type? {
  (source, ground) = try first.ends()
  (destination, other_ground) = try second.ends()
  if ground != other_ground or not is_ground(tree, ground) { return none }
  between(source, try first.own_step(), destination, try second.own_step())
}

pub spec fn Type.should_fit(self, tree: Tree, declared: Type) -> Bool {
  :motion(it) = self
    else return is_alike(self, declared)
      and (@own_step() is none or @own_step() == declared.own_step())

  // For dead reckoning, an end that's on the ground may take the other end's step.
  self == declared
    or (declared.ends() == @ends()
      and ((is_ground(tree, it.destination) and declared.own_step() == it.start)
        or (is_ground(tree, it.source) and declared.own_step() == it.end)))
}

spec fn is_ground(tree: Tree, frame: Frame) -> Bool {
  tree.has(frame) and tree.is_rigid(frame, frames.root)
}

// Neither is a motion, and they differ in nothing but their steps.
spec fn is_alike(one: Type, other: Type) -> Bool {
  match (one, other) {
    (:vector(a), :vector(b)) => a.kind == b.kind and a.frame == b.frame
    (:transform(a), :transform(b)) => a.source == b.source and a.destination == b.destination
    else => one is :number and other is :number
  }
}

// It's a point or a direction on the ground, or an ordinary transform across no moving link.
spec fn Type.can_stay(self, tree: Tree) -> Bool {
  match self {
    :vector(vector) => tree.is_rigid(vector.frame, frames.root)
    :transform(it) => tree.is_rigid(it.source, it.destination)
    else => false
  }
}

spec fn Type.own_step(self) -> Step? {
  match self {
    :vector(Vector { time: :at(step), .. }) | :transform(Transform { time: :at(step), .. }) => step
    else => none
  }
}

spec fn Type.step_before(self) -> Step? {
  if self is :motion(motion) { motion.start } else { @own_step() }
}

spec fn Type.step_after(self) -> Step? {
  if self is :motion(motion) { motion.end } else { @own_step() }
}

// A motion belongs to no one step.
pub spec fn Type.is_valid_at(self, step: Step) -> Bool {
  self is not :motion(_) and (@own_step() is none or @own_step() == step)
}

spec fn clash(a: Type, b: Type) -> Bool {
  a.step_after() is some(one) and b.step_before() is some(other) and one != other
}

pub Step is Shown {
  fn text(self) -> Text {
    base = @base else return "{@offset}"
    if @offset == 0 { base } else if @offset > 0 { "{base}+{@offset}" } else { "{base}{@offset}" }
  }
}

// Returns the type as it's written in a declaration.
pub fn Type.describe(self, tree: Tree) -> Text {
  when = if @end_time() is :at(step) { " at {step}" } else { "" }
  match self {
    :number => "number"
    :vector(vector) => "{vector.kind.name} in {tree.name(vector.frame)}{when}"
    :transform(it) => "transform {tree.name(it.source)} -> {tree.name(it.destination)}{when}"
    :motion(it) =>
      "transform {tree.name(it.source)} at {it.start} -> {tree.name(it.destination)}{when}"
  }
}
