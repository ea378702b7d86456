// Works out the conversions that would mend a mismatch.
import ./chains
import ./contexts { Context }
import ./frames { Frame, Tree }
import ./operands { Operand, Part, Piece }
import ./problems { Note }
import ./timings { Timing }
import ./types { Operator, Step, Time, Transform, Type }

// Makes one repair, and collects the notes that explain it.
pub type Repair {
  tree: read Tree,
  pub readonly notes: List<Note> = [],
  // The problem is with what comes before a `then`, so that's what to underline.
  pub readonly is_about_first: Bool = false,
  // What the notes call the transform that's being mended. "This" is the one that's underlined.
  subject: Str = "this transform",
}

pub fn Repair.new(tree: Tree) -> Repair { Repair { tree } }

fn Repair.explain(edit self, text: Str) { @notes.push(:help(text)) }

fn Repair.explain_already_in(edit self, frame: Frame) {
  @explain("it's already in {@tree.name(frame)}, so leave {@subject} out")
}

fn Repair.explain_wrong_way(edit self) {
  @explain("{@subject} leads the opposite way, so it needs inverting")
}

fn start_frame(value: Type) -> Frame {
  value.start_frame() else panic("a number has no frame to mismatch")
}

fn end_frame(value: Type) -> Frame {
  value.end_frame() else panic("a number has no frame to mismatch")
}

fn transform_of(value: Operand) -> Transform {
  :transform(transform) = value.type_of else panic("the operands are of the right kinds")
  transform
}

fn clash(a: Time, b: Time) -> Bool { a.overlap(b) is none }

fn steps_meet(left: Type, right: Type) -> Bool { not clash(left.end_time(), right.start_time()) }

fn step_of(time: Time) -> Step {
  :at(step) = time else panic("times only clash if both are steps")
  step
}

// Returns none if no conversion is needed.
pub fn Repair.chain(edit self, from: Frame, to: Frame, timing: Timing) -> Operand? {
  given = timing.given()
  chain = try chains.between(@tree, from, to, given else timing.guess)
  links = operands.of_chain(@tree, chain)
  @notes.push(:chain(chain.stops(@tree), links.code))
  if given is none and chain.type_of.end_time() is :at(step) {
    @notes.push(:assumption("step {step} is the one that's meant"))
  }

  links
}

fn Repair.convert(edit self, take value: Operand, to: Frame, timing: Timing) -> Operand {
  links =
    @chain(end_frame(value.type_of), to, timing.at(value.type_of.end_time())) else return value
  value.combine(:then, links)
}

// Repairs `left operator right`, whose operands are of the right kinds, or returns none.
pub fn Repair.operation(
  edit self,
  operator: Operator,
  take left: Operand,
  take right: Operand,
  context: Context,
) -> Operand? {
  if operator is :then {
    @pipeline(left, right, context)
  } else {
    @arithmetic(operator, left, right, context)
  }
}

// Returns `left then right`, with any mismatch between them mended, or none if it can't be.
fn Repair.pipeline(
  edit self,
  take left: Operand,
  take right: Operand,
  context: Context,
) -> Operand? {
  if steps_meet(left.type_of, right.type_of) {
    return @reframe(@remedy(left, right, context), left, right, context)
  }

  if left.type_of is :motion(_) or right.type_of is :motion(_) {
    return @realign(left, right, context)
  }

  next = transform_of(right)
  if left.type_of is :transform(first) and @means_motion(first, next, context) {
    return @join(left, right)
  }

  // Of two transforms that clash, the first is at fault if the second is at the step that's needed.
  if left.type_of is :transform(_) and context.need.is_at(next.time) {
    return @retime_first(left, right, context)
  }

  @retime(left, right, next, context)
}

// How to make frames meet across `then`, where the steps already do.
type Remedy =
  | chain
  | invert_first
  | invert_second
  | swap
  | already_in       // The second is left out, since the value is in its destination.
  | already_through  // The second is left out, since the value has been there.
  | reroute          // The second is replaced by the links to its destination.

// Chooses the remedy for a pair whose steps met as they were written.
fn Repair.remedy(self, left: Operand, right: Operand, context: Context) -> Remedy {
  usual = @usual_remedy(left, right, context)
  match (left.type_of, right.type_of) {
    (:motion(first), :transform(next)) if first.destination == next.destination =>
      remedy_at_destination(right, context)
    (:transform(first), next) if first.source == start_frame(next) => match context.frames.start {
      some(expected) if expected == first.destination => :invert_first
      none if usual is :chain => :invert_first
      else => usual
    }
    else => usual
  }
}

// Chooses among the remedies that are open to any pair, even one whose steps had to be mended.
fn Repair.usual_remedy(self, left: Operand, right: Operand, context: Context) -> Remedy {
  (:vector(_) | :transform(_), :transform(next)) = (left.type_of, right.type_of) else return :chain
  from = end_frame(left.type_of)
  if from == next.source { return :chain }  // It has no links.
  if from == next.destination { return remedy_at_destination(right, context) }

  // People who are used to multiplying matrices write a pipeline backward.
  if left.type_of is :transform(first) and first.source == next.destination { return :swap }

  if not right.is_only_links { return :chain }
  passed = @tree.route(left.origin else from, from)
  if passed.any(hop => hop.from == next.destination) {
    is_needed = @leads_along(next, from, context.frames.end else next.destination)
    return if is_needed { :chain } else { :already_through }
  }

  // A chain that ends by undoing the transform's first link would be a detour.
  way_in = @tree.route(from, next.source).last()
  way_on = @tree.route(next.source, next.destination).first()
  if way_in?.from == way_on?.to { :reroute } else { :chain }
}

// Returns whether a transform lies on the way between two frames, and leads that way.
fn Repair.leads_along(self, transform: Transform, from: Frame, to: Frame) -> Bool {
  way = @tree.route(from, to)
  entry = way.find_where(hop => hop.from == transform.source) else return false
  way[entry..].any(hop => hop.to == transform.destination)
}

// Chooses the remedy for a transform that leads to the frame that its value is already in.
fn remedy_at_destination(next: Operand, context: Context) -> Remedy {
  if not context.frames.has(end_frame(next.type_of)) { return :invert_second }
  if next.crosses_steps() or next.hides_motion() { :chain } else { :already_in }
}

fn Repair.reframe(
  edit self,
  remedy: Remedy,
  take left: Operand,
  take right: Operand,
  context: Context,
) -> Operand {
  to = end_frame(right.type_of)
  match remedy {
    :chain => @bridge(left, right, context.timing)
    :invert_first => @invert_first(left, right)
    :invert_second => @invert_second(left, right)
    :swap => @swap(left, right)
    :already_in => {
      @explain_already_in(to)
      left
    }
    :already_through => {
      @explain("it has already been through {@tree.name(to)}, so leave {@subject} out")
      left
    }
    :reroute => {
      @explain("{@subject} isn't on the way to {@tree.name(to)}, so replace it")
      @convert(left, to, context.timing.at(right.type_of.end_time()))
    }
  }
}

// Returns whether two ordinary transforms are meant to lead from one step to another.
fn Repair.means_motion(self, first: Transform, next: Transform, context: Context) -> Bool {
  if context.is_in_held_transform { return false }

  meet_on_ground = first.destination == next.source and @is_grounded(next.source)
  if not meet_on_ground or not clash(first.time, next.time) { return false }

  (entry, exit) = if context.is_inverted {
    (next.time, first.time)
  } else {
    (first.time, next.time)
  }

  if context.need.arrival_time() is some(time) and clash(time, entry) { return false }
  match context.declared {
    some(:transform(_)) => false
    some(:motion(declared)) if entry == :at(declared.start) and exit == :at(declared.end) => true
    else => @tree.is_rigid(first.source, next.destination) and not @is_grounded(first.source)
  }
}

fn Repair.join(edit self, take left: Operand, take right: Operand) -> Operand {
  ground = @tree.name(end_frame(left.type_of))
  (since, until) = (step_of(left.type_of.end_time()), step_of(right.type_of.start_time()))
  @explain("these transforms lead from {since} to {until}, so join them with `motion`")
  @notes.push(
    :assumption("what goes through them stands still in {ground} between {since} and {until}")
  )
  left.join(@tree, right.turned_around(@tree)) else panic("they meet on the ground")
}

// Returns `left then right`, with any chain that's needed between them. Their steps have to meet.
fn Repair.bridge(edit self, take left: Operand, take right: Operand, timing: Timing) -> Operand {
  timed = timing.at(right.type_of.start_time())
  @convert(left, start_frame(right.type_of), timed).combine(:then, right)
}

// Repairs steps that clash across `then`, where either side is a motion.
fn Repair.realign(
  edit self,
  take left: Operand,
  take right: Operand,
  context: Context,
) -> Operand? {
  if composes(right.type_of, left.type_of) { return @swap(left, right) }

  // A motion that my value can go through as it's written isn't the wrong way round.
  keeps_first =
    context.need.enters(left.type_of, right, is_first: true, is_inverted: context.is_inverted)
  keeps_second =
    context.need.enters(right.type_of, left, is_first: false, is_inverted: context.is_inverted)
  if left.type_of.end_time() == right.type_of.end_time() and not keeps_second {
    // The inverse would take it away from where it's wanted, and a motion is never left out.
    if left.type_of is :vector(vector) and context.declared?.end_time() == vector.time {
      return none
    }

    @explain_wrong_way()
    return @bridge(left, right.turned_around(@tree), context.timing)
  }

  if left.type_of is :vector(_) { return none }
  if composes(types.apply(@tree, :inverse, left.type_of), right.type_of) and not keeps_first {
    return @invert_first(left, right)
  }

  // A measurement at the step of what goes through it never gives way to a later motion.
  entered = if context.is_inverted { right } else { left }
  if context.need.arrival_time() is some(time) and entered.is_measured_at(time) { return none }

  if copy right.type_of is :transform(next) { return @retime(left, right, next, context) }
  @retime_first(left, right, context)
}

fn composes(left: Type, right: Type) -> Bool {
  _ = types.combine(:then, left, right) catch _ { return false }
  true
}

fn Repair.invert_first(edit self, take left: Operand, take right: Operand) -> Operand {
  @is_about_first = true
  @explain_wrong_way()
  left.turned_around(@tree).combine(:then, right)
}

fn Repair.invert_second(edit self, take left: Operand, take right: Operand) -> Operand {
  @explain_wrong_way()
  left.combine(:then, right.turned_around(@tree))
}

fn Repair.swap(edit self, take left: Operand, take right: Operand) -> Operand {
  @explain("these transforms are in the wrong order, so swap them")
  right.combine(:then, left)
}

// Repairs a transform that's from another step than the one after it.
fn Repair.retime_first(
  edit self,
  left: Operand,
  take right: Operand,
  context: Context,
) -> Operand? {
  if left.crosses_steps() { return none }

  @is_about_first = true
  wanted = Transform { ..transform_of(left), time: right.type_of.start_time() }
  renewed = @salvage(left, wanted, context.timing)
    else @replace_first(transform_of(left), right, context)
    else return right
  @subject = "the next transform"
  @mend_frames(renewed, right, context)
}

// Returns links in place of a stale transform that comes before `right`, unless it needs none.
fn Repair.replace_first(edit self, first: Transform, right: Operand, context: Context) -> Operand? {
  (source, destination) = (start_frame(right.type_of), end_frame(right.type_of))
  is_backward = first.destination == destination and not context.frames.has(destination)
  is_swapped = first.source == destination
  is_rearranged = right.type_of is :transform(_) and (is_backward or is_swapped)
  is_on_the_way = @tree.route(first.source, source).any(hop => hop.to == first.destination)

  // Otherwise, going to its own destination would be a detour, or would displace a measurement.
  keeps_ends = is_rearranged or is_on_the_way or right.is_only_links
  to = if keeps_ends { first.destination } else { source }
  remedy = if to == first.source { "leave it out" } else { "replace it" }
  @explain("this transform is only valid at {step_of(first.time)}, so {remedy}")
  @chain(first.source, to, context.timing.at(right.type_of.start_time()))
}

// How a transform lies for the value that's put through it.
type Heading =
  | onward
  | backward  // The value is in its destination, so it's the wrong way round.
  | arrived   // The value is in its destination, and that's where it's expected.

fn heading_of(next: Transform, from: Frame, context: Context) -> Heading {
  if from != next.destination or from == next.source { return :onward }
  if context.frames.has(from) { :arrived } else { :backward }
}

// How to make steps meet across `then`, by changing the second operand or holding the first.
type Retiming =
  | replace           // The transform gives way to links at the value's step.
  | hold_and_keep     // The value is held until the transform's step, and then goes through it.
  | replace_and_hold  // The transform gives way, and the value is then held until its step.

// Repairs a transform that's from another step than what comes before it.
fn Repair.retime(
  edit self,
  take left: Operand,
  take right: Operand,
  next: Transform,
  context: Context,
) -> Operand? {
  heading = heading_of(next, end_frame(left.type_of), context)
  meant = if heading is :backward { next.inverse() } else { next }
  match @retiming(left, right, heading, meant, context) {
    :hold_and_keep => {
      held = @carry(left, meant.source, next.time, context.timing)
      if heading is :backward { @invert_second(held, right) } else { held.combine(:then, right) }
    }
    _ if right.crosses_steps() => none
    :replace => {
      renewed = @replace_second(left, right, heading, context)
        else return @convert(left, meant.destination, context.timing)
      @mend_frames(left, renewed, context)
    }
    :replace_and_hold => {
      renewed = @replace_second(left, right, heading, context)
        else return @carry(left, meant.destination, next.time, context.timing)
      through = @mend_frames(left, renewed, context)
      @carry(through, meant.destination, next.time, context.timing)
    }
  }
}

// `meant` is the type of `right`, turned the right way round.
fn Repair.retiming(
  self,
  left: Operand,
  right: Operand,
  heading: Heading,
  meant: Transform,
  context: Context,
) -> Retiming {
  // A stale transform is the likelier slip, unless the code shows that it means to change steps, by
  // its declared type or by coming back to a vehicle at another step.
  if left.type_of is not :vector(_) { return :replace }
  if context.timing.due != step_of(meant.time) and not @comes_back(left, meant) { return :replace }

  // A held value can go through the transform after all, except on its way to the ground, where it
  // still has its old step.
  if heading is :arrived or @lands(meant) { return :replace_and_hold }

  // Links are only worth keeping if they start where it's held.
  if right.is_only_links and meant.source != @nearest_ground(end_frame(left.type_of)) {
    return :replace_and_hold
  }

  :hold_and_keep
}

// Returns whether a pipeline has left a vehicle, and the next transform leads back to it. The
// ground is no vehicle, since a value that was left held there would be valid at every step.
fn Repair.comes_back(self, pipeline: Operand, next: Transform) -> Bool {
  pipeline.origin is some(start)
    and not @is_grounded(start)
    and not @tree.is_rigid(start, end_frame(pipeline.type_of))
    and @tree.is_rigid(start, next.destination)
}

fn Repair.lands(self, transform: Transform) -> Bool {
  @is_grounded(transform.destination) and not @is_grounded(transform.source)
}

// Gives up what's stale in the transform after `left`. Returns it with those parts replaced, or
// none if all of it goes.
fn Repair.replace_second(
  edit self,
  left: Operand,
  right: Operand,
  heading: Heading,
  context: Context,
) -> Operand? {
  next = transform_of(right)
  if heading is not :arrived or right.hides_motion() {
    wanted = Transform { ..next, time: left.type_of.end_time() }
    if @salvage(right, wanted, context.timing) is some(renewed) { return renewed }
  }

  if heading is not :backward and end_frame(left.type_of) == next.destination {
    @explain_already_in(next.destination)
  } else {
    @explain("this transform is only valid at {step_of(next.time)}, so replace it")
  }

  none
}

// Returns `left then right`, for a pair whose steps have just been mended.
fn Repair.mend_frames(
  edit self,
  take left: Operand,
  take right: Operand,
  context: Context,
) -> Operand {
  @reframe(@usual_remedy(left, right, context), left, right, context)
}

// Returns whether a transform can be a part of one that's wanted. If that has no step, no moving
// link can be crossed to get to it.
fn Repair.can_serve(self, transform: Transform, wanted: Transform) -> Bool {
  transform.time.covers(wanted.time) and @can_reach(transform.source, wanted)
}

fn Repair.can_reach(self, frame: Frame, wanted: Transform) -> Bool {
  wanted.time is :at(_) or @tree.is_rigid(frame, wanted.source)
}

// Replaces just those parts of a transform that can't serve. Returns none if that would keep no
// measurement.
fn Repair.salvage(edit self, value: Operand, wanted: Transform, timing: Timing) -> Operand? {
  if not value.has_part(part => not part.is_link and @can_serve(part.transform, wanted)) {
    return none
  }

  @renew(value.pieces(), wanted, timing.at(wanted.time))
}

// Returns none if every part is left out.
fn Repair.renew(edit self, pieces: [Piece], wanted: Transform, timing: Timing) -> Operand? {
  var stack = List<Operand?>()
  for piece in pieces {
    renewed: Operand? = match piece {
      :part(part) => @renew_part(part, wanted, timing)
      :group => if pop(edit stack) is some(inner) { inner.grouped() } else { none }
      :inverse => if pop(edit stack) is some(inner) { inner.apply(@tree, :inverse) } else { none }
      :then | :joined => {
        second = pop(edit stack)
        first = pop(edit stack)
        if piece is :then { in_sequence(first, second) } else { @rejoin(first, second) }
      }
    }

    stack.push(renewed)
  }

  pop(edit stack)
}

fn pop(edit stack: List<Operand?>) -> Operand? { stack.remove(stack.size - 1) }

// Returns `first then second`, or as much of it as is left.
fn in_sequence(take first: Operand?, take second: Operand?) -> Operand? {
  next = second else return first
  (first else return next).combine(:then, next)
}

// Puts the renewed arguments of `motion` together again. They may have lost their steps, or be
// gone.
fn Repair.rejoin(edit self, take first: Operand?, take second: Operand?) -> Operand? {
  if first is some(from) and second is some(to) and from.join(@tree, to) is some(both) {
    return both
  }

  @explain("that leaves `motion` without its two steps, so use `then` and `inverse`")
  back = (second else return first).apply(@tree, :inverse)
  (first else return back).combine(:then, back)
}

fn Repair.renew_part(edit self, part: Part, wanted: Transform, timing: Timing) -> Operand? {
  Part { code, transform, .. } = part
  if @can_serve(transform, wanted) { return operands.of_part(part) }

  reason = match transform.time {
    :at(step) => "is only valid at {step}"
    :always => "is on the other side of a moving link"
  }

  // Links stand in for as much of its route as can be reached.
  hops = @tree.route(transform.source, transform.destination)
    .filter(hop => @can_reach(hop.from, wanted) and @can_reach(hop.to, wanted))
  remedy = if hops.is_empty() { "leave it out" } else { "replace it" }
  @explain("`{code}` {reason}, so {remedy}")
  @chain(try hops.first()?.from, try hops.last()?.to, timing)
}

fn Repair.is_grounded(self, frame: Frame) -> Bool { @tree.is_rigid(frame, frames.root) }

// Takes a vector to another step. No transform does that, so it has to wait on the ground.
fn Repair.carry(edit self, take value: Operand, to: Frame, time: Time, timing: Timing) -> Operand {
  since = step_of(value.type_of.end_time())
  held = @hold(value, timing)
  ground = @tree.name(end_frame(held.type_of))
  @notes.push(:assumption("it stands still in {ground} between {since} and {step_of(time)}"))

  // If it stays on the ground, the rest of the line mustn't use it at a step that the note lacks.
  @convert(held, to, timing.at(time)).narrowed(time)
}

fn Repair.arithmetic(
  edit self,
  operator: Operator,
  take left: Operand,
  take right: Operand,
  context: Context,
) -> Operand {
  frame = @working_frame(end_frame(left.type_of), end_frame(right.type_of), context)
  time = working_time(left.type_of.end_time(), right.type_of.end_time(), context)
  first = @bring(left, frame, time, context.timing)
  first.combine(operator, @bring(right, frame, time, context.timing))
}

// Takes a vector to a frame, and to a step if it has another.
fn Repair.bring(edit self, take value: Operand, to: Frame, time: Time, timing: Timing) -> Operand {
  if clash(value.type_of.end_time(), time) { return @carry(value, to, time, timing) }
  @convert(value, to, timing.at(time))
}

// The better step to work at is the one that's declared, or else the later one.
fn working_time(left: Time, right: Time, context: Context) -> Time {
  if left.overlap(right) is some(both) { return both }
  (first, second) = (step_of(left), step_of(right))
  if context.timing.due == first { return left }
  if context.timing.due == second { return right }
  if second.base == first.base and second.offset > first.offset { right } else { left }
}

// The better frame to work in is the one that's expected, or else the one nearer the root.
fn Repair.working_frame(self, left: Frame, right: Frame, context: Context) -> Frame {
  if left == right or context.frames.end == left { return left }
  if context.frames.end == right { return right }
  is_nearer = @tree.route(right, frames.root).size < @tree.route(left, frames.root).size
  if is_nearer { right } else { left }
}

fn Repair.nearest_ground(self, from: Frame) -> Frame {
  last_moving =
    @tree.route(from, frames.root).last_where(hop => @tree.link(hop).mobility is :moving)
  last_moving?.to else from
}

// Converts a vector to the nearest frame that doesn't move, and holds it there.
pub fn Repair.hold(edit self, take value: Operand, timing: Timing) -> Operand {
  ground = @nearest_ground(end_frame(value.type_of))
  @convert(value, ground, timing).apply(@tree, :hold)
}

// Repairs a value that doesn't fit its declared type, or returns none if no conversion can. The
// result may need a time step that the declaration left out.
pub fn Repair.declaration(
  edit self,
  take value: Operand,
  declared: Type,
  timing: Timing,
) -> Operand? {
  match (copy value.type_of, declared) {
    (:vector(actual), :vector(wanted)) if actual.kind == wanted.kind => {
      if clash(actual.time, wanted.time) { return @carry(value, wanted.frame, wanted.time, timing) }

      converted = @convert(value, wanted.frame, timing)
      if wanted.time is :always and converted.type_of.end_time() is :at(step) {
        @explain("it's only valid at {step}, so declare it with `at {step}`")
      }

      converted
    }
    (:transform(_), :transform(wanted)) => @refit(value, wanted, timing)
    (:motion(actual), :transform(_) | :motion(_)) => {
      (source, destination) = (start_frame(declared), end_frame(declared))
      reframed = types.between(source, actual.start, destination, actual.end)
      if reframed.fits(@tree, declared) {
        @extend(value, source, destination, timing)
      } else {
        none
      }
    }
    else => none
  }
}

fn Repair.refit(edit self, take value: Operand, wanted: Transform, timing: Timing) -> Operand? {
  actual = transform_of(value)
  can_keep = @can_serve(actual, wanted)
  if not can_keep and @would_lose_motion(value, wanted) { return none }
  if not can_keep and @salvage(value, wanted, timing) is some(renewed) {
    if renewed.type_of.fits(@tree, :transform(wanted)) { return renewed }
    return @refit(renewed, wanted, timing)
  }

  if can_keep and actual.source == wanted.destination and actual.destination == wanted.source {
    @explain_wrong_way()
    return value.turned_around(@tree)
  }

  if not can_keep or (value.is_only_links and wanted.source != wanted.destination) {
    @explain("replace it with the tree's own links")
    return @chain(wanted.source, wanted.destination, timing)
  }

  @extend(value, wanted.source, wanted.destination, timing)
}

// Returns whether a motion would go, if a transform or its parts that can't serve were replaced.
fn Repair.would_lose_motion(self, value: Operand, wanted: Transform) -> Bool {
  value.crosses_steps()
    or value.has_part(part => part.hides_motion and not @can_serve(part.transform, wanted))
}

// Puts chains before and after a transform, so that it leads between these frames.
fn Repair.extend(
  edit self,
  take value: Operand,
  source: Frame,
  destination: Frame,
  timing: Timing,
) -> Operand {
  timed = timing.at(value.type_of.start_time())
  started = match take @chain(source, start_frame(value.type_of), timed) {
    some(links) => links.combine(:then, value)
    none => value
  }

  @convert(started, destination, timing)
}
