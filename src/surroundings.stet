// Works out the context of each operand of a series or a product, from the operands around it.
import ./contexts { Context }
import ./frames { Frame }
import ./hints { Hint, Hints }
import ./lookahead { Lookahead, Side }
import ./operands { Operand }
import ./syntax { Expression }
import ./timings { Timing }
import ./types { Operator, Step }

// In each of these, `index` is how far a search has got, so that a long series is only walked once.
data NextMotion { index: Int = 0, start: Step? = none }
data NextSound { index: Int = 0, frame: Frame? = none }

// Goes through an operation's operands in order.
pub type Surroundings {
  lookahead: Lookahead,
  operation: read Expression,
  operator: Operator,  // This is the first one. Any others bind as tightly.
  outer: read Context,
  timing: Timing,  // This takes the place of the outer one, for all of the operation.

  next: Int = 0,  // the position of the operand after the current one

  // These three are what lies ahead of the current operand.
  motion: NextMotion = NextMotion {},  // the next motion in a pipeline
  sound: NextSound = NextSound {},     // the next operand that has no problem
  hints: List<Hint>,                   // by the operand that each follows, if the line has hints
}

pub fn Surroundings.new(ahead: Lookahead, operation: Expression, outer: Context) -> Surroundings {
  operator = operation.first_operator()
  Surroundings {
    lookahead: ahead,
    operation,
    operator,
    outer,
    timing: timing_of(ahead, operation, side_met(operator), outer),
    hints: hints_after_each(ahead, operation, operator, outer),
  }
}

// Returns the context of the first operand.
pub fn Surroundings.of_first(edit self) -> Context {
  @advance()
  var context = @so_far()
  if @has_other_frame() and @may_need_other() { context.frames.take_other(@later_frame()) }
  context
}

// Moves on to the operand after `left`, and returns its context. `left` is sound if it had no
// problem.
pub fn Surroundings.of_next(edit self, left: Operand, is_sound: Bool) -> Context {
  @advance()
  var context = @so_far()
  context.pass(left, @operator)
  if @has_other_frame() {
    context.frames.take_other(if is_sound { left.type_of.end_frame() } else { @later_frame() })
  }

  context
}

// Returns what's expected of the current operand, together with those before it.
pub fn Surroundings.so_far(self) -> Context {
  var context = Context { ..@outer, timing: @timing }

  // In a pipeline, what comes before a transform is expected in that transform's source.
  if @operator is :then and @next < @operation.operand_count() {
    context.frames.end = @lookahead.ends_of(@operation.operand(@next))?.0
    context.frames.other = none
  }

  if @motion.start is some(start) { context.go_before_motion(start) }
  if @outer.hint(:start) is some(start) {
    context.hints = Frozen.of(Hints { start, end: @hints[@next - 1] })
  }

  context
}

fn Surroundings.advance(edit self) {
  @next += 1
  if @operator is :then and @lookahead.has_motion and @motion.index < @next {
    @motion = @next_motion()
  }
}

fn Surroundings.next_motion(self) -> NextMotion {
  count = @operation.operand_count()
  for index in @next..count {
    if @lookahead.find(:of_motion, :start, @operation.operand(index)).step is some(start) {
      return NextMotion { index, start }
    }
  }

  NextMotion { index: count }
}

// Returns whether the operands have to be in one frame, so that each says where the other belongs.
fn Surroundings.has_other_frame(self) -> Bool { @operator is :add | :subtract | :dot | :cross }

// Returns the frame of the next operand that has no problem.
fn Surroundings.later_frame(edit self) -> Frame? {
  if @sound.index < @next { @sound = @next_sound() }
  @sound.frame
}

// A first operand with no problem has no use for the other's frame. Only the shorter side is looked
// at, so that code that passes isn't walked again for each level of its nesting.
fn Surroundings.may_need_other(self) -> Bool {
  first = @operation.operand(0)
  is_longer = first.span.end - first.span.start > @operation.span.end - first.span.end
  is_longer or @lookahead.sound_type(first) is none
}

fn Surroundings.next_sound(self) -> NextSound {
  count = @operation.operand_count()
  for index in @next..count {
    if @lookahead.sound_type(@operation.operand(index)) is some(type_of) {
      return NextSound { index, frame: type_of.end_frame() }
    }
  }

  NextSound { index: count }
}

// A value in a pipeline meets the next operand's start, and one in arithmetic meets its result.
fn side_met(operator: Operator) -> Side {
  if operator is :then { :start } else { :end }
}

// Chooses the step that an operation's repairs take, until an operand has one of its own.
fn timing_of(ahead: Lookahead, operation: Expression, side: Side, outer: Context) -> Timing {
  due = outer.timing.due else return outer.timing.near(step_ahead(ahead, operation, side, outer))

  // With a step declared, nothing looks ahead for another. An earlier operand's still comes first,
  // unless it would make a measurement stale.
  is_at_stake = outer.timing.given() != due
    and outer.expects_vector()
    and ahead.goes_through_measurement(operation, due)
  if is_at_stake { outer.timing.at(:at(due)) } else { outer.timing }
}

fn step_ahead(ahead: Lookahead, operation: Expression, side: Side, outer: Context) -> Step? {
  // If a `motion` lacks a step, one on this side of it comes before any beyond it.
  if outer.hint(side) is some(hint) {
    found = ahead.find_in_operands(:outside, side, operation)
    if found.has_motion and (found.step else hint.nearest) is some(step) { return step }
  }

  operation.find_inside(operand => ahead.step_to_meet(side, operand))
}

// Works back from what follows all of the operation.
fn hints_after_each(
  ahead: Lookahead,
  operation: Expression,
  operator: Operator,
  outer: Context,
) -> List<Hint> {
  var following: List<Hint> = [outer.hint(:end) else return []]
  for index in reverse 1..operation.operand_count() {
    found = ahead.find(:outside, side_met(operator), operation.operand(index))
    hides_rest = operator is :then and found.has_motion
    rest = if hides_rest { Hint {} } else { following[following.size - 1] }
    following.push(rest.near(found.step))
  }

  following.reverse()
  following
}
