// Works out the context of each operand of a series or a product, from the operands around it.
import ./contexts { Context }
import ./frames { Frame }
import ./hints { Hint, Hints }
import ./lookahead { Lookahead, Side }
import ./operands { Operand }
import ./syntax { Expression }
import ./timings { Timing }
import ./types { Operator, Step }

// What the rest of an operation has for one of its operands.
data Following {
  motion_start: Step? = none,  // where the next motion in its pipeline starts
  hint: Hint? = none,
}

// `index` is how far the search has got, and there's no frame if it has found nothing.
data SoundOperand { index: Int = 0, frame: Frame? = none }

// Goes through an operation's operands in order.
pub type Surroundings {
  lookahead: Lookahead,
  operation: read Expression,
  operator: Operator,  // This is the first one. Any others bind as tightly.
  outer: read Context,
  timing: Timing,  // This takes the place of the outer one, for all of the operation.

  // There's one for each operand from the last back to the current one. It's empty if they
  // would all be blank, as they are in most lines.
  following: List<Following>,
  sound: SoundOperand = SoundOperand {},
  next: Int = 1,  // the position of the operand after the current one
}

pub fn Surroundings.new(ahead: Lookahead, operation: Expression, outer: Context) -> Surroundings {
  operator = operation.first_operator()
  Surroundings {
    lookahead: ahead,
    operation,
    operator,
    outer,
    timing: timing_of(ahead, operation, side_met(operator), outer),
    following: following_each(ahead, operation, operator, outer),
  }
}

// Returns the context of the first operand.
pub fn Surroundings.of_first(edit self) -> Context {
  var context = @so_far()
  if @has_other_frame() and @may_need_other() { context.frames.take_other(@later_frame()) }
  context
}

// Moves on to the operand after `left`, and returns its context. `left` is sound if it had no
// problem.
pub fn Surroundings.of_next(edit self, left: Operand, is_sound: Bool) -> Context {
  @next += 1
  _ = @following.pop()
  var context = @so_far()
  context.pass(left, @operator)
  if @has_other_frame() {
    context.frames.take_other(if is_sound { left.type_of.end_frame() } else { @later_frame() })
  }

  context
}

// Returns what's expected of the current operand, together with those before it.
pub fn Surroundings.so_far(self) -> Context {
  var context = Context { ..@outer, timing: @timing }

  // In a pipeline, what comes before a transform is expected in that transform's source.
  if @operator is :then and @next < @operation.operand_count() {
    context.frames.end = @lookahead.ends_of(@operation.operand(@next))?.0
    context.frames.other = none
  }

  if @following.last() is some(following) {
    if following.motion_start is some(start) { context.go_before_motion(start) }
    if following.hint is some(end) and @outer.hint(:start) is some(start) {
      context.hints = Frozen.of(Hints { start, end })
    }
  }

  context
}

// A value in a pipeline meets the next operand's start, and one in arithmetic meets its result.
fn side_met(operator: Operator) -> Side {
  if operator is :then { :start } else { :end }
}

// Chooses the step that an operation's repairs take, until an operand has one of its own.
fn timing_of(ahead: Lookahead, operation: Expression, side: Side, outer: Context) -> Timing {
  due = outer.timing.due else return outer.timing.near(step_ahead(ahead, operation, side, outer))

  // With a step declared, nothing looks ahead for another. An earlier operand's still comes first,
  // unless it would make a measurement stale.
  is_at_stake = outer.timing.given() != due
    and outer.expects_vector()
    and ahead.goes_through_measurement(operation, due)
  if is_at_stake { outer.timing.at(:at(due)) } else { outer.timing }
}

fn step_ahead(ahead: Lookahead, operation: Expression, side: Side, outer: Context) -> Step? {
  // If a `motion` lacks a step, one on this side of it comes before any beyond it.
  if outer.hint(side) is some(hint) {
    found = ahead.find_in_operands(:outside, side, operation)
    if found.has_motion and (found.step else hint.nearest) is some(step) { return step }
  }

  operation.find_inside(operand => ahead.step_to_meet(side, operand))
}

// Works back from the last operand, so that a long series is only walked once.
fn following_each(
  ahead: Lookahead,
  operation: Expression,
  operator: Operator,
  outer: Context,
) -> List<Following> {
  seeks_motions = operator is :then and ahead.has_motion
  if not seeks_motions and outer.hints is none { return [] }

  var rest = Following { hint: outer.hint(:end) }, following = List<Following>()
  following.reserve(operation.operand_count())
  for index in reverse 1..operation.operand_count() {
    following.push(rest)
    operand = operation.operand(index)
    if seeks_motions and ahead.find(:of_motion, :start, operand).step is some(start) {
      rest.motion_start = start
    }

    if edit rest.hint is some(hint) {
      found = ahead.find(:outside, side_met(operator), operand)
      if operator is :then and found.has_motion { hint = Hint {} }
      hint = hint.near(found.step)
    }
  }

  following.push(rest)
  following
}

// Returns whether the operands have to be in one frame, so that each says where the other belongs.
fn Surroundings.has_other_frame(self) -> Bool { @operator is :add | :subtract | :dot | :cross }

// Returns the frame of the next operand that has no problem.
fn Surroundings.later_frame(edit self) -> Frame? {
  if @sound.index < @next { @sound = @next_sound_operand() }
  @sound.frame
}

// A first operand with no problem has no use for the other's frame. Only the shorter side is looked
// at, so that code that passes isn't walked again for each level of its nesting.
fn Surroundings.may_need_other(self) -> Bool {
  first = @operation.operand(0)
  is_longer = first.span.end - first.span.start > @operation.span.end - first.span.end
  is_longer or @lookahead.sound_type(first) is none
}

fn Surroundings.next_sound_operand(self) -> SoundOperand {
  count = @operation.operand_count()
  for index in @next..count {
    if @lookahead.sound_type(@operation.operand(index)) is some(type_of) {
      return SoundOperand { index, frame: type_of.end_frame() }
    }
  }

  SoundOperand { index: count }
}
