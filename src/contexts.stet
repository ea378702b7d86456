// What the code around an expression expects of it, for when there's more than one possible repair.
import ./frames { Frame, Tree }
import ./hints { Hint, Hints }
import ./lookahead { Found, Side }
import ./needs { Need }
import ./operands { Operand }
import ./timings { Timing }
import ./types { Function, Operator, Step, Time, Type }

pub data ExpectedFrames {
  // This is where a value should be, or where a transform should lead.
  end: Frame? = none,
  // This is the other operand's frame. It only decides whether a transform is left out or inverted.
  other: Frame? = none,
  // This is where a transform should start. It only decides whether the first of two is inverted.
  start: Frame? = none,
}

// Returns whether a value that's already in this frame should stay there.
pub fn ExpectedFrames.has(self, frame: Frame) -> Bool { (@end else @other) == frame }

pub data Context {
  // Each of these answers one question, without the help of the others.
  frames: ExpectedFrames = ExpectedFrames {},  // Which frame is a repair made in?
  timing: Timing,                              // Which step does a new link take?
  need: Need = needs.nothing,                  // Which of two clashing transforms is kept?
  hints: Frozen<Hints>? = none,                // Which steps are guessed inside `motion`?

  // These say where in the line the code is.
  declared: Frozen<Type>? = none,      // There's none inside `hold`, `motion`, `length` or `dot`.
  is_inverted: Bool = false,           // If so, a transform is entered at its end.
  is_in_held_transform: Bool = false,  // If so, nothing is joined, since a motion can't be held.
}

// Returns the context of code that nothing is expected of.
pub fn guessing(take guess: Step) -> Context { Context { timing: timings.guessing(guess) } }

// Returns the context of a value with a declared type. `guess` is for if that has no step.
pub fn of_declared(declared: Type, take guess: Step, take around: Frozen<Hints>?) -> Context {
  step = declared.start_time().step()
  Context {
    frames: ExpectedFrames {
      end: declared.end_frame(),
      start: if declared is :vector(_) { none } else { declared.start_frame() },
    },
    timing: if step is some(due) { timings.of_declared(due) } else { timings.guessing(guess) },
    need: needs.of_declared(step),
    hints: around,
    declared: Frozen.of(declared),
  }
}

pub fn Context.at(take self, time: Time) -> Context {
  if time is :at(step) { @timing.take_step(step) }
  self
}

// Returns what's expected of the operand that follows `left`.
pub fn Context.after(self, left: Operand, operator: Operator) -> Context {
  time = left.type_of.end_time()
  var next = @at(time)
  if @hints is some(around) { next.hints = Frozen.of(around.after(left, operator)) }
  if operator is :then {
    next.frames.start = left.type_of.end_frame()
    next.need.pass_through(left, @is_inverted)
  } else {
    next.need.pass_beside(left)
  }

  // Inside `inverse` this operand comes before the motion, where a declared motion gives the step.
  is_given = @is_inverted and @declared is some(:motion(_))
  if left.has_motion() and not is_given and time is :at(end) { next.need.cross_motion(end) }
  next
}

pub fn Context.followed_by(take self, hint: Hint?) -> Context {
  if hint is some(end) { @hints = Frozen.of(Hints { start: @hint(:start), end }) }
  self
}

pub fn Context.hint(self, side: Side) -> Hint {
  around = @hints else return Hint {}
  if side is :start { around.start } else { around.end }
}

// Returns what's expected before a motion that starts at this step, given what's expected after it.
pub fn Context.before_motion(take self, start: Step?) -> Context {
  step = start else return self
  if @is_inverted { @need.arrive_at(step) }

  // A declared motion gives the step at the start of its pipeline, and any other type the one at
  // its end.
  if @declared is some(:motion(_)) and not @is_inverted { return self }
  @need.cross_motion(step)
  @timing.carry_back(step)
  self
}

// Takes the other operand's frame, in place of one from further out.
pub fn Context.beside(take self, frame: Frame?) -> Context {
  if frame is not none { @frames.other = frame }
  self
}

// Takes a step that was found by looking ahead, in place of one from further out.
pub fn Context.near(take self, step: Step?) -> Context {
  if step is some(later) { @timing.take_later_step(later) }
  self
}

// Returns whether the code is a point or a direction, going by the declared type.
pub fn Context.expects_vector(self) -> Bool {
  @declared is some(:vector(_)) and @need.arrival_time() is none
}

// Returns the step on one side of some code's motions, whether it's in that code or around it.
pub fn Context.step_beside(self, side: Side, found: Found) -> Step? {
  if not found.has_motion { return none }
  found.step else @hint(side).nearest
}

// Returns what's expected of a function's argument.
pub fn Context.inside(self, tree: Tree, function: Function, holds_transform: Bool) -> Context {
  match function {
    :negate | :unit => self
    :inverse => Context {
      ..self,
      frames: ExpectedFrames {},
      hints: @hints.map(it => Frozen.of(it.inverse())),
      is_inverted: not @is_inverted,
    }
    // These have a result with no step, so their argument may be from any.
    :length => guessing(@timing.guess)
    :hold => Context {
      frames: ExpectedFrames {
        end: if_grounded(tree, @frames.end),
        other: if_grounded(tree, @frames.other),
      },
      timing: timings.guessing(@timing.guess),
      is_in_held_transform: holds_transform,
    }
  }
}

// Returns what's expected of each argument of `motion`. Its guess is the step on its own side, and
// with none there, a declared motion still has one for each.
pub fn Context.inside_motion(self, is_first: Bool) -> Context {
  is_exit = is_first == @is_inverted
  hint = @hint(if is_first { :start } else { :end })

  // A vector that already has another step can be held until the declared one.
  can_wait = is_exit and @declared is some(:vector(_)) and hint.firm != @timing.guess
  own = if can_wait { hint.nearest } else { hint.firm else hint.nearest }
  some(:motion(declared)) = @declared else return Context {
    timing: timings.guessing(own else @timing.guess),
    is_in_held_transform: @is_in_held_transform,
  }

  guessing(own else if is_exit { declared.end } else { @timing.guess })
}

fn if_grounded(tree: Tree, frame: Frame?) -> Frame? {
  if tree.is_rigid(try frame, frames.root) { frame } else { none }
}

// Returns what's expected of the operands of `dot` or `cross`.
pub fn Context.inside_product(self, operator: Operator) -> Context {
  if operator is :dot { guessing(@timing.guess) } else { self }
}
