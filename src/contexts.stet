// What the code around an expression expects of it, for when there's more than one possible repair.
import ./frames { Frame, Tree }
import ./needs { Need }
import ./operands { Operand }
import ./sides { Edge, Flank, Flanks, Side }
import ./types { Function, Operator, Step, Time, Type }

pub data Context {
  frame: Frame? = none,
  // This is the other operand's frame. It only decides whether a transform is left out or inverted.
  other_frame: Frame? = none,
  // This is where a transform should start. It only decides whether the first of two is inverted.
  source: Frame? = none,
  // This is for crossing a moving link with a value that has no step of its own.
  step: Step? = none,
  is_step_declared: Bool = false,  // If so, nothing looks ahead for another.
  guess: Step,  // This is used if there's no `step`, and the repair then says so.
  // These give the guesses for the arguments of `motion`. Most lines need none, and go without.
  flanks: Frozen<Flanks>? = none,
  declared: Frozen<Type>? = none,
  declared_time: Time = :always,
  need: Need = needs.nothing,
  is_inverted: Bool = false,           // If so, a transform is entered at its end.
  is_in_held_transform: Bool = false,  // If so, nothing is joined, since a motion can't be held.
}

pub fn Context.at(take self, time: Time) -> Context {
  :at(step) = time else return self
  Context { ..self, step, guess: step }
}

// Returns what's expected of the operand that follows `left`.
pub fn Context.after(self, left: Operand, operator: Operator) -> Context {
  time = left.type_of.end_time()
  var next = @at(time)
  if operator is :then { next.source = left.type_of.end_frame() }
  if @flanks is some(flanks) { next.flanks = Frozen.of(flanks.after(left, operator)) }
  if operator is :then {
    next.need.pass_through(left, @is_inverted)
  } else {
    next.need.pass_beside(left)
  }

  // Inside `inverse` this operand comes before the motion, where a declared motion gives the step.
  is_given = @is_inverted and @declared is some(:motion(_))
  if left.has_motion() and not is_given and time is :at(end) { next.need.cross_motion(end) }
  next
}

pub fn Context.followed_by(take self, flank: Flank?) -> Context {
  if flank is some(end) { @flanks = Frozen.of(Flanks { start: @flank(:start), end }) }
  self
}

pub fn Context.flank(self, side: Side) -> Flank {
  flanks = @flanks else return Flank {}
  if side is :start { flanks.start } else { flanks.end }
}

// Returns what's expected before a motion that starts at this step, given what's expected after it.
pub fn Context.before_motion(take self, start: Step?) -> Context {
  step = start else return self
  if @is_inverted { @need.arrive_at(step) }

  // A declared motion gives the step at the start of its pipeline, and any other type the one at
  // its end.
  if @declared is some(:motion(_)) and not @is_inverted { return self }
  @need.cross_motion(step)
  if @is_step_declared { Context { ..self, step, declared_time: :at(step) } } else { self }
}

// Takes the other operand's frame, in place of one from further out.
pub fn Context.beside(take self, frame: Frame?) -> Context {
  Context { ..self, other_frame: frame else @other_frame }
}

// Returns whether a value that's already in this frame should stay there.
pub fn Context.expects(self, frame: Frame) -> Bool { (@frame else @other_frame) == frame }

// Returns whether an earlier operand of arithmetic has put its step in place of the declared one.
pub fn Context.is_declared_step_displaced(self) -> Bool {
  @declared is some(:vector(_))
    and @need.arrival_time() is none
    and @declared_time is :at(step)
    and @step != step
}

// Takes a step that was found by looking ahead, in place of one from further out.
pub fn Context.near(self, step: Step?) -> Context {
  if step is none or @is_step_declared { self } else { Context { ..self, step } }
}

// Returns the step on one side of some code's motions, whether it's in that code or around it.
pub fn Context.step_beside(self, side: Side, edge: Edge) -> Step? {
  if not edge.has_motion { return none }
  edge.step else @flank(side).nearest
}

// Returns what's expected of a function's argument.
pub fn Context.inside(self, tree: Tree, function: Function, holds_transform: Bool) -> Context {
  match function {
    :negate | :unit => self
    :inverse => Context {
      ..self,
      frame: none,
      other_frame: none,
      source: none,
      flanks: @flanks.map(it => Frozen.of(it.inverse())),
      is_inverted: not @is_inverted,
    }
    // These have a result with no step, so their argument may be from any.
    :length => Context { guess: @guess }
    :hold => Context {
      frame: if_grounded(tree, @frame),
      other_frame: if_grounded(tree, @other_frame),
      guess: @guess,
      is_in_held_transform: holds_transform,
    }
  }
}

// Returns what's expected of each argument of `motion`. Its guess is the step on its own side, and
// with none there, a declared motion still has one for each.
pub fn Context.inside_motion(self, is_first: Bool) -> Context {
  is_exit = is_first == @is_inverted
  flank = @flank(if is_first { :start } else { :end })

  // A vector that already has another step can be held until the declared one.
  can_wait = is_exit and @declared is some(:vector(_)) and flank.needed != @guess
  own = if can_wait { flank.nearest } else { flank.needed else flank.nearest }
  some(:motion(declared)) = @declared
    else return Context { guess: own else @guess, is_in_held_transform: @is_in_held_transform }
  Context { guess: own else if is_exit { declared.end } else { @guess } }
}

fn if_grounded(tree: Tree, frame: Frame?) -> Frame? {
  if tree.is_rigid(try frame, frames.root) { frame } else { none }
}

// Returns what's expected of the operands of `dot` or `cross`.
pub fn Context.inside_product(self, operator: Operator) -> Context {
  if operator is :dot { Context { guess: @guess } } else { self }
}
