// What the code around an expression expects of it, for when there's more than one possible repair.
import ./frames { Frame, Tree }
import ./hints { Hint, Hints }
import ./lookahead { Side }
import ./needs { Need }
import ./operands { Operand }
import ./timings { Timing }
import ./types { Function, Operator, Step, Type }

pub data ExpectedFrames {
  // This is where a value should be, or where a transform should lead.
  end: Frame? = none,
  // This is the other operand's frame. It only decides whether a transform is left out or inverted.
  other: Frame? = none,
  // This is where a transform should start. It only decides whether the first of two is inverted.
  start: Frame? = none,
}

// Returns whether a value that's already in this frame should stay there.
pub fn ExpectedFrames.has(self, frame: Frame) -> Bool { (@end else @other) == frame }

// Takes the other operand's frame, in place of one from further out.
pub fn ExpectedFrames.take_other(edit self, frame: Frame?) { @other = frame else @other }

pub data Context {
  // Each of the first four answers one question, without the help of the others.
  frames: ExpectedFrames = ExpectedFrames {},  // Which frame is a repair made in?
  timing: Timing,                              // Which step does a new link take?
  need: Need = needs.nothing,                  // Which of two clashing transforms is kept?

  // Which steps are guessed inside `motion`? A line has these throughout if one of its calls has an
  // argument that lacks a step. Any other goes without, and is spared the work.
  hints: Frozen<Hints>?,

  // These say where in the line the code is.
  declared: Frozen<Type>? = none,      // There's none inside `hold`, `motion`, `length` or `dot`.
  is_inverted: Bool = false,           // If so, a transform is entered at its end.
  is_in_held_transform: Bool = false,  // If so, nothing is joined, since a motion can't be held.
}

// Returns the context of a `let`'s value. `guess` is for if no step is declared.
pub fn of_let(tree: Tree, declared: Type?, take guess: Step, has_hints: Bool) -> Context {
  wanted = declared else return Context {
    timing: timings.guessing(guess),
    hints: if has_hints { Frozen.of(Hints {}) } else { none },
  }

  step = wanted.start_time().step()
  Context {
    frames: ExpectedFrames {
      end: wanted.end_frame(),
      start: if wanted is :vector(_) { none } else { wanted.start_frame() },
    },
    timing: if step is some(due) { timings.of_declared(due) } else { timings.guessing(guess) },
    need: needs.of_declared(step),
    hints: if has_hints { Frozen.of(hints.of_declared(tree, wanted)) } else { none },
    declared: Frozen.of(wanted),
  }
}

// Returns the context inside a call that the code around it gives nothing to but a guess.
fn Context.apart(self, take guess: Step) -> Context {
  Context { timing: timings.guessing(guess), hints: @hints.map(_ => Frozen.of(Hints {})) }
}

// Moves on to the operand that follows `left`.
pub fn Context.pass(edit self, left: Operand, operator: Operator) {
  step = left.type_of.end_time().step()
  if step is some(earlier) { @timing.take_step(earlier) }
  if edit @hints is some(around) { around.edit_value(it => it.pass(left, operator)) }
  match operator {
    :then => {
      @frames.start = left.type_of.end_frame()
      @need.pass_through(left, @is_inverted)
    }
    :add | :subtract | :multiply | :divide => @need.pass_beside(left)
    :dot | :cross => return  // One operand of a product makes no step needed in the other.
  }

  // Inside `inverse` this operand comes before the motion, where a declared motion gives the step.
  is_given = @is_inverted and @declared is some(:motion(_))
  if left.crosses_steps() and not is_given and step is some(end) { @need.cross_motion(end) }
}

// Moves back to before a motion that starts at this step.
pub fn Context.go_before_motion(edit self, start: Step) {
  if @is_inverted { @need.arrive_at(start) }

  // A declared motion gives the step at the start of its pipeline, and any other type the one at
  // its end.
  if @declared is some(:motion(_)) and not @is_inverted { return }
  @need.cross_motion(start)
  @timing.carry_back(start)
}

pub fn Context.hint(self, side: Side) -> Hint? {
  around = try @hints
  if side is :start { around.start } else { around.end }
}

// Returns whether the code is a point or a direction, going by the declared type.
pub fn Context.expects_vector(self) -> Bool {
  @declared is some(:vector(_)) and @need.arrival_time() is none
}

// Returns what's expected of a function's argument.
pub fn Context.inside(self, tree: Tree, function: Function, holds_transform: Bool) -> Context {
  match function {
    :negate | :unit => self
    :inverse => Context {
      ..self,
      frames: ExpectedFrames {},
      hints: @hints.map(it => Frozen.of(it.inverse())),
      is_inverted: not @is_inverted,
    }
    // These have a result with no step, so their argument may be from any.
    :length => @apart(@timing.guess)
    :hold => Context {
      ..@apart(@timing.guess),
      frames: ExpectedFrames {
        end: if_grounded(tree, @frames.end),
        other: if_grounded(tree, @frames.other),
      },
      is_in_held_transform: holds_transform,
    }
  }
}

// Returns what's expected of each argument of `motion`. Its guess is the step on its own side, and
// with none there, a declared motion still has one for each.
pub fn Context.inside_motion(self, is_first: Bool) -> Context {
  is_exit = is_first == @is_inverted
  hint = @hint(if is_first { :start } else { :end }) else Hint {}

  // A vector that already has another step can be held until the declared one.
  can_wait = is_exit and @declared is some(:vector(_)) and hint.firm != @timing.guess
  own = if can_wait { hint.nearest } else { hint.firm else hint.nearest }
  some(:motion(declared)) = @declared else return Context {
    ..@apart(own else @timing.guess),
    is_in_held_transform: @is_in_held_transform,
  }

  @apart(own else if is_exit { declared.end } else { @timing.guess })
}

fn if_grounded(tree: Tree, frame: Frame?) -> Frame? {
  if tree.is_rigid(try frame, frames.root) { frame } else { none }
}

// Returns what's expected of the operands of `dot` or `cross`.
pub fn Context.inside_product(self, operator: Operator) -> Context {
  if operator is :dot { @apart(@timing.guess) } else { self }
}
