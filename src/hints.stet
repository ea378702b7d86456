// Follows the steps that a line has around some code, so that an argument of `motion` that lacks a
// step can guess the one on its own side.
import ./frames { Frame, Tree }
import ./operands { Operand }
import ./types { Operator, Step, Type }

// The steps before or after some code, as far as the next motion.
pub data Hint {
  nearest: Step? = none,
  // that of the declared type, or of a vector or a motion that leads into the code
  firm: Step? = none,
}

fn firmly(step: Step?) -> Hint { Hint { nearest: step, firm: step } }

// Takes a nearer step, in place of one from further out.
pub fn Hint.near(self, step: Step?) -> Hint { Hint { ..self, nearest: step else @nearest } }

pub data Hints { start: Hint = Hint {}, end: Hint = Hint {} }

pub fn of_declared(tree: Tree, declared: Type) -> Hints {
  (start, end) = (declared.start_time().step(), declared.end_time().step())
  match declared {
    :number | :vector(_) => Hints { end: firmly(end) }
    :motion(_) => Hints { start: firmly(start), end: firmly(end) }
    :transform(it) => Hints {
      start: of_pose_end(tree, it.source, start),
      end: of_pose_end(tree, it.destination, end),
    }
  }
}

// For dead reckoning, an end that's on the ground may be at any step.
fn of_pose_end(tree: Tree, frame: Frame, step: Step?) -> Hint {
  if tree.is_rigid(frame, frames.root) { Hint { nearest: step } } else { firmly(step) }
}

pub fn Hints.inverse(self) -> Hints { Hints { start: @end, end: @start } }

// Moves on to the operand that follows `left`.
pub fn Hints.pass(edit self, left: Operand, operator: Operator) {
  step = left.type_of.end_time().step()
  if operator is not :then {
    @end = @end.near(step)
  } else if left.type_of is :vector(_) or left.crosses_steps() {
    @start = firmly(step)
  } else {
    @start = @start.near(step)
  }
}
