// Finds the steps that a line has on each side of a `motion`, for an argument that lacks its own.
import ./frames { Frame, Tree }
import ./lookahead { Lookahead, met_across }
import ./operands { Operand }
import ./syntax { Term }
import ./types { Operator, Step, Type }

// The steps that a line has on one side of some code, as far as the next motion. `needed` is that
// of the declared type, or of a vector or a motion that leads into the code.
pub data Flank { nearest: Step? = none, needed: Step? = none }

fn needing(step: Step?) -> Flank { Flank { nearest: step, needed: step } }

// Takes a nearer step, in place of one from further out.
pub fn Flank.near(self, step: Step?) -> Flank { Flank { ..self, nearest: step else @nearest } }

pub data Flanks { start: Flank = Flank {}, end: Flank = Flank {} }

pub fn Flanks.inverse(self) -> Flanks { Flanks { start: @end, end: @start } }

// Returns the flanks of the operand that follows `left`.
pub fn Flanks.after(self, left: Operand, operator: Operator) -> Flanks {
  step = left.type_of.end_time().step()
  if operator is not :then { return Flanks { ..self, end: @end.near(step) } }
  is_needed = left.type_of is :vector(_) or left.has_motion()
  Flanks { ..self, start: if is_needed { needing(step) } else { @start.near(step) } }
}

pub fn of_declared(tree: Tree, declared: Type) -> Flanks {
  (start, end) = (declared.start_time().step(), declared.end_time().step())
  match declared {
    :number | :vector(_) => Flanks { end: needing(end) }
    :motion(_) => Flanks { start: needing(start), end: needing(end) }
    :transform(it) => Flanks {
      start: of_pose_end(tree, it.source, start),
      end: of_pose_end(tree, it.destination, end),
    }
  }
}

// For dead reckoning, an end that's on the ground may be at any step.
fn of_pose_end(tree: Tree, frame: Frame, step: Step?) -> Flank {
  if tree.is_rigid(frame, frames.root) { Flank { nearest: step } } else { needing(step) }
}

// Returns what follows each operand of a series, given what follows all of it.
pub fn after_each(ahead: Lookahead, terms: [Term], take last: Flank) -> List<Flank> {
  var flanks: List<Flank> = [last]
  for term in reverse terms {
    next = ahead.find(:outside, met_across(term.operator), term.operand)
    hides_rest = term.operator is :then and next.has_motion
    rest = if hides_rest { Flank {} } else { flanks[flanks.size - 1] }
    flanks.push(rest.near(next.step))
  }

  flanks.reverse()
  flanks
}
