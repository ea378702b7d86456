// Finds the steps that a line has on each side of a `motion`, for an argument that lacks its own.
import ./frames { Frame, Tree }
import ./operands { Operand }
import ./scope { Scope }
import ./syntax { Expression, Term }
import ./types { Operator, Step, Type }

// A motion has another step at its end than at its start.
pub type Side = start | end

pub fn Side.opposite(self) -> Side {
  if self is :start { :end } else { :start }
}

// A value in a pipeline meets the next operand's start, and one in arithmetic meets its result.
pub fn met_across(operator: Operator?) -> Side {
  if operator is some(:then) { :start } else { :end }
}

// The first step that some code has on one side of all its motions.
pub data Edge { step: Step? = none, has_motion: Bool = false }

pub fn Edge.merged(self, later: Edge) -> Edge {
  Edge { step: @step else later.step, has_motion: @has_motion or later.has_motion }
}

pub fn edge(scope: Scope, side: Side, expression: Expression) -> Edge {
  match expression.form {
    :name(name, written) => match scope.motion_named(name) {
      some(it) => Edge { step: if side is :start { it.start } else { it.end }, has_motion: true }
      none => Edge { step: scope.step_of(name, written) }
    }
    :motion(first, second) => {
      pose = if side is :start { edge(scope, side, first) } else { edge(scope, side, second) }
      Edge { ..pose, has_motion: true }
    }
    :number(_) | :coordinates(_) | :call(:hold | :length, _) | :product(:dot, _, _) => Edge {}
    :call(:inverse, inner) => edge(scope, side.opposite(), inner)
    :group(inner) | :call(_, inner) => edge(scope, side, inner)
    :product(_, first, second) => edge(scope, side, first).merged(edge(scope, side, second))
    :series(first, terms) => edge_of_series(scope, side, first, terms)
  }
}

pub fn edge_of_series(scope: Scope, side: Side, first: Expression, terms: [Term]) -> Edge {
  var found = edge(scope, side, first)
  for term in terms {
    is_pipeline = term.operator is :then
    if is_pipeline and side is :start and found.has_motion { break }
    next = edge(scope, side, term.operand)
    found = if is_pipeline and side is :end and next.has_motion { next } else { found.merged(next) }
  }

  found
}

// The steps that a line has on one side of some code, as far as the next motion. `needed` is that
// of the declared type, or of a vector or a motion that leads into the code.
pub data Flank { nearest: Step? = none, needed: Step? = none }

fn needing(step: Step?) -> Flank { Flank { nearest: step, needed: step } }

// Takes a nearer step, in place of one from further out.
pub fn Flank.near(self, step: Step?) -> Flank { Flank { ..self, nearest: step else @nearest } }

pub data Flanks { start: Flank = Flank {}, end: Flank = Flank {} }

pub fn Flanks.inverse(self) -> Flanks { Flanks { start: @end, end: @start } }

// Returns the flanks of the operand that follows `left`.
pub fn Flanks.after(self, left: Operand, operator: Operator) -> Flanks {
  step = left.type_of.end_time().step()
  if operator is not :then { return Flanks { ..self, end: @end.near(step) } }
  is_needed = left.type_of is :vector(_) or left.has_motion()
  Flanks { ..self, start: if is_needed { needing(step) } else { @start.near(step) } }
}

pub fn of_declared(tree: Tree, declared: Type) -> Flanks {
  (start, end) = (declared.start_time().step(), declared.end_time().step())
  match declared {
    :number | :vector(_) => Flanks { end: needing(end) }
    :motion(_) => Flanks { start: needing(start), end: needing(end) }
    :transform(it) => Flanks {
      start: of_pose_end(tree, it.source, start),
      end: of_pose_end(tree, it.destination, end),
    }
  }
}

// For dead reckoning, an end that's on the ground may be at any step.
fn of_pose_end(tree: Tree, frame: Frame, step: Step?) -> Flank {
  if tree.is_rigid(frame, frames.root) { Flank { nearest: step } } else { needing(step) }
}

// Returns what follows each operand of a series, given what follows all of it.
pub fn after_each(scope: Scope, terms: [Term], take last: Flank) -> List<Flank> {
  var flanks: List<Flank> = [last]
  for term in reverse terms {
    next = edge(scope, met_across(term.operator), term.operand)
    hides_rest = term.operator is :then and next.has_motion
    rest = if hides_rest { Flank {} } else { flanks[flanks.size - 1] }
    flanks.push(rest.near(next.step))
  }

  flanks.reverse()
  flanks
}
