// Follows the needed step of rule 10 in NOTES.md through a line. Of two transforms that clash, the
// one at that step is kept.
import ./operands { Operand }
import ./types { Step, Time, Type }

// The step that a point or a direction has when it gets to a transform.
type Arrival =
  | stepless
  | own(Step)
  | tentative(Step)  // It's from an ordinary transform in the same group, and a step is declared.

pub type Need {
  step: Step? = none,
  is_declared: Bool = false,  // The line's type has a step, though another may be needed here.
  arrival: Arrival? = none,   // There's none if no point or direction goes through the code.
}

pub const nothing = Need {}

pub fn of_declared(step: Step?) -> Need { Need { step, is_declared: step is not none } }

pub fn Need.is_at(self, time: Time) -> Bool { time is :at(step) and @step == step }

// Returns when a point or a direction gets to the code, or none if none does.
pub fn Need.arrival_time(self) -> Time? {
  match try @arrival {
    :stepless => :always
    :own(step) | :tentative(step) => :at(step)
  }
}

// Moves on to the transform after `left then`. Inside `inverse`, a value gets to that one first.
pub fn Need.pass_through(edit self, left: Operand, is_inverted: Bool) {
  is_vector = left.type_of is :vector(_)
  is_carried =
    @arrival is some(arrival) and not is_inverted and (left.crosses_steps() or arrival is :stepless)
  if not is_vector and not is_carried { return }

  :at(step) = left.type_of.end_time() else {
    @arrival = :stepless
    return
  }

  if is_vector { @step = step }
  is_own = is_vector or left.crosses_steps() or not @is_declared
  @arrival = if is_own { :own(step) } else { :tentative(step) }
}

// Moves on to the next operand of arithmetic. `left` goes through nothing there, so a declared step
// comes before its own.
pub fn Need.pass_beside(edit self, left: Operand) {
  if not @is_declared and left.type_of is :vector(vector) and vector.time is :at(step) {
    @step = step
  }
}

// If a step is needed on one side of a motion, then on the other it's the one that the motion has
// there.
pub fn Need.cross_motion(edit self, far_step: Step) {
  if @arrival is some(:own(step)) {
    @step = step
  } else if @arrival is not none or @step is not none {
    @step = far_step
  }
}

// If a point or a direction goes through the code, it gets there out of a motion, at this step.
pub fn Need.arrive_at(edit self, step: Step) {
  if @arrival is not none { @arrival = :own(step) }
}

// Returns whether a point or a direction reaches a motion at the step where it goes in. `other` is
// the transform that the motion clashes with, which would give way if it's an ordinary one.
pub fn Need.enters(self, motion: Type, other: Operand, is_first: Bool, is_inverted: Bool) -> Bool {
  arrival = @arrival_time() else return false
  (start, end) = (motion.start_time(), motion.end_time())
  (entry, exit) = if is_inverted { (end, start) } else { (start, end) }
  if other.crosses_steps() { return is_first != is_inverted and arrival == entry }

  // One with no step of its own has whichever leads to the declared one.
  is_free = @is_declared and @arrival is not some(:own(_))
  arrival == entry or (is_free and @is_at(exit))
}
