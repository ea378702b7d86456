// Chooses the step for a link that a repair puts in, when the value that crosses it has none.
import ./types { Step, Time }

// The three steps are tried in this order.
pub type Timing {
  nearest: Step? = none,  // that of the nearest operand that has one

  // The step that the code has to be at to fit the declared type. It's the declared step itself,
  // unless a motion lies between.
  pub readonly due: Step? = none,

  pub readonly guess: Step,  // A repair that uses this one has to say so.
}

pub fn guessing(take guess: Step) -> Timing { Timing { guess } }

pub fn of_declared(step: Step) -> Timing { Timing { due: step, guess: step } }

// Returns the step that the line gives, or none if it would have to be guessed.
pub fn Timing.given(self) -> Step? { @nearest else @due }

// Takes the step of an earlier operand, or of the one that a value doesn't match.
pub fn Timing.take_step(edit self, step: Step) {
  @nearest = step
  @guess = step
}

pub fn Timing.at(take self, time: Time) -> Timing {
  if time is :at(step) { @take_step(step) }
  self
}

// Takes a step that was found by looking ahead. That never comes before a declared one.
pub fn Timing.near(take self, take later: Step?) -> Timing {
  if @due is none and later is not none { @nearest = later }
  self
}

// Carries a declared step back to before a motion that starts at this one.
pub fn Timing.carry_back(edit self, start: Step) {
  if @due is none { return }
  @due = start
  @nearest = none
}
