// What the checker finds wrong with a line.
import ./syntax { Span }

pub data Problem { span: Span, message: Text, notes: List<Note> = [] }

pub type Note =
  | chain(stops: Text, code: Text)
  | assumption(Text)  // what has to be true for a repair to be right
  | help(Text)

// Ends the check of a line. `inherited` means that it uses a name whose own line was refused.
pub type Stop = problem(Problem) | inherited

pub fn stop(span: Span, take message: Text, take notes: List<Note> = []) -> Stop {
  :problem(Problem { span, message, notes })
}
