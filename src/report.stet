// Checks files, and writes what the user sees.
import printf
import ./checker { Checker, Verdict }
import ./problems { Note, Problem }
import ./syntax { Span }

// How many bytes of a long line are shown on each side of where a problem starts.
const excerpt_reach = 100

pub type Report {
  checker: Checker,
  lists_types: Bool,
  value_count: Int = 0,
  pub readonly problem_count: Int = 0,
}

pub fn Report.new(lists_types: Bool) -> Report { Report { checker: Checker.new(), lists_types } }

// A file can use the names of those that were added before it.
pub fn Report.add_file<E>(edit self, name: Str, text: Str, print: fn(Str) fails E) {
  shown_name = printf.replace_control_chars(name)
  unix_text = text.replace("\r\n", "\n").replace("\r", "\n")
  for index, line in unix_text.lines() {
    verdict = @checker.check_line(line)
    for problem in verdict.problems { print(describe(problem, shown_name, index + 1, line)) }
    if verdict.repaired is some(code) {
      print("  repaired: {code}{printable(line[syntax.code_of(line).size..])}\n")
    }

    @problem_count += verdict.problems.size
    if verdict.value is some((value_name, value)) {
      @value_count += 1
      if @lists_types {
        print("{value_name}: {value.describe(@checker.scope.tree)}\n")
      }
    }

    if not verdict.problems.is_empty() { print("\n") }
  }
}

pub fn Report.summary(self) -> Text {
  if @problem_count > 0 {
    return "Found {@problem_count.with_noun("problem", "problems")}.\n"
  }

  "Checked {@value_count.with_noun("value", "values")}, and found no problems.\n"
}

// Only ASCII can come before a problem in its line, so a byte offset is also a column.
fn describe(problem: Problem, file: Str, line_number: Int, line: Str) -> Text {
  var text = "{file}:{line_number}:{problem.span.start + 1}: error: {problem.message}\n"
  text.add(excerpt(line, problem.span))
  for note in problem.notes { text.add("  {note_text(note)}\n") }
  text
}

fn note_text(note: Note) -> Text {
  match note {
    :chain(stops, code) => "chain: {stops}, by {code}"
    :assumption(text) => "assumes: {text}"
    :help(text) => "help: {text}"
  }
}

fn printable(text: Str) -> Text { printf.replace_control_chars(text.replace("\t", " ")) }

// Returns the line, with the span underlined.
fn excerpt(line: Str, span: Span) -> Text {
  start = max(span.start - excerpt_reach, 0)
  shown = line[start..].first_bytes(span.start - start + excerpt_reach)
  before = if start > 0 { "..." } else { "" }
  after = if start + shown.size < line.size { "..." } else { "" }
  indent = " ".repeat(before.size + span.start - start)
  marks = "^".repeat((span.end - span.start).clamp(1, excerpt_reach))
  "  | {before}{printable(shown)}{after}\n  | {indent}{marks}\n"
}
