// Helpers for any test that checks lines of code.
import ./checker { Checker }
import ./problems { Note }

// Checks a line that a test relies on, and panics if it's refused.
pub fn declare(edit checker: Checker, line: Str) {
  if not checker.check_line(line).problems.is_empty() { panic("{line} was refused") }
}

// Returns whether a `help:` note has these words.
pub fn says(notes: [Note], words: Str) -> Bool {
  notes.any(note => note is :help(text) and text.contains(words))
}
