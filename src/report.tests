import ./random_tests/programs { Program, any_program }

test "every problem, note and repaired line is printed, in order" (seed: u32) {
  Program { world, trials, .. } = any_program(seed)
  var report = Report.new(lists_types: false), printed = ""
  report.add_file("rig", world.declarations().join("\n"), text => printed.add(text))
  report.add_file("a", trials.map(it => it.written.text).join("\n"), text => printed.add(text))

  var expected = List<Text>()
  for i, trial in trials {
    for problem in trial.verdict.problems {
      expected.push("a:{i + 1}:{problem.span.start + 1}: error: {problem.message}")
      expected += problem.notes.map(note => match note {
        :chain(stops, code) => "  chain: {stops}, by {code}"
        :assumption(text) => "  assumes: {text}"
        :help(text) => "  help: {text}"
      })
    }

    if trial.repaired is some(line) { expected.push("  repaired: {line.text}") }
    if not trial.verdict.problems.is_empty() { expected.push("") }
  }

  expect printed.lines().filter(line => not line.starts_with("  | ")).join("\n")
    == expected.join("\n")
  expect report.problem_count == trials.sum(it => it.verdict.problems.size)
}

fn report_with_endings(lines: [Text], ending: Str) -> Text {
  var report = Report.new(lists_types: true), printed = ""
  report.add_file("a", lines.join(ending), text => printed.add(text))
  printed + report.summary()
}

test "a file gets the same report, whichever line endings it has" (seed: u32) {
  Program { world, trials, .. } = any_program(seed)
  lines = world.declarations() + trials.map(trial => "{trial.written.text}  # why")
  for ending in ["\r\n", "\r"] {
    expect report_with_endings(lines, ending) == report_with_endings(lines, "\n")
  }
}
