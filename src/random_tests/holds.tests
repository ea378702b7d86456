// Checks, on random code, that a held transform is one part to the code around it.
import random
import ../checker { Checker }
import ../helpers { declare }
import ./model { Label, Line, World, read_line }
import ./programs { Program, any_program }
import ./writers { any_calibration, any_drive_line }

// Declares, for each transform that a line names and that has no step, an estimate of it at one.
// Returns the code that holds each estimate, by the name that it can stand in for.
fn declare_estimates(edit checker: Checker, world: World, lines: [Line]) -> Map<Text, Text> {
  var held = Map<Text, Text>()
  for (name, label) in lines.flat_map(line => world.names_in(line)) {
    if label.sort is not :transform or label.step is not none or held.has(name) { continue }
    estimate = Label { ..label, step: world.steps[held.size % world.steps.size] }
    declare(edit checker, "input est_{name}: {estimate.text()}")
    held[name] = "hold(est_{name})"
  }

  held
}

fn with_holds(code: Str, held: Map<Text, Text>) -> Text {
  spaced = "{code} ".replace("(", "( ").replace(")", " )").replace(",", " ,")
  words = spaced.split(' ').map(word => held.get(word) else copy word)
  words.join(" ").replace("( ", "(").replace(" )", ")").replace(" ,", ",").trim_end()
}

fn without_holds(take text: Text, held: Map<Text, Text>) -> Text {
  for name, code in held { text = text.replace(code, name) }
  text
}

// Returns all that's said of a line, with what each problem underlines in place of its position.
fn said_of(take checker: Checker, line: Str) -> Text {
  verdict = checker.check_line(line)
  var text = "{verdict.value.map(((_, it)) => it.describe(checker.scope.tree)) else "no type"}\n"
  for problem in verdict.problems {
    text.add("{line[problem.span.start..problem.span.end]}: {problem.message} {problem.notes}\n")
  }

  text + (verdict.repaired else "no repair")
}

test "a held estimate is checked and repaired just as a name with no step is" (
  seed: u32,
  has_motions: Bool,
) {
  Program { world, checker, trials } = any_program(seed, has_motions: has_motions)
  var rng = random.new(seed)
  lines = trials.map(trial => trial.written)
    + List.filled_by(40, _ => read_line(any_drive_line(world, edit rng, "x")))
  var estimated = copy checker
  held = declare_estimates(edit estimated, world, lines)
  for line in lines {
    plain = "let y{line.text.trim_prefix("let {line.name}")}"
    holding = with_holds(plain, held)
    if holding == plain { continue }
    expect without_holds(said_of(estimated, holding), held) == said_of(estimated, plain)
  }
}

test "a mistake in a calibration is mended inside its `hold`, and never by `motion`" (seed: u32) {
  Program { world, checker, .. } = any_program(seed)
  var rng = random.new(seed), later = copy checker
  for i in 0..40 {
    code = any_calibration(world, edit rng)
    verdict = later.check_line("let y{i} = hold({code})")
    line = read_line(verdict.repaired else "let y{i} = hold({code})")
    expect verdict.value is not none and world.label_of(line) is some(Label { step: none, .. })
    expect line.value.form is :call(:hold, _) and line.text.count("hold(") == 1
    expect not line.text.contains("motion(")
  }
}
