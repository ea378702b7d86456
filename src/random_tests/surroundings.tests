// Checks, on random code, how a repair depends on the code around it. Each test puts one expression
// in two statements that ask the same of it, and expects to be told the same about it.
import ../checker { Checker }
import ../helpers { says }
import ../problems { Note }
import ./model { Label, Line, read_line }
import ./programs { Program, any_program }

fn Line.code(self) -> Str { @text[@value.span.start..] }

data Advice { message: Text, notes: List<Note> }

// Checks `{before}({code}){after}`, and returns what's said about the code.
fn advice_on(take checker: Checker, before: Str, code: Str, after: Str) -> List<Advice> {
  start = before.size + 1
  checker.check_line("{before}({code}){after}").problems
    .filter(problem => start <= problem.span.start and problem.span.end <= start + code.size)
    .map(problem => Advice { message: problem.message, notes: problem.notes })
}

test "it makes no difference whether the next transform is named or written out" (seed: u32) {
  Program { world, checker, trials } = any_program(seed)
  lines = trials.map(trial => trial.repaired else trial.written)
  transforms =
    lines.filter(line => line.declared is none and world.label_of(line)?.sort == :transform)
  if transforms.is_empty() { return }
  for i, trial in trials {
    code = trial.written.code()
    next = transforms[i % transforms.size]

    // A step that's written on a fixed link guides a guess, and a name doesn't keep it.
    written_out = world.without_fixed_steps(next.code())
    expect advice_on(checker, "let y = ", code, " then ({written_out})")
      == advice_on(checker, "let y = ", code, " then {next.name}")
  }
}

test "a frame on the ground is expected inside `hold` as well" (seed: u32) {
  Program { world, checker, trials } = any_program(seed)
  ground =
    trials.filter_map(trial => trial.written.declared?.to).filter(it => world.is_rigid(it, 0))
  if ground.is_empty() { return }
  for i, trial in trials {
    code = trial.written.code()
    start = "let y: point in f{ground[i % ground.size]} = "
    held = advice_on(checker, "{start}hold(", code, ")")
    plain = advice_on(checker, start, code, "")
    if world.sort_of(trial.written.value) == :transform and first_join(plain) is some(at) {
      // The two part ways here, since a held transform's parts aren't joined.
      expect held[..at] == plain[..at] and held[at].message == plain[at].message
      expect first_join(held) is none
    } else {
      expect held == plain
    }
  }
}

fn first_join(advice: [Advice]) -> Int? { advice.find_where(it => says(it.notes, "join them")) }

fn Advice.has_guess(self) -> Bool {
  @notes.any(note => note is :assumption(text) and text.starts_with("step "))
}

test "a number is repaired in the same way wherever it's used, unless a step is guessed" (
  seed: u32,
) {
  Program { world, checker, trials } = any_program(seed)
  directions =
    trials.filter_map(trial => trial.written.declared).filter(it => it.sort is :direction)
  if directions.is_empty() { return }
  for i, trial in trials {
    if world.sort_of(trial.written.value) != :number { continue }
    code = trial.written.code()
    alone = advice_on(checker, "let y = ", code, "")
    if alone.any(advice => advice.has_guess()) { continue }

    // v1 is a direction.
    declared = directions[i % directions.size].text()
    expect advice_on(checker, "let y: {declared} = (", code, ", 0, 0)") == alone
    expect advice_on(checker, "let y: {declared} = v1 * ", code, "") == alone
    expect advice_on(checker, "let y = ", code, " * v1 then l1") == alone
  }
}

test "a sound operand decides about a transform just as a declared frame does" (
  seed: u32,
  is_inverted: Bool,
) {
  Program { world, checker, trials } = any_program(seed)
  lines = trials.map(trial => trial.repaired else trial.written).filter(it => it.declared is none)
  directions = lines.filter(line => world.label_of(line)?.sort == :direction)
  for i, line in lines {
    some(Label { sort: :transform, to, .. }) = world.label_of(line) else continue
    there = directions.last_where(it => world.label_of(it)?.to == to) else continue
    twice = "inverse({line.name} then {line.name})"
    code = "{there.name} then {if is_inverted { twice } else { line.name }}"
    for other in [there, directions[i % directions.size]] {
      frame = world.label_of(other)?.to else panic("it's a direction")
      declared = advice_on(checker, "let y: direction in f{frame} = ", code, "")
      for shape in ["A + B", "B - A", "dot(A, B)", "cross(B, A)", "2 * -B + A"] {
        (before, after) = shape.replace("A", "({other.code()})").cut('B')
        expect advice_on(checker, "let y = {before}", code, after else "") == declared
      }
    }
  }
}
