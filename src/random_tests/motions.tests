// Checks the rules for motions and their repairs, on random code.
import random
import ../problems { Problem }
import ../syntax { Expression }
import ./model { Label, World, combined, read_line, steps_meet }
import ./programs { Program, Trial, any_program, checker_for }
import ./writers { any_stages }

test "how I group a pipeline changes neither whether it passes nor its type" (seed: u32) {
  var rng = random.new(seed)
  world = World(edit rng, is_frozen: false, step_count: 2, has_motions: true)
  var checker = checker_for(world)
  for i in 0..30 {
    [a, b, c, d] = any_stages(world, edit rng, 3) else panic("there are four")
    var outcomes = List<Text?>()
    for j, code in [
      "{a} then {b} then {c} then {d}",
      "{a} then {b} then ({c} then {d})",
      "{a} then ({b} then {c}) then {d}",
      "{a} then ({b} then {c} then {d})",
      "{a} then ({b} then ({c} then {d}))",
    ] {
      verdict = checker.check_line("let x{i}_{j} = {code}")
      type_of = verdict.value.map(((_, it)) => it.describe(checker.scope.tree))
      outcomes.push_unique(if verdict.problems.is_empty() { type_of } else { none })
    }

    expect outcomes.size == 1
  }
}

// Lists an expression and all that are in it.
fn expressions_in(expression: Expression) -> List<Expression> {
  inner: List<Expression> = match expression.form {
    :number(_) | :name(_, _) => []
    :group(only) | :call(_, only) => [only]
    :coordinates(parts) => parts
    :product(_, first, second) | :motion(first, second) => [first, second]
    :series(first, terms) => [first] + terms.map(term => term.operand)
  }

  [expression] + inner.flat_map(expressions_in)
}

// Returns what each call of `motion` assumes, unless its steps are equal.
fn assumptions_in(world: World, expression: Expression) -> List<Text> {
  expressions_in(expression).filter_map(part => {
    :motion(first, _) = part.form else return none
    Label { start, step, .. } = try world.label(part)
    "stands still in f{try world.label(first)?.to} between {try start} and {try step}"
  })
}

test "a repair keeps my motions, adds no measurement, and states each `motion` that it adds" (
  seed: u32,
  has_motions: Bool,
) {
  Program { world, trials, .. } = any_program(seed, has_motions: has_motions)
  for Trial { written, verdict, repaired } in trials {
    line = repaired else continue
    var lost = world.names_in(written)
    for kept in world.names_in(line) {
      lost.remove(lost.find(kept) else panic("`{line.text}` brings in {kept.0}"))
    }

    expect lost.all(((_, label)) => label.start is none)
    if not world.has_motion(written) and not world.has_motion(line) { continue }

    // Each call is one that I wrote or that I'm told of. One of mine may have needed a repair.
    stated = verdict.problems.flat_map(problem => problem.notes).filter_map(note => {
      :assumption(text) = note else return none
      copy try text.strip_prefix("what goes through them ")
    })

    var others = assumptions_in(world, line.value)
    for known in assumptions_in(world, written.value) + stated {
      others.remove(others.find(known) else panic("nothing in `{line.text}` {known}"))
    }

    expect others.size <= expressions_in(written.value)
      .count(part => part.form is :motion(_, _) and world.label(part) is none)
  }
}

test "a step that I leave off a link is found again, on either side of a motion" (
  seed: u32,
  is_declared: Bool,
) {
  var rng = random.new(seed)
  world = World(edit rng, is_frozen: false, step_count: 2, has_motions: true)
  var checker = checker_for(world)
  for i in 0..100 {
    code = world.without_fixed_steps(any_stages(world, edit rng, 3).join(" then "))
    line = read_line("let x = {code}")
    label = world.label_of(line) else continue
    (before, some(rest)) = code.cut('[') else continue
    if not world.has_motion(line) { continue }

    start = if is_declared { "let x{i}: {label.text()} = " } else { "let x{i} = " }
    verdict = checker.check_line("{start}{before}{rest.cut(']').1 else ""}")
    expect verdict.repaired == "{start}{code}" and verdict.problems.size == 1
  }
}

type Remedy = chain | swap | invert_second | invert_first | replace_second | replace_first | nothing

// These are the repairs in README.md, for two operands that don't go together.
fn remedy_for(a: Label, b: Label) -> Remedy {
  if steps_meet(a, b) {
    if b.start is none and a.to == b.to { return :invert_second }
    if a.sort is :transform and a.start is none and a.from == b.from { return :invert_first }
    return :chain
  }

  if combined("then", b, a) is not none { return :swap }
  if steps_meet(a, b.inverse()) { return :invert_second }
  if a.sort is not :transform { return :nothing }
  if combined("then", a.inverse(), b) is not none { return :invert_first }
  if b.start is none {
    :replace_second
  } else if a.start is none {
    :replace_first
  } else {
    :nothing
  }
}

fn remedy_in(problem: Problem, is_first: Bool) -> Remedy {
  match problem.notes.first() {
    none => :nothing
    some(:help(text)) if text.ends_with("swap them") => :swap
    some(:help(text)) if text.ends_with("inverting") => if is_first {
      :invert_first
    } else {
      :invert_second
    }
    some(:help(_)) => if is_first { :replace_first } else { :replace_second }
    some(_) => :chain
  }
}

test "a mismatch beside a motion gets the first repair that applies" (seed: u32) {
  var rng = random.new(seed)
  world = World(edit rng, is_frozen: false, has_motions: true)
  var checker = checker_for(world)
  for i in 0..18 {
    for j in 0..18 {
      line = read_line("let x{i}_{j} = v{i} then v{j}")
      if not world.has_motion(line) or not world.has_right_sorts(line) { continue }
      if world.label_of(line) is not none { continue }

      [(_, a), (_, b)] = world.names_in(line) else panic("it has two")
      verdict = checker.check_line(line.text)
      expected = remedy_for(a, b)
      expect verdict.problems.map(it => remedy_in(it, it.span.start == line.value.span.start))
        == [expected]
      expect (verdict.repaired is none) == (expected is :nothing)
    }
  }
}
