// Compares the checker with the model in world.tests, on random trees and random code.
import random
import ./checker { Checker }
import ./problems { Note, Problem }
import ./syntax { Expression }
import ./world { Label, Sort, Stretch, World }

fn checker_for(world: World) -> Checker {
  var checker = Checker.new()
  for line in world.declarations() {
    if not checker.check_line(line).problems.is_empty() { panic("{line} was refused") }
  }

  checker
}

fn value_in(line: Str) -> Expression {
  some(:let(_, _, value)) = syntax.parse(line) else panic("it's a let")
  value
}

fn fits(actual: Label, declared: Label) -> Bool {
  Label { ..actual, step: actual.step else declared.step } == declared
}

test "code passes just when the model allows it, and gets the model's type" (seed: u32) {
  var rng = random.new(seed)
  world = World(edit rng, is_frozen: false)
  var checker = checker_for(world)
  for i in 0..40 {
    sort = Sort.all[rng.below(4)]
    code = world.any_code(edit rng, sort, rng.below(3))
    modeled = world.label(value_in("let x = {code}"))
    verdict = checker.check_line("let x{i} = {code}")
    expect verdict.problems.is_empty() == (modeled is not none)
    label = modeled else continue
    expect verdict.value.map(((_, it)) => it.describe(checker.scope.tree)) == label.text()

    declared = world.any_label(edit rng, sort)
    line = "let y{i}: {declared.text()} = {code}"
    expect checker.check_line(line).problems.is_empty() == fits(label, declared)
  }
}

test "a repaired line passes, and computes the right coordinates" (seed: u32, is_frozen: Bool) {
  var rng = random.new(seed)
  world = World(edit rng, is_frozen)
  var checker = checker_for(world), again = checker_for(world)
  for i in 0..30 {
    sort = Sort.all[rng.below(4)]
    declared: Label? = if rng.below(2) == 0 { world.any_label(edit rng, sort) } else { none }
    annotation = if declared is some(label) { ": {label.text()}" } else { "" }
    written = "let x{i}{annotation} = {world.any_code(edit rng, sort, 3)}"
    verdict = checker.check_line(written)

    // There's no way to write a transform from a frame to itself, so that may have no repair.
    if verdict.value is none {
      expect declared is some(label) and label.sort is :transform and label.from == label.to
      continue
    }

    line = verdict.repaired else written
    second = again.check_line(line)
    expect second.problems.is_empty() and second.value == verdict.value

    value = value_in(line)
    label = world.label(value) else panic("the model refuses {line}")
    for step in world.steps {
      computed = world.placed(world.run(value), label, step)
      expect computed == world.truth(value, label.step else step)

      // Where nothing moves, a repair is still about the same point or direction as the original.
      if is_frozen { expect computed == world.truth(value_in(written), step) }
    }
  }
}

// Returns the position of the innermost stretch that a problem is in.
fn stretch_of(problem: Problem, stretches: [Stretch]) -> Int {
  if problem.message.starts_with("expected") { return 0 }  // It's about the declared type.
  stretches.find_last_where(
    it => it.span.start <= problem.span.start and problem.span.end <= it.span.end
  ) else panic("a problem is in its line")
}

test "code about one moment is repaired at it, or at a guess that's stated" (
  seed: u32,
  has_one_step: Bool,
) {
  var rng = random.new(seed)
  world = World(edit rng, is_frozen: false, step_count: if has_one_step { 1 } else { 3 })
  var checker = checker_for(world)
  for i in 0..60 {
    sort = Sort.all[rng.below(4)]
    declared: Label? = if rng.below(3) == 0 { world.any_label(edit rng, sort) } else { none }
    annotation = if declared is some(label) { ": {label.text()}" } else { "" }
    written = "let x{i}{annotation} = {world.any_code(edit rng, sort, 1 + rng.below(3))}"
    var given = world.stretches(value_in(written))
    if declared?.step is some(step) { given[0].steps.add(step) }
    if given.any(stretch => stretch.steps.size > 1) { continue }  // It has a real clash.

    verdict = checker.check_line(written)
    expect verdict.problems.all(it => not it.message.starts_with("time steps don't match"))

    line = verdict.repaired else continue
    used = world.stretches(value_in(line))
    expect used.size == given.size
    for at, stretch in given {
      assumed: List<Note> = verdict.problems
        .filter(problem => stretch_of(problem, given) == at)
        .flat_map(problem => problem.notes.filter(note => note is :assumption(_)))
      if stretch.steps.is_empty() {
        for step in used[at].steps {
          expect assumed.has(:assumption("step {step} is the one that's meant"))
        }
      } else {
        expect stretch.steps.has_all(used[at].steps) and assumed.is_empty()
      }
    }
  }
}
