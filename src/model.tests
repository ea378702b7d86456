// Compares the checker with the model in world.tests, on random trees and random code.
import ./problems { Note, Problem }
import ./programs { Program, Trial, any_program, checker_for }
import ./world { Stretch }

test "code passes just when the model allows it, and gets the model's type" (seed: u32) {
  Program { world, checker, trials } = any_program(seed)
  for Trial { written, verdict, repaired } in trials {
    expect verdict.problems.is_empty() == (world.label_of(written) is not none)
    expect verdict.value.map(((_, it)) => it.describe(checker.scope.tree))
      == world.label_of(repaired else written).map(label => label.text())
  }
}

test "a repaired line passes, and computes the right coordinates" (seed: u32, is_frozen: Bool) {
  Program { world, trials, .. } = any_program(seed, is_frozen)
  var again = checker_for(world)
  for Trial { written, verdict, repaired } in trials {
    if not world.has_right_sorts(written) {
      expect verdict.value is none and repaired is none
      continue
    }

    // There's no way to write a transform from a frame to itself, so that may have no repair.
    if verdict.value is none {
      expect written.declared is some(label) and label.sort is :transform and label.from == label.to
      continue
    }

    line = repaired else written
    second = again.check_line(line.text)
    expect second.problems.is_empty() and second.value == verdict.value

    label = world.label_of(line) else panic("the model refuses {line.text}")
    for step in world.steps {
      computed = world.placed(world.run(line), label, step)
      expect computed == world.truth(line, label.step else step)

      // Where nothing moves, a repair is still about the same point or direction as the original.
      if is_frozen { expect computed == world.truth(written, step) }
    }
  }
}

// Returns the position of the innermost stretch that a problem is in.
fn stretch_of(problem: Problem, stretches: [Stretch]) -> Int {
  if problem.message.starts_with("expected") { return 0 }  // It's about the declared type.
  stretches.find_last_where(
    it => it.span.start <= problem.span.start and problem.span.end <= it.span.end
  ) else panic("a problem is in its line")
}

test "code about one moment is repaired at it, or at a guess that's stated" (
  seed: u32,
  has_one_step: Bool,
) {
  Program { world, trials, .. } = any_program(seed, step_count: if has_one_step { 1 } else { 3 })
  for Trial { written, verdict, repaired } in trials {
    given = world.stretches(written)
    if given.any(stretch => stretch.steps.size > 1) { continue }  // It has a real clash.

    expect verdict.problems.all(it => not it.message.starts_with("time steps don't match"))

    line = repaired else continue
    used = world.stretches(line)
    expect used.size == given.size
    for at, stretch in given {
      assumed: List<Note> = verdict.problems
        .filter(problem => stretch_of(problem, given) == at)
        .flat_map(problem => problem.notes.filter(note => note is :assumption(_)))
      if stretch.steps.is_empty() {
        for step in used[at].steps {
          expect assumed.has(:assumption("step {step} is the one that's meant"))
        }
      } else {
        expect stretch.steps.has_all(used[at].steps) and assumed.is_empty()
      }
    }
  }
}
