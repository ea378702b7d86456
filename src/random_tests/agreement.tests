// Compares the checker with the model in model.tests, on random trees and random code.
import ../problems { Note, Problem }
import ./model { Label, Line, Stretch, World, read_line }
import ./programs { Program, Trial, any_program, checker_for }

test "code passes just when the model allows it, and gets the model's type" (
  seed: u32,
  has_motions: Bool,
) {
  Program { world, checker, trials } = any_program(seed, has_motions: has_motions)
  for Trial { written, verdict, repaired } in trials {
    expect verdict.problems.is_empty() == (world.label_of(written) is not none)
    expect verdict.value.map(((_, it)) => it.describe(checker.scope.tree))
      == world.label_of(repaired else written).map(label => label.text())
  }
}

fn is_about_motion(note: Note) -> Bool {
  note is :assumption(text) and text.starts_with("what goes through them ")
}

// Returns the transform that a problem refuses to hold.
fn unheld_in(problem: Problem) -> Label? {
  rest = try problem.message.strip_suffix(" can't be held still, since it crosses a moving link")
  read_line("let x: {rest.trim_prefix("a ")} = 0").declared
}

test "a repaired line passes, and computes the right coordinates" (
  seed: u32,
  is_frozen: Bool,
  has_motions: Bool,
) {
  Program { world, trials, .. } = any_program(seed, is_frozen, has_motions: has_motions)
  var again = checker_for(world)
  for Trial { written, verdict, repaired } in trials {
    if not world.has_right_sorts(written) {
      expect verdict.value is none and repaired is none
      continue
    }

    // Which mismatches with a motion have a repair is left to the tests of motions.
    has_joined = verdict.problems.any(it => it.notes.any(is_about_motion))
    if verdict.value is none and (world.has_motion(written) or has_joined) { continue }

    // A transform across a moving link can't be held. Only the line's last problem can say so.
    if verdict.problems.last() is some(last) and unheld_in(last) is some(pose) {
      expect verdict.value is none and not world.is_rigid(pose.from, pose.to)
      continue
    }

    // There's no way to write a transform from a frame to itself, so that may have no repair.
    if verdict.value is none {
      expect written.declared is some(label) and label.sort is :transform and label.from == label.to
      continue
    }

    line = repaired else written
    second = again.check_line(line.text)
    expect second.problems.is_empty() and second.value == verdict.value

    label = world.label_of(line) else panic("the model refuses {line.text}")
    for step in world.steps {
      computed = world.placed(world.run(line), label, step)
      expect computed == world.truth(line, label.step else step)

      // Where nothing moves, a repair is still about the same point or direction as the original.
      if is_frozen { expect computed == world.truth(written, step) }
    }
  }
}

test "a suggested chain goes the shortest way, through the frames that it lists" (
  seed: u32,
  has_motions: Bool,
) {
  Program { world, trials, .. } = any_program(seed, has_motions: has_motions)
  for note in trials.flat_map(trial => trial.verdict.problems).flat_map(problem => problem.notes) {
    :chain(stops, code) = note else continue
    label = world.label_of_code(code)
    way = world.way(label.from, label.to)
    expect stops == way.map(frame => "f{frame}").join(" -> ")
    expect code.count(" then ") + 2 == way.size
  }
}

// Returns the position of the innermost stretch that a problem is in.
fn stretch_of(problem: Problem, stretches: [Stretch]) -> Int {
  if problem.message.starts_with("expected") { return 0 }  // It's about the declared type.

  // A held transform that's underlined is a part of the pipeline around it.
  stretches.find_last_where(
    it => it.span.start <= problem.span.start
      and problem.span.end <= it.span.end
      and not (it.sort == :transform and it.span == problem.span)
  ) else panic("a problem is in its line")
}

test "code about one moment is repaired at it, or at a guess that's stated" (
  seed: u32,
  has_one_step: Bool,
) {
  Program { world, trials, .. } = any_program(seed, step_count: if has_one_step { 1 } else { 3 })
  for Trial { written, verdict, repaired } in trials {
    given = world.stretches(written)
    if given.any(stretch => stretch.steps.size > 1) { continue }  // It has a real clash.

    expect verdict.problems.all(it => not it.message.starts_with("time steps don't match"))

    line = repaired else continue
    var allowed = copy given
    for problem in verdict.problems {
      at = stretch_of(problem, given)
      for note in problem.notes {
        :assumption(text) = note else continue
        expect given[at].steps.is_empty()
        allowed[at].steps.add(text.trim_prefix("step ").trim_suffix(" is the one that's meant"))
      }
    }

    // A held transform may be swapped or given up. Every other stretch keeps its place.
    used = world.stretches(line)
    for held in used.filter(it => it.sort == :transform) {
      expect allowed.any(it => it.sort == :transform and it.steps.has_all(held.steps))
    }

    allowed.retain(it => it.sort != :transform)
    others = used.filter(it => it.sort != :transform)
    expect others.size == allowed.size
    for at, stretch in others { expect allowed[at].steps.has_all(stretch.steps) }
  }
}

test "even where steps clash, a repair only uses a step that's given, or a guess that's stated" (
  seed: u32,
) {
  Program { world, trials, .. } = any_program(seed)
  for Trial { written, verdict, .. } in trials {
    if not world.has_right_sorts(written) { continue }
    given = world.stretches(written)
    var known = given.map(stretch => copy stretch.steps)
    for problem in verdict.problems {
      at = stretch_of(problem, given)
      if problem.message.starts_with("time steps don't match") { expect given[at].steps.size > 1 }

      for note in problem.notes {
        if note is :assumption(text) and text.strip_prefix("step ") is some(guess) {
          expect given[at].steps.is_empty()
          known[at].add(guess.trim_suffix(" is the one that's meant"))
        }
      }

      for note in problem.notes {
        if note is :chain(_, code) and world.label_of_code(code).step is some(step) {
          expect known[at].has(step)
        }
      }
    }
  }
}

// `since` is the step of what's held, and `until` is the step that it's then used at. There's
// more than one of those only if there's a motion around it.
data Hold { frame: Int, since: Text?, until: List<Text> }

fn holds_in(world: World, line: Line) -> List<Hold> {
  stretches = world.stretches(line)
  stretches.filter(stretch => stretch.sort != :transform).filter_map(stretch => Hold {
    frame: try stretch.held?.to,
    since: stretch.held?.step,
    until: stretches[stretch.outer].steps.keys(),
  })
}

// One that's used at no step has no description, since a later line could use it at any.
fn Hold.is_described_by(self, assumption: Str) -> Bool {
  since = @since else return false
  @until.any(until => assumption == "it stands still in f{@frame} between {since} and {until}")
}

test "each `hold` that a repair puts in is stated, with its frame and both steps" (seed: u32) {
  Program { world, trials, .. } = any_program(seed)
  for Trial { written, verdict, repaired } in trials {
    line = repaired else continue
    var unstated = holds_in(world, line)
    for note in verdict.problems.flat_map(problem => problem.notes) {
      :assumption(text) = note else continue
      if text.starts_with("step ") or is_about_motion(note) { continue }
      at = unstated.find_where(hold => hold.is_described_by(text))
        else panic("nothing in `{line.text}` assumes that {text}")
      unstated.remove(at)
    }

    expect unstated.size
      == world.stretches(written).count(it => it.sort is some(:point | :direction))
  }
}

test "if only fixed links have steps, the first one in the line is the guess" (seed: u32) {
  Program { world, trials, .. } = any_program(seed)
  for Trial { written, verdict, .. } in trials {
    if world.stretches(written).any(stretch => not stretch.steps.is_empty()) { continue }
    rest = written.text.cut('[').1 else continue
    for note in verdict.problems.flat_map(problem => problem.notes) {
      if note is :assumption(text) {
        expect text == "step {rest.cut(']').0} is the one that's meant"
      }
    }
  }
}
