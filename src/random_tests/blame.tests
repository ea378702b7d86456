// Checks, on random code with a known mistake, that a repair leaves what I wrote correctly alone.
import random
import ../checker { Checker }
import ../helpers { declare, says }
import ./model { Label, World, read_line }
import ./programs { checker_for }
import ./writers { any_drive, any_grouping, any_stages }

test "links that I leave out after a measurement are put back, and mine are kept" (seed: u32) {
  var rng = random.new(seed)
  world = World(edit rng, is_frozen: false)
  step = world.steps[0]
  var checker = checker_for(world)
  for i in 0..40 {
    (start, middle) = (world.any_frame(edit rng), world.any_frame(edit rng))
    end = world.any_frame(edit rng)
    links = world.links(middle, end, step)
    if links.size < 2 { continue }

    declare(edit checker, "input p{i}: point in f{start} at {step}")
    declare(edit checker, "input m{i}: transform f{start} -> f{middle} at {step}")
    declared = if rng.below(2) == 0 { "" } else { ": point in f{end} at {step}" }
    line = "let x{i}{declared} = p{i} then m{i} then "
    next = 1 + rng.below(links.size - 1)
    written = links[..rng.below(next)] + links[next..]
    verdict = checker.check_line(line + written.join(" then "))
    expect verdict.repaired == line + links.join(" then ")
    expect verdict.problems.flat_map(problem => problem.notes) is [:chain(_, _)]
  }
}

test "arithmetic is repaired in the expected frame, or nearer the root, whatever its steps" (
  seed: u32,
) {
  var rng = random.new(seed)
  world = World(edit rng, is_frozen: false)
  var checker = checker_for(world)
  for i in 0..40 {
    (left, right) = (world.any_frame(edit rng), world.any_frame(edit rng))
    if left == right { continue }

    declare(edit checker, "input a{i}: direction in f{left} at {world.any_step(edit rng)}")
    declare(edit checker, "input b{i}: direction in f{right} at {world.any_step(edit rng)}")
    code = ["a{i} + b{i}", "a{i} - b{i}", "cross(a{i}, b{i})"][rng.below(3)]
    nearer = if world.way(right, 0).size < world.way(left, 0).size { right } else { left }
    expect checker.check_line("let x{i} = {code}").value?.1.end_frame() == nearer

    // In any other frame, the next transform would have a problem too.
    expected = [left, right][rng.below(2)]
    declare(edit checker, "input next{i}: transform f{expected} -> f{expected}")
    expect checker.check_line("let y{i} = {code} then next{i}").problems.size == 1
  }
}

test "one stale transform in a drive costs me nothing else, however it's grouped" (seed: u32) {
  var rng = random.new(seed)
  world = World(edit rng, is_frozen: false, step_count: 2, has_motions: true)
  var checker = checker_for(world)
  for i in 0..200 {
    var stages = any_drive(world, edit rng, 2 + rng.below(4))
    at = 1 + rng.below(stages.size - 1)
    (given, fresh) = (world.label_of_code(stages[0]), world.label_of_code(stages[at]))
    meant = world.label_of_code(stages.join(" then "))
    if not given.is_vector() or meant.step is none or fresh.start is not none { continue }

    declared = if given.step is none or rng.below(2) == 0 { ": {meant.text()}" } else { "" }
    stale = Label { ..fresh, step: world.any_step(edit rng) }
    declare(edit checker, "input stale{i}: {stale.text()}")
    stages[at] = "stale{i}"
    route = any_grouping(edit rng, stages[1..], has_inverses: true)
    line = read_line("let x{i}{declared} = {stages[0]} then ({route})")
    verdict = checker.check_line(line.text)
    notes = verdict.problems.flat_map(problem => problem.notes)

    // A swap or a join comes before any other repair, and changes the steps that are needed.
    if verdict.problems.is_empty() or says(notes, "swap them") or says(notes, "join them") {
      continue
    }

    if says(notes, "needs inverting") { panic("{line.text} has nothing the wrong way round") }

    // A `hold` takes the stale step to be meant.
    if notes.any(note => note is :assumption(_)) { continue }
    repaired = read_line(verdict.repaired else panic("{line.text} has no repair"))
    expect world.names_in(repaired) == world.names_in(line)
  }
}

// Lists the measured transforms at a step that are left once a line is repaired.
fn kept_at(world: World, take checker: Checker, line: Str, step: Str) -> List<Text> {
  repaired = read_line(checker.check_line(line).repaired else line)
  world.names_in(repaired)
    .filter(((_, label)) => label.sort is :transform and label.step == step)
    .map(((name, _)) => name)
}

test "the same measurements at the declared step are kept, whichever operand comes first" (
  seed: u32,
  has_motions: Bool,
) {
  var rng = random.new(seed)
  world = World(edit rng, is_frozen: false, step_count: 2, has_motions: has_motions)
  [step, other] = world.steps else panic("there are two")
  var checker = checker_for(world)
  for i in 0..60 {
    stages = any_stages(world, edit rng, 2 + rng.below(3))
    end = world.label_of_code(stages[stages.size - 1]).to
    declare(edit checker, "input still{i}: direction in f{world.label_of_code(stages[0]).to}")
    declare(edit checker, "input other{i}: direction in f{end} at {other}")

    // Its first transform may be missing.
    route = any_grouping(edit rng, stages[1 + rng.below(2)..], has_inverses: true)
    mine = "(still{i} then {route})"
    shape =
      "let x: direction in f{end} at {step} = {["A + B", "A - B", "cross(A, B)"][rng.below(3)]}"
    expect kept_at(world, checker, shape.replace("A", "other{i}").replace("B", mine), step)
      == kept_at(world, checker, shape.replace("A", mine).replace("B", "other{i}"), step)
  }
}
