// Checks, on random code, the repair of a transform that's the wrong way round.
import random { Rng }
import ../checker { Checker }
import ../helpers { declare }
import ../problems { Note }
import ./model { Label, World, steps_meet, turned }
import ./programs { checker_for }
import ./writers { any_drive, any_grouping }

const wrong_way = "this transform leads the opposite way, so it needs inverting"

// Returns one of the types that a value may be declared with.
fn any_declared(edit rng: Rng, world: World, actual: Label) -> Label {
  at_one_step = world.steps.map(step => Label { ..actual, start: none, step })
  fitting = ([actual] + at_one_step).filter(it => world.fits(actual, it))
  fitting[rng.below(fitting.size)]
}

test "if I write one transform the wrong way round, I get my pipeline back" (
  seed: u32,
  has_motions: Bool,
) {
  var rng = random.new(seed)
  world = World(edit rng, is_frozen: false, has_motions: has_motions)
  var checker = checker_for(world)
  for i in 0..40 {
    var stages = any_drive(world, edit rng, 1 + rng.below(5))
    if rng.below(2) == 0 { stages.remove(0) }  // It may start with a link or an inverse.
    declared = any_declared(edit rng, world, world.label_of_code(stages.join(" then ")))
    for j, stage in stages {
      label = world.label_of_code(stage)
      if label.from == label.to or label.start is not none { continue }

      var marked = copy stages
      marked[j] = "@"
      line = "let x{i}_{j}: {declared.text()} = {any_grouping(edit rng, marked)}"
      verdict = checker.check_line(line.replace("@", turned(stage)))
      expect verdict.repaired == line.replace("@", stage)

      [problem] = verdict.problems else panic("one slip is one problem")
      expect line.find('@') == problem.span.start
      expect problem.span.end == problem.span.start + turned(stage).size
      expect problem.notes == [:help(wrong_way)]
    }
  }
}

// Two inputs that are transforms, whose steps meet and whose frames don't.
data Pair { code: Text, first: Label, second: Label }

fn mismatched_pairs(world: World) -> List<Pair> {
  inputs = List
    .filled_by(18, i => ("v{i}", world.label_of_code("v{i}")))
    .filter(((_, label)) => label.sort is :transform)
  inputs
    .flat_map(((a, first)) => inputs.map(((b, second)) => Pair {
      code: "{a} then {b}",
      first,
      second,
    }))
    .filter(pair => steps_meet(pair.first, pair.second) and pair.first.to != pair.second.from)
}

// Which of a pair is underlined, and what I'm told to do about it.
data Blame { is_about_first: Bool, notes: List<Note> }

// Puts a pair in the place of a line's `@`, and returns what's said about it. The line may use
// `point` and `before`, which are in the frame `start`, and `after`, which is in `end`.
fn blame_for(take checker: Checker, pair: Pair, line: Str, start: Int, end: Int) -> Blame {
  declare(edit checker, "input point: point in f{start}")
  declare(edit checker, "input before: transform f{start} -> f{start}")
  declare(edit checker, "input after: transform f{end} -> f{end}")
  problem = checker.check_line(line.replace("@", pair.code)).problems[0]
  Blame { is_about_first: line.find('@') == problem.span.start, notes: problem.notes }
}

test "where the first transform is expected to start decides whether it's inverted" (seed: u32) {
  var rng = random.new(seed)
  world = World(edit rng, is_frozen: false, step_count: 2, has_motions: true)
  checker = checker_for(world)
  inverted = Blame { is_about_first: true, notes: [:help(wrong_way)] }
  for pair in mismatched_pairs(world) {
    Pair { first, second, .. } = pair
    start = [first.from, first.to, second.to][rng.below(3)]
    end = second.from
    declared = "let y: transform f{start} -> f{end} at {world.steps[0]} ="
    would_meet = first.start is none and first.from == second.from

    expecting: List<Text> = [
      "{declared} @",
      "{declared} (@) then after",
      "let y = point then ((@) then after)",
      "let y = inverse(before then (@))",
      "let y: transform f0 at 0 -> f{end} at 1 = before then (@)",
    ]

    blame = blame_for(checker, pair, expecting[rng.below(expecting.size)], start, end)
    expect blame.is_about_first == (would_meet and start == first.to)
    expect blame == inverted or not blame.is_about_first

    expecting_none: List<Text> = [
      "let y = @",
      "let y = point then inverse(@)",
      "let y = before then motion(@, after)",
      "{declared} inverse(@)",
      "{declared} motion(after, @)",
    ]

    // Otherwise the second is inverted, or they're swapped.
    needs_chain = second.start is not none or (second.to != first.to and second.to != first.from)
    alone = blame_for(checker, pair, expecting_none[rng.below(expecting_none.size)], start, end)
    expect alone.is_about_first == (would_meet and needs_chain)
    expect alone == inverted or not alone.is_about_first
  }
}

test "after a motion, a transform to the same frame is inverted, unless that's expected" (
  seed: u32,
) {
  var rng = random.new(seed)
  world = World(edit rng, is_frozen: false, step_count: 2, has_motions: true)
  checker = checker_for(world)
  for pair in mismatched_pairs(world) {
    Pair { first, second, .. } = pair
    if first.start is none or second.start is not none or first.to != second.to { continue }
    for end in [second.from, second.to] {
      help = if end == second.to {
        "it's already in f{end}, so leave this transform out"
      } else {
        wrong_way
      }

      expect blame_for(checker, pair, "let y = @ then after", first.from, end)
        == Blame { is_about_first: false, notes: [:help(help)] }
    }
  }
}
