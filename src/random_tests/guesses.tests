// Checks, on random code, the steps that are guessed for the arguments of `motion`.
import random { Rng }
import ../checker { Checker }
import ../rig { checker_for_rig }
import ./model { World }
import ./programs { checker_for }
import ./writers { any_grouping, any_line }

fn any_of(edit rng: Rng, choices: [Str]) -> Text { choices[rng.below(choices.size)] }

// Writes a direction in car for each D, a transform from car to car for each T, and a pose for each
// P. The only step that they have is t-1, which isn't the one that the rig would guess.
fn filled_in(edit rng: Rng, shape: Str, depth: Int) -> Text {
  var code = ""
  for letter in shape.chars {
    shapes: List<Str> = match letter {
      'P' => ["car_to_road", "car_to_road", "old_gps"]
      'T' if depth <= 0 => [
        "motion(P, P)",
        "motion(P, P)",
        "(P then inverse(P))",
        "(inverse(calib) then calib)",
      ]
      'T' => ["(T then T)", "(T then T then T)", "inverse(T)"]
      'D' if depth <= 0 => ["forward", "(forward then T)"]
      'D' => [
        "(D then T)",
        "(D then T then T)",
        "(D + D)",
        "(D - D + D)",
        "cross(D, D)",
        "-D",
        "(dot(D, D) * D)",
        "(D / length(D))",
        "(hold(D) then inverse(P))",
        "(D + wind then T)",
      ]
      else => {
        code.push_char(letter)
        continue
      }
    }

    inner = any_of(edit rng, shapes)
    code.add(filled_in(edit rng, inner, depth - 1 - rng.below(2)))
  }

  code
}

// Returns the line, if I'm told that its steps don't match.
fn if_clashing(edit checker: Checker, line: Str) -> Text? {
  problems = checker.check_line(line).problems
  if problems.any(it => it.message.starts_with("time steps don't match")) { line } else { none }
}

test "a line about one step has no clash, wherever it calls `motion`" (seed: u32) {
  var rng = random.new(seed), checker = checker_for_rig()
  for i in 0..100 {
    shape = any_of(edit rng, ["D", "T"])
    expect if_clashing(edit checker, "let x{i} = {filled_in(edit rng, shape, 1 + i % 4)}") == none
  }
}

test "nor has one on a random tree, whichever steps it leaves off" (seed: u32) {
  var rng = random.new(seed)
  world = World(edit rng, is_frozen: false, step_count: 1, has_motions: true)
  step = "[{world.steps[0]}]"
  var checker = checker_for(world)
  for i in 0..100 {
    var line = ""
    for piece in any_line(world, edit rng, "x{i}").split_text(step) {
      if not line.is_empty() and rng.below(2) == 0 { line.add(step) }
      line.add(piece)
    }

    expect if_clashing(edit checker, line) == none
  }
}

fn sway_at(step: Int) -> Text { "(car_to_road[{step}] then inverse(car_to_road[{step}]))" }

test "steps that I leave off inside `motion` are found on their own sides, as guesses" (seed: u32) {
  var rng = random.new(seed), checker = checker_for_rig()
  for i in 0..30 {
    // Each @ is a pose whose step is left off. Only the shape gives the first step and the last.
    last = 1 + rng.below(3)
    var stages = List<Text>()
    for step in 0..last {
      has_neighbor = step == 0 or rng.below(2) == 0
      if step > 0 and has_neighbor { stages.push(sway_at(step)) }
      if rng.below(3) == 0 { stages.push("hold(old_sway)") }
      first = if has_neighbor { "@{step}" } else { "car_to_road[{step}]" }
      stages.push("motion({first}, @{step + 1})")
    }

    shape = any_of(edit rng, [
      " = A then M then Z",
      " = forward then A then (M) then Z",
      " = ((forward then A then M) + forward) then Z",
      " = (forward then A then M) - (forward then Z)",
      " = dot(forward then Z, forward then A then M)",
      " = cross(forward then A then M, forward then A then M then Z)",
      ": direction in car at {last} = forward then A then M",
      ": transform car at 0 -> car at {last} = M",
    ])
    route = any_grouping(edit rng, stages, has_inverses: true)
    var meant =
      "let x{i}{shape}".replace("A", sway_at(0)).replace("Z", sway_at(last)).replace("M", route)
    guess_count = meant.count("@")
    var written = copy meant
    for step in 0..=last {
      written = written.replace("@{step}", "car_to_road")
      meant = meant.replace("@{step}", "car_to_road[{step}]")
    }

    verdict = checker.check_line(written)
    expect verdict.repaired == meant and verdict.problems.size == guess_count
    expect verdict.problems.all(problem => problem.notes is [:chain(_, _), :assumption(_)])
  }
}
