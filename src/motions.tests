// Checks the rules for motions and their repairs, on random code.
import random
import ./programs { checker_for }
import ./world { World }

test "how I group a pipeline changes neither whether it passes nor its type" (seed: u32) {
  var rng = random.new(seed)
  world = World(edit rng, is_frozen: false, step_count: 2, has_motions: true)
  var checker = checker_for(world)
  for i in 0..30 {
    [a, b, c, d] = world.any_stages(edit rng, 3) else panic("there are four")
    var outcomes = List<Text?>()
    for j, code in [
      "{a} then {b} then {c} then {d}",
      "{a} then {b} then ({c} then {d})",
      "{a} then ({b} then {c}) then {d}",
      "{a} then ({b} then {c} then {d})",
      "{a} then ({b} then ({c} then {d}))",
    ] {
      verdict = checker.check_line("let x{i}_{j} = {code}")
      type_of = verdict.value.map(((_, it)) => it.describe(checker.scope.tree))
      outcomes.push_unique(if verdict.problems.is_empty() { type_of } else { none })
    }

    expect outcomes.size == 1
  }
}
