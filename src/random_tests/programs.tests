// Random programs about a random world, with what the checker said of each line.
import random
import ../checker { Checker, Verdict }
import ../helpers { declare }
import ./model { Line, World, read_line }
import ./writers { any_line, any_route_line }

const line_count = 120
const route_count = 20

pub data Trial { written: Line, verdict: Verdict, repaired: Line? }

// `world` knows every line's value, and `checker` has seen every line.
pub data Program { world: World, checker: Checker, trials: List<Trial> }

// Returns the lines whose frames were made to meet.
pub fn Program.routes(self) -> [Trial] { @trials[line_count..] }

pub fn checker_for(world: World) -> Checker {
  var checker = Checker.new()
  for line in world.declarations() { declare(edit checker, line) }
  checker
}

// A line may use any earlier one that passed or was repaired, but a motion only if `has_motions`.
pub fn any_program(
  seed: u32,
  is_frozen: Bool = false,
  step_count: Size = 3,
  has_motions: Bool = false,
) -> Program {
  var rng = random.new(seed)
  var world = World(edit rng, is_frozen, step_count, has_motions)
  var checker = checker_for(world), trials = List<Trial>()
  for i in 0..line_count + route_count {
    name = "x{i}"
    written = read_line(
      if i < line_count {
        any_line(world, edit rng, name)
      } else {
        any_route_line(world, edit rng, name)
      }
    )
    verdict = checker.check_line(written.text)
    repaired = verdict.repaired.map(text => read_line(text))
    if verdict.value is some((_, type_of)) and (has_motions or type_of is not :motion(_)) {
      world.learn(repaired else written)
    }

    trials.push(Trial { written, verdict, repaired })
  }

  Program { world, checker, trials }
}
