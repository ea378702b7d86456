// Examples of a step that a repair finds elsewhere in its line.
import server/scenarios
import ../main { problems, report_on }
import ../rig { repaired, repaired_line }

test "a forgotten step is one problem, and the lines below it still pass" with scenarios {
  code = """
    let near = hitch then truck_to_road then inverse(car_to_road[t-1])
    let miss = near - (old_hit then lidar_to_car)
    """
  expect report_on(code) == problems([
    "a.geo:1:23: error: `truck_to_road` is a moving link, so it needs a time step",
    "  | let near = hitch then truck_to_road then inverse(car_to_road[t-1])",
    "  |                       ^^^^^^^^^^^^^",
    "  chain: truck -> road, by truck_to_road[t-1]",
    "  repaired: let near = hitch then truck_to_road[t-1] then inverse(car_to_road[t-1])",
    "",
    "Found 1 problem.",
  ])
}

test "a missing conversion is made at a step that's written after it" with scenarios {
  expect report_on("let gap = (sign - bumper) then inverse(car_to_road[t-1])") == problems([
    "a.geo:1:12: error: frames don't match: `-` has a point in road and a point in car",
    "  | let gap = (sign - bumper) then inverse(car_to_road[t-1])",
    "  |            ^^^^^^^^^^^^^",
    "  chain: car -> road, by car_to_road[t-1]",
    "  repaired: let gap = (sign - (bumper then car_to_road[t-1])) then inverse(car_to_road[t-1])",
    "",
    "Found 1 problem.",
  ])
}

// Returns what's printed below the first problem's message and excerpt.
fn advice_for(code: Str) -> List<Text> {
  report_on(code).stdout.lines()[3..].map(line => "{line.trim()}")
}

test "a later step may be a number or a name's, but not one that's held" with scenarios {
  expect advice_for("let relative = truck_to_road then inverse(car_to_road[17])") == [
    "chain: truck -> road, by truck_to_road[17]",
    "repaired: let relative = truck_to_road[17] then inverse(car_to_road[17])",
    "",
    "Found 1 problem.",
  ]

  old_place = "(old_hit then lidar_to_car then old_gps)"
  expect advice_for("let miss = (hitch then truck_to_road) - {old_place}") == [
    "chain: truck -> road, by truck_to_road[t-1]",
    "repaired: let miss = (hitch then truck_to_road[t-1]) - {old_place}",
    "",
    "Found 1 problem.",
  ]

  expect advice_for("let range = length((hitch then truck_to_road) - (bumper then old_gps))") == [
    "chain: truck -> road, by truck_to_road[t-1]",
    "repaired: let range = length((hitch then truck_to_road[t-1]) - (bumper then old_gps))",
    "",
    "Found 1 problem.",
  ]

  expect advice_for("let clear = (bumper then car_to_road) - hold{old_place}") == [
    "chain: car -> road, by car_to_road[t]",
    "assumes: step t is the one that's meant",
    "repaired: let clear = (bumper then car_to_road[t]) - hold{old_place}",
    "",
    "Found 1 problem.",
  ]
}

test "a repair takes the nearest step that its value is combined with" {
  expect repaired("bumper then car_to_road then inverse(truck_to_road) then truck_to_road[u]")
    == "bumper then car_to_road[u] then inverse(truck_to_road[u]) then truck_to_road[u]"
  expect repaired("cross(forward then car_to_road, -unit(sign - (old_hit then fix)))")
    .starts_with("cross(forward then car_to_road[t-1], ")

  // The pipeline keeps its own step, so what's left is a clash between two that were written.
  expect repaired("(hit then fix) - (bumper then car_to_road then inverse(truck_to_road[t-1]))")
    .contains("bumper then car_to_road[t-1] then inverse(truck_to_road[t-1])")

  // In one pipeline, an earlier step comes before a later one, and then the first that follows.
  expect repaired("car_to_road[1] then inverse(truck_to_road) then truck_to_road[2]")
    == "car_to_road[1] then inverse(truck_to_road[1]) then truck_to_road[1]"
  expect repaired("car_to_road then inverse(truck_to_road[1]) then truck_to_road[2]")
    == "car_to_road[1] then inverse(truck_to_road[1]) then truck_to_road[1]"
}

test "a declared step comes before one that's written later" {
  expect repaired_line(
    "let x: transform car -> truck at u = car_to_road then inverse(truck_to_road[4])"
  ) == "let x: transform car -> truck at u = car_to_road[u] then inverse(truck_to_road[u])"
}

test "a step still counts if the repair leaves its transform out" {
  stray = "bumper then inverse(car_to_road[u]) then inverse(lidar_to_car)"
  mended = "bumper then inverse(lidar_to_car) then lidar_to_car then car_to_road[u]"
  expect repaired("hold({stray})") == "hold({mended})"
  expect repaired_line("let x: point in road = {stray}") == "let x: point in road at u = {mended}"
}

test "links that replace mine are at the step that I wrote, even if another is declared" {
  expect repaired_line("let x: point in road at t = bumper then truck_to_road[u]")
    == "let x: point in road at t = hold(bumper then car_to_road[u]) # it stands still in road between u and t"
}

test "a missing step is that of the side of a later motion that the value meets" {
  shape = each(
    "sign then inverse(car_to_road@) then inverse(old_wheel then wheel)",
    "(bumper then car_to_road@) - (old_hit then icp then fix)",
    "dot(forward then car_to_road@, -(forward then motion(old_gps, gps) then gps))",
  )
  expect repaired(shape.replace("@", "")) == shape.replace("@", "[t]")
}

test "a declared step is carried back across a motion" {
  line = each(
    "let x: point in car at t = sign then inverse(car_to_road@) then wheel",
    "let x: point in car at t = (sign + forward) then inverse(car_to_road@) then wheel",
    "let x: transform road -> car at t = inverse(car_to_road@) then wheel",
    "let x: transform car at t -> road at t-1 = inverse(inverse(car_to_road@) then wheel)",
  )
  expect repaired_line(line.replace("@", ""))
    == line.replace("forward", "(forward then car_to_road@)").replace("@", "[t-1]")
}
