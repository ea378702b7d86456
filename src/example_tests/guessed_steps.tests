// Examples of a step that a repair has to guess, and says so.
import server/scenarios
import ../main { problems, report_on }
import ../rig { repaired, repaired_line }

test "a step that nothing gives is guessed, and the guess is stated" {
  expect repaired("bumper then inverse(mast_to_road)")
    == "bumper then car_to_road[t] then inverse(mast_to_road) # step t is the one that's meant"
  expect repaired_line("let x: point in mast at u = bumper then inverse(mast_to_road)")
    == "let x: point in mast at u = bumper then car_to_road[u] then inverse(mast_to_road)"
}

test "a guess takes the step that I wrote on a fixed link" with scenarios {
  code = "let x = lidar_to_car[t-1] then car_to_road"
  expect report_on(code) == problems([
    "a.geo:1:32: error: `car_to_road` is a moving link, so it needs a time step",
    "  | let x = lidar_to_car[t-1] then car_to_road",
    "  |                                ^^^^^^^^^^^",
    "  chain: car -> road, by car_to_road[t-1]",
    "  assumes: step t-1 is the one that's meant",
    "  repaired: let x = lidar_to_car[t-1] then car_to_road[t-1]",
    "",
    "Found 1 problem.",
  ])
}

test "a step that's written on a fixed link is only a guess, and any other step comes first" {
  expect repaired("inverse(car_to_road) then inverse(lidar_to_car[u])")
    == "inverse(car_to_road[u]) then inverse(lidar_to_car[u]) # step u is the one that's meant"
  expect repaired("hit then lidar_to_car[u] then car_to_road")
    == "hit then lidar_to_car[u] then car_to_road[t]"

  start = "let x: point in mast at 3 = hold(bumper"
  expect repaired_line("{start}) then inverse(mast_to_road[u])")
    == "{start} then car_to_road[3]) then inverse(mast_to_road[u]) # step 3 is the one that's meant"
}

test "a step inside `hold`, `length` or `dot` counts there and nowhere else" {
  way = "(forward then car_to_road[u])"
  call = each("hold{way}", "length{way} * (sign - sign)", "dot(sign - sign, {way}) * (sign - sign)")
  expect repaired("(forward then car_to_road) + {call}")
    == "(forward then car_to_road[t]) + {call} # step t is the one that's meant"

  dotted = "let x: direction in car at t = forward * dot(forward then car_to_road"
  expect repaired_line("{dotted}, {way})") == "{dotted}[u], {way})"

  // Nor does a later step outside change the guess.
  expect repaired("hold(bumper) + {way}")
    == "hold(bumper then car_to_road[t]) + {way} # step t is the one that's meant"
}

test "a step from outside `hold`, `length` or `dot` is only a guess inside it" {
  guessed = "# step t-1 is the one that's meant"
  old_way = "(forward then car_to_road[t-1])"
  expect repaired("{old_way} * dot(forward, sign - sign)")
    == "{old_way} * dot(forward then car_to_road[t-1], sign - sign) {guessed}"
  expect repaired("{old_way} * length(sign - bumper)")
    == "{old_way} * length(sign - (bumper then car_to_road[t-1])) {guessed}"
  expect repaired("{old_way} + hold(bumper)")
    == "{old_way} + hold(bumper then car_to_road[t-1]) {guessed}"
  expect repaired_line("let x: point in road at t-1 = hold(bumper)")
    == "let x: point in road at t-1 = hold(bumper then car_to_road[t-1]) {guessed}"
}

test "what's inside `hold` gives no step to the code around it" with scenarios {
  code = """
    let a = origin then hold(est) then car_to_road
    let b: point in camera at t = hit then hold(est)
    """
  expect report_on(code) == problems([
    "a.geo:1:36: error: `car_to_road` is a moving link, so it needs a time step",
    "  | let a = origin then hold(est) then car_to_road",
    "  |                                    ^^^^^^^^^^^",
    "  chain: car -> road, by car_to_road[t]",
    "  assumes: step t is the one that's meant",
    "  repaired: let a = origin then hold(est) then car_to_road[t]",
    "",
    "a.geo:2:31: error: expected a point in camera at t, but this is a point in car at t",
    "  | let b: point in camera at t = hit then hold(est)",
    "  |                               ^^^^^^^^^^^^^^^^^^",
    "  chain: car -> camera, by inverse(camera_mount)",
    "  repaired: let b: point in camera at t = hit then hold(est) then inverse(camera_mount)",
    "",
    "Found 2 problems.",
  ])
}

test "each argument of `motion` is repaired by itself" {
  expect repaired("hit then motion(lidar_to_car then truck_gps, old_gps)")
    == "hit then motion(lidar_to_car then car_to_road[t] then inverse(truck_to_road[t]) then truck_gps, old_gps)"
  expect repaired("motion(old_gps, car_to_road)")
    == "motion(old_gps, car_to_road[t]) # step t is the one that's meant"
  expect repaired("motion(old_gps, {each("gps then inverse(survey)", "survey", "1")})")
    == "no repair"
  expect repaired("motion(old_aim, old_sway)") == "no repair"
}

test "an argument of `motion` takes the step on its own side" with scenarios {
  code = """
    let a = motion(old_fix, car_to_road) then old_gps
    let b = old_hit then motion(old_fix, car_to_road) then gps
    let c = motion(old_gps, car_to_road)
    """
  expect report_on(code) == problems([
    "a.geo:1:25: error: `car_to_road` is a moving link, so it needs a time step",
    "  | let a = motion(old_fix, car_to_road) then old_gps",
    "  |                         ^^^^^^^^^^^",
    "  chain: car -> road, by car_to_road[t-1]",
    "  assumes: step t-1 is the one that's meant",
    "  repaired: let a = motion(old_fix, car_to_road[t-1]) then old_gps",
    "",
    "a.geo:2:38: error: `car_to_road` is a moving link, so it needs a time step",
    "  | let b = old_hit then motion(old_fix, car_to_road) then gps",
    "  |                                      ^^^^^^^^^^^",
    "  chain: car -> road, by car_to_road[t]",
    "  assumes: step t is the one that's meant",
    "  repaired: let b = old_hit then motion(old_fix, car_to_road[t]) then gps",
    "",
    "a.geo:3:25: error: `car_to_road` is a moving link, so it needs a time step",
    "  | let c = motion(old_gps, car_to_road)",
    "  |                         ^^^^^^^^^^^",
    "  chain: car -> road, by car_to_road[t]",
    "  assumes: step t is the one that's meant",
    "  repaired: let c = motion(old_gps, car_to_road[t])",
    "",
    "Found 3 problems.",
  ])
}

test "a declared motion's steps are the guesses inside `motion`" {
  start = "let x: transform car at 3 -> car at 4 = "
  expect repaired_line("{start}motion(car_to_road, car_to_road)")
    == "{start}motion(car_to_road[3], car_to_road[4]) # step 3 is the one that's meant # step 4 is the one that's meant"
}

// Returns the step that's guessed for the pose at a line's `@`.
fn guess_in(line: Str) -> Text {
  repaired_line(line.replace("@", "car_to_road")).cut_text("# step ").1?.cut(' ').0 else "none"
}

test guess_in {
  "let x = motion(old_gps, @) then old_gps then inverse(gps)"                    => "t-1"
  "let x = motion(@, old_gps) then old_gps"                                      => "t"
  "let x = motion(old_gps, @) then motion(@, old_gps) then old_gps"              => "t"
  "let x = motion(old_gps, @) then hold(old_sway)"                               => "t"
  "let x = old_hit then calib then motion(old_gps, @)"                           => "t-1"
  "let x = seen then (old_aim then motion(@, gps))"                              => "t"
  "let x: point in road at t = bumper then motion(old_gps, @) then old_sway then gps" => "t"
  "let x: point in road at t = old_hit then calib then motion(old_gps, @) then old_gps" => "t-1"
  "let x: point in car at t = bumper then motion(gps, @) then wheel"             => "t-1"
  "let x: transform car -> car at t = motion(gps, @) then old_sway"              => "t"
  "let x: transform car -> road at t = motion(gps, @) then old_gps"              => "t-1"
  "let x: transform car at u -> car at t = motion(car_to_road[u], @) then wheel" => "t-1"
}

test "each argument of `motion` states its own guess, whether that's declared or beside it"
    with scenarios {
  code = """
    let a: transform car at 3 -> car at 4 = motion(car_to_road, car_to_road)
    let b: transform car -> road at t = motion(gps, car_to_road) then old_gps
    let c = old_hit then calib then motion(car_to_road, car_to_road) then gps
    """
  expect report_on(code) == problems([
    "a.geo:1:48: error: `car_to_road` is a moving link, so it needs a time step",
    "  | let a: transform car at 3 -> car at 4 = motion(car_to_road, car_to_road)",
    "  |                                                ^^^^^^^^^^^",
    "  chain: car -> road, by car_to_road[3]",
    "  assumes: step 3 is the one that's meant",
    "a.geo:1:61: error: `car_to_road` is a moving link, so it needs a time step",
    "  | let a: transform car at 3 -> car at 4 = motion(car_to_road, car_to_road)",
    "  |                                                             ^^^^^^^^^^^",
    "  chain: car -> road, by car_to_road[4]",
    "  assumes: step 4 is the one that's meant",
    "  repaired: let a: transform car at 3 -> car at 4 = motion(car_to_road[3], car_to_road[4])",
    "",
    "a.geo:2:49: error: `car_to_road` is a moving link, so it needs a time step",
    "  | let b: transform car -> road at t = motion(gps, car_to_road) then old_gps",
    "  |                                                 ^^^^^^^^^^^",
    "  chain: car -> road, by car_to_road[t-1]",
    "  assumes: step t-1 is the one that's meant",
    "  repaired: let b: transform car -> road at t = motion(gps, car_to_road[t-1]) then old_gps",
    "",
    "a.geo:3:40: error: `car_to_road` is a moving link, so it needs a time step",
    "  | let c = old_hit then calib then motion(car_to_road, car_to_road) then gps",
    "  |                                        ^^^^^^^^^^^",
    "  chain: car -> road, by car_to_road[t-1]",
    "  assumes: step t-1 is the one that's meant",
    "a.geo:3:53: error: `car_to_road` is a moving link, so it needs a time step",
    "  | let c = old_hit then calib then motion(car_to_road, car_to_road) then gps",
    "  |                                                     ^^^^^^^^^^^",
    "  chain: car -> road, by car_to_road[t]",
    "  assumes: step t is the one that's meant",
    "  repaired: let c = old_hit then calib then motion(car_to_road[t-1], car_to_road[t]) then gps",
    "",
    "Found 5 problems.",
  ])
}
