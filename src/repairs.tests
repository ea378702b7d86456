import ./rig { checker_for_rig, help_for, repaired, repaired_line }

test "one line mends every mismatch, or none is offered" {
  expect repaired("(hit then car_to_road[t]) - (seen then car_to_road[t])")
    == "(hit then lidar_to_car then car_to_road[t]) - (seen then camera_mount then car_to_road[t])"
  expect repaired("(hit then car_to_road[t]) + sign") == "no repair"
}

test "a repaired line is only offered if it's shallow enough to be read back" {
  (opening, closing) = each(("(", ")"), ("-", ""), ("unit(", ")"))
  outcomes = [197, 198, 199].map(depth => {
    nested = "{opening.repeat(depth)}forward{closing.repeat(depth)}"
    repaired("{nested} + (sign - sign)")
  })

  expect outcomes[0].ends_with(
    " then car_to_road[t]) + (sign - sign) # step t is the one that's meant"
  )
  expect outcomes[1].ends_with(
    " then car_to_road[t]) + (sign - sign) # step t is the one that's meant"
  )
  expect outcomes[2] == "no repair"
}

test "a flat line may need too many holds, and then I'm told to split it" {
  var checker = checker_for_rig()
  terms = List.filled_by(250, step => "(forward then car_to_road[{step}])")
  verdict = checker.check_line("let x = {terms.join(" + ")}")
  expect verdict.repaired is none
  expect verdict.problems.last()?.notes.last()
    == :help("once repaired, this line would be nested too deeply, so split it up")
}

test "if only frames differ beside a motion, a chain goes in" {
  expect repaired("sign then wheel") == "sign then inverse(car_to_road[t-1]) then wheel"
  expect repaired("wheel then inverse(survey)") == "wheel then car_to_road[t] then inverse(survey)"
  expect repaired("old_wheel then (calib then wheel)")
    == "old_wheel then inverse(lidar_to_car) then (calib then wheel)"

  start = "let x: point in car at t = bumper then "
  expect repaired_line("{start}(calib then wheel)")
    == "{start}inverse(lidar_to_car) then (calib then wheel)"
}

test "a motion gets chains to a declared pose, if it would fit with that one's frames" {
  start = "let x: transform lidar -> road at t = "
  expect repaired_line("{start}inverse(wheel)")
    == "{start}lidar_to_car then inverse(wheel) then car_to_road[t-1]"
  expect repaired_line("{start}wheel") == "no repair"

  declared = each("car at t -> car at t-1", "lidar at t-1 -> car at u", "lidar -> car")
  expect repaired_line("let x: transform {declared} = wheel") == "no repair"
}

test "a group whose motions cancel is never left out or replaced" {
  slip = "(calib then wheel then inverse(wheel))"
  start = "let x: point in car at t-1 = bumper then "
  expect repaired_line("{start}{slip}") == "{start}inverse(lidar_to_car) then {slip}"
  expect repaired("bumper then {slip}") == "bumper then inverse({slip})"
  expect repaired("old_wheel then {slip}") == "old_wheel then inverse({slip})"
  expect repaired("old_wheel then {slip} then old_gps")
    == "old_wheel then inverse(lidar_to_car) then {slip} then old_gps"

  line = each(
    "let x = hit then {slip}",
    "let x = inverse(fix) then {slip}",
    "let x: transform lidar -> road at t = {slip} then gps",
    "let x: transform lidar -> car at t = {slip}",
    "let x: transform lidar -> car = {slip}",
  )
  expect repaired_line(line) == "no repair"
}

test "a motion that's the wrong way round gains or loses an `inverse`" {
  expect repaired("old_hit then inverse(icp)") == "old_hit then icp"
  expect repaired("inverse(wheel) then gps") == "wheel then gps"
  expect repaired("old_wheel then wheel then car_to_road[t-2]")
    == "inverse(old_wheel then wheel) then car_to_road[t-2]"
}

test "a value at the declared step isn't sent back by a motion, but for inside a call" {
  start = "let x: direction in lidar at t = "
  expect repaired_line("{start}hit - (hit then icp)") == "no repair"
  expect repaired_line("{start}(hit - hit) * length(old_hit - (hit then icp))")
    == "{start}(hit - hit) * length(old_hit - (hit then inverse(icp)))"
}

test "what's beside a group whose motions cancel is repaired as beside any transform" {
  slip = "wheel then inverse(wheel)"
  expect repaired("{slip} then gps") == "{slip} then car_to_road[t-1]"
}

const stands_still = "# what goes through them stands still in road between t-1 and t"

test "poses are joined if what goes through them has the first one's step, or none" {
  start =
    each("old_hit then calib then", "bumper then", "hit then calib then inverse", "old_wheel then")
  expect repaired("{start} (old_gps then inverse(gps))")
    .ends_with("(motion(old_gps, gps)) {stands_still}")
  expect repaired("(hit then calib) - (bumper then (old_gps then inverse(gps)))")
    == "(hit then calib) - (bumper then (motion(old_gps, gps))) {stands_still}"
  expect repaired("old_gps then (inverse(gps) then inverse(calib))")
    == "motion(old_gps, inverse((inverse(gps) then inverse(calib)))) {stands_still}"
}

test "a declared motion's steps count backward inside `inverse`" {
  start = "let x: transform truck at t -> car at t-1 = "
  expect repaired_line("{start}inverse(old_gps then inverse(truck_gps))")
    == "{start}inverse(motion(old_gps, truck_gps)) {stands_still}"
}

test "other poses that clash aren't joined" {
  line = each(
    "let x = old_gps then inverse(truck_gps)",
    "let x = old_gps then gps",
    "let x = old_gap then (truck_gps then inverse(gps))",
    "let x = inverse(old_gps) then old_gps then (inverse(gps) then gps)",
    "let x = old_gps then inverse(survey) then inverse(gps)",
    "let x = hit then calib then (old_gps then inverse(gps))",
    "let x = bumper then (wheel then (old_gps then inverse(gps)))",
    "let x = old_hit then calib then inverse(old_gps then inverse(gps))",
    "let x: transform car -> car at t = old_gps then inverse(gps)",
    "let x: transform lidar -> car = calib then old_gps then inverse(gps)",
    "let x: transform car at t-1 -> truck at u = old_gps then inverse(truck_gps)",
  )
  help = help_for(line)
  expect not help.is_empty() and not help.any(text => text.contains("motion"))
}

test "a motion that my point can go through isn't inverted, inside `inverse` or by another" {
  line = "old_hit then calib then inverse(inverse(@) then inverse(wheel))"
  expect repaired(line.replace("@", "old_gps")) == line.replace("@", "car_to_road[t]")
  expect help_for("let x = old_hit then calib then (wheel then inverse(old_wheel))") == []

  // These points have no step, or have left the first one behind.
  expect repaired("bumper then (wheel then old_gps)") == "bumper then (inverse(wheel) then old_gps)"
  expect repaired("old_hit then (icp then icp)") == "old_hit then (icp then inverse(icp))"
}

test "a point with no step goes through a motion that takes it to the declared one" {
  line =
    "let x: point in road at t = bumper then (wheel then inverse(@) then camera_mount then gps)"
  expect repaired_line(line.replace("@", "old_aim")) == line.replace("@", "camera_mount")

  start = "let x: point in road at t-1 = bumper then "
  expect repaired_line("{start}(wheel then old_gps)") == "{start}(inverse(wheel) then old_gps)"
}
