// Examples of the frame and step that arithmetic is repaired in, and of what the other operand
// decides.
import server/scenarios
import ../main { problems, report_on }
import ../rig { repaired, repaired_line }

test "arithmetic is done in the expected frame, or else in the one nearer the root" {
  expect repaired("hit - bumper") == "(hit then lidar_to_car) - bumper"
  expect repaired("hit - seen") == "hit - (seen then camera_mount then inverse(lidar_to_car))"
  expect repaired("dot(forward, 2 * ray)") == "dot(forward, (2 * ray) then camera_mount)"
  expect repaired("sign - old_hit") == "sign - (old_hit then lidar_to_car then car_to_road[t-1])"
  expect repaired("hit - bumper then fix") == "(hit - (bumper then inverse(lidar_to_car))) then fix"
  expect repaired_line("let x: direction in lidar at t = hit - sign")
    == "let x: direction in lidar at t = hit - (sign then inverse(car_to_road[t]) then inverse(lidar_to_car))"
  expect repaired("hit + seen") == "no repair"
}

test "the expected frame is seen through parentheses and `hold`" {
  next = each("(fix)", "(lidar_to_car then car_to_road[t])", "inverse((inverse(fix)))")
  expect repaired("hit - bumper then {next}")
    == "(hit - (bumper then inverse(lidar_to_car))) then {next}"
  expect repaired_line("let x: point in road = hold(hit then fix then fix)")
    == "let x: point in road = hold(hit then fix)"
}

test "a declared type expects nothing of the operands of `dot`" {
  start = "let x: direction in road at t = (sign - sign) * dot("
  expect repaired_line("{start}sign - sign then fix, hit - hit)")
    == "{start}(sign - sign) then inverse(fix), hit - hit)"
  expect repaired_line("{start}old_hit - old_hit then fix, sign - sign)")
    == "{start}(old_hit - old_hit) then lidar_to_car then car_to_road[t-1], sign - sign)"
}

test "arithmetic whose steps differ too is repaired in the usual frame" with scenarios {
  code = """
    let a = (curb - old_post) then inverse(gps)
    let b = old_post - hit
    let c: direction in car at t = curb - old_post
    """
  expect report_on(code) == problems([
    "a.geo:1:10: error: frames don't match: `-` has a point in car at t and a point in road at t-1",
    "  | let a = (curb - old_post) then inverse(gps)",
    "  |          ^^^^^^^^^^^^^^^",
    "  chain: car -> road, by car_to_road[t]",
    "  assumes: it stands still in road between t-1 and t",
    "  repaired: let a = ((curb then car_to_road[t]) - hold(old_post)) then inverse(gps)",
    "",
    "a.geo:2:9: error: frames don't match: `-` has a point in road at t-1 and a point in lidar at t",
    "  | let b = old_post - hit",
    "  |         ^^^^^^^^^^^^^^",
    "  assumes: it stands still in road between t-1 and t",
    "  chain: lidar -> car -> road, by lidar_to_car then car_to_road[t]",
    "  repaired: let b = hold(old_post) - (hit then lidar_to_car then car_to_road[t])",
    "",
    "a.geo:3:32: error: frames don't match: `-` has a point in car at t and a point in road at t-1",
    "  | let c: direction in car at t = curb - old_post",
    "  |                                ^^^^^^^^^^^^^^^",
    "  assumes: it stands still in road between t-1 and t",
    "  chain: road -> car, by inverse(car_to_road[t])",
    "  repaired: let c: direction in car at t = curb - (hold(old_post) then inverse(car_to_road[t]))",
    "",
    "Found 3 problems.",
  ])
}

test "neither of two steps with different names is the later one, so the first is kept" {
  expect repaired("(forward then car_to_road[t]) + (forward then car_to_road[u+1])")
    .ends_with("between u+1 and t")
}

test "a pose that's applied twice is left out, if the other operand is already there"
    with scenarios {
  code = """
    let x = sign - (post then gps)
    let y = length((post then gps) - sign)
    """
  expect report_on(code) == problems([
    "a.geo:1:27: error: frames don't match: a point in road is followed by a transform car -> road at t",
    "  | let x = sign - (post then gps)",
    "  |                           ^^^",
    "  help: it's already in road, so leave this transform out",
    "  repaired: let x = sign - (post)",
    "",
    "a.geo:2:27: error: frames don't match: a point in road is followed by a transform car -> road at t",
    "  | let y = length((post then gps) - sign)",
    "  |                           ^^^",
    "  help: it's already in road, so leave this transform out",
    "  repaired: let y = length((post) - sign)",
    "",
    "Found 2 problems.",
  ])
}

test "the other operand decides between leaving a transform out and inverting it" {
  shape = each(
    "sign + @",
    "@ - wind",
    "dot(wind, @)",
    "dot(@, wind)",
    "cross(wind, @)",
    "cross(@, wind)",
    "sign + 2 * -unit(@)",
    "sign + hold(@)",
    "@ + @ + sign",
    "wind + @ + @ + sign",
    "sign + (@ + @)",
    "sign + cross(@, @)",
  )
  expect repaired(shape.replace("@", "(wind then gps)")) == shape.replace("@", "(wind)")
  expect repaired("forward + (wind then gps)") == "forward + (wind then inverse(gps))"
  expect repaired("sign - (hit then fix then old_gps)") == "sign - (hit then fix)"
}

test "the other operand doesn't count if it has a problem, or if a frame is expected" {
  line = each(
    "let x = (wind then gps) + (hit then gps)",
    "let x = (hit then gps) + (wind then gps)",
    "let x = dot(ray then gps, (wind then gps))",
    "let x: direction in car at t = wind + (wind then gps)",
    "let x = wind + (wind then gps) then inverse(calib)",
    "let x = wind + wind * length((wind then gps))",
  )
  expect repaired_line(line).contains("(wind then inverse(gps))")
}

test "the other operand's frame doesn't reach into `inverse`" {
  expect repaired("wind + (forward then inverse(truck_gps then gps))")
    .contains("inverse(truck_gps then inverse(gps))")
}

test "the other operand doesn't choose the frame of arithmetic" {
  expect repaired("(hit - bumper) + hit").contains("(hit then lidar_to_car) - bumper")
}
