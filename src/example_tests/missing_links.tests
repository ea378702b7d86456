// Examples of the chains that go in where frames don't meet, and of the detours that don't.
import server/scenarios
import ../main { problems, report_on }
import ../rig { help_for, repaired, repaired_line }

test "missing links are put in before a transform" {
  expect repaired("hit then car_to_road[t]") == "hit then lidar_to_car then car_to_road[t]"
  expect repaired("seen then fix") == "seen then camera_mount then inverse(lidar_to_car) then fix"
  expect repaired("lidar_to_car then inverse(truck_to_road[4])")
    == "lidar_to_car then car_to_road[4] then inverse(truck_to_road[4])"
  expect repaired("seen + 2*ray then car_to_road[t]")
    == "(seen + 2 * ray) then camera_mount then car_to_road[t]"
}

test "a repair doesn't convert a value only to convert it back" {
  expect repaired("hit then camera_mount") == "hit then lidar_to_car"
  expect repaired("bumper then lidar_to_car then car_to_road[t]") == "bumper then car_to_road[t]"
  expect repaired_line("let x: point in road at t = hit then fix then fix")
    == "let x: point in road at t = hit then fix"
}

test "a link that I need is kept, though my value has been through its destination" with scenarios {
  code = """
    let a: point in car at t = curb then loc then inverse(car_to_road[t])
    let b = curb then loc then inverse(car_to_road[t])
    let c = calib then loc then inverse(car_to_road[t])
    """
  expect report_on(code) == problems([
    "a.geo:1:47: error: frames don't match: a point in map at t is followed by a transform road -> car at t",
    "  | let a: point in car at t = curb then loc then inverse(car_to_road[t])",
    "  |                                               ^^^^^^^^^^^^^^^^^^^^^^^",
    "  chain: map -> road, by map_to_road",
    "  repaired: let a: point in car at t = curb then loc then map_to_road then inverse(car_to_road[t])",
    "",
    "a.geo:2:28: error: frames don't match: a point in map at t is followed by a transform road -> car at t",
    "  | let b = curb then loc then inverse(car_to_road[t])",
    "  |                            ^^^^^^^^^^^^^^^^^^^^^^^",
    "  chain: map -> road, by map_to_road",
    "  repaired: let b = curb then loc then map_to_road then inverse(car_to_road[t])",
    "",
    "a.geo:3:29: error: frames don't match: a transform lidar -> map at t is followed by a transform road -> car at t",
    "  | let c = calib then loc then inverse(car_to_road[t])",
    "  |                             ^^^^^^^^^^^^^^^^^^^^^^^",
    "  chain: map -> road, by map_to_road",
    "  repaired: let c = calib then loc then map_to_road then inverse(car_to_road[t])",
    "",
    "Found 3 problems.",
  ])
}

test "such a link is only left out if it doesn't lead toward the expected frame" with scenarios {
  code = """
    let a = hit then fix then inverse(lidar_to_car)
    let b = hit then fix then lidar_to_car
    let c: point in map at t = curb then loc then inverse(car_to_road[t])
    """
  expect report_on(code) == problems([
    "a.geo:1:27: error: frames don't match: a point in road at t is followed by a transform car -> lidar",
    "  | let a = hit then fix then inverse(lidar_to_car)",
    "  |                           ^^^^^^^^^^^^^^^^^^^^^",
    "  chain: road -> car, by inverse(car_to_road[t])",
    "  repaired: let a = hit then fix then inverse(car_to_road[t]) then inverse(lidar_to_car)",
    "",
    "a.geo:2:27: error: frames don't match: a point in road at t is followed by a transform lidar -> car",
    "  | let b = hit then fix then lidar_to_car",
    "  |                           ^^^^^^^^^^^^",
    "  help: it has already been through car, so leave this transform out",
    "  repaired: let b = hit then fix",
    "",
    "a.geo:3:47: error: frames don't match: a point in map at t is followed by a transform road -> car at t",
    "  | let c: point in map at t = curb then loc then inverse(car_to_road[t])",
    "  |                                               ^^^^^^^^^^^^^^^^^^^^^^^",
    "  help: it has already been through car, so leave this transform out",
    "  repaired: let c: point in map at t = curb then loc",
    "",
    "Found 3 problems.",
  ])
}

test "links back to where a value has been are kept if they lead on toward the expected frame" {
  (there, back) = ("hit then fix then inverse(survey)", "inverse(car_to_road[t])")
  line = each(
    "let x: point in camera at t = {there} then @{back} then inverse(camera_mount)",
    "let x = {there} then @({back} then inverse(lidar_to_car))",
    "let x = {there} then @{back} then gps",
  )
  expect repaired_line(line.replace("@", "")) == line.replace("@", "mast_to_road then ")

  start = "let x: point in camera at t = {there}"
  expect repaired_line("{start} then {back}")
    == "{start} then mast_to_road then {back} then inverse(camera_mount)"
  expect repaired("{there} then {back} then survey") == "{there} then survey"

  // The other operand's frame isn't an expected one.
  expect help_for("let x = ({there}) - ({there} then {back})") == []
}

// Each of these declares a type that its value lacks.
test repaired_line {
  "let x: point in camera at t = hit"             => "let x: point in camera at t = hit then lidar_to_car then inverse(camera_mount)"
  "let x: point in road at 5 = bumper"            => "let x: point in road at 5 = bumper then car_to_road[5]"
  "let x: point in car = old_hit"                 => "let x: point in car at t-1 = old_hit then lidar_to_car"
  "let x: point in road = bumper"                 => "let x: point in road at t = bumper then car_to_road[t] # step t is the one that's meant"
  "let x: direction in car = bumper"              => "no repair"
  "let x: transform road -> lidar at t = fix"     => "let x: transform road -> lidar at t = inverse(fix)"
  "let x: transform car -> mast at t = fix"       => "let x: transform car -> mast at t = inverse(lidar_to_car) then fix then inverse(mast_to_road)"
  "let x: transform camera -> car = lidar_to_car" => "let x: transform camera -> car = camera_mount"
  "let x: transform lidar -> road at u = fix"     => "let x: transform lidar -> road at u = lidar_to_car then car_to_road[u]"
  "let x: transform car -> car = fix"             => "no repair"
}
