// Examples of the `hold` that a repair puts around a point or a direction.
import ../rig { repaired, repaired_line }

test "a value is brought to the ground before it's held" {
  expect repaired("hold(old_hit)") == "hold(old_hit then lidar_to_car then car_to_road[t-1])"
}

test "a value only reaches another step by standing still on the ground" {
  held = "hold(old_hit then lidar_to_car then car_to_road[t-1])"
  assumed = "# it stands still in road between t-1 and t"
  back = "{held} then inverse(car_to_road[t])"
  expect repaired("hit - old_hit") == "hit - ({back} then inverse(lidar_to_car)) {assumed}"
  expect repaired("old_hit - hit") == "({back} then inverse(lidar_to_car)) - hit {assumed}"
  expect repaired("old_hit then lidar_to_car then car_to_road[t-1] then inverse(car_to_road[t])")
    == "{back} {assumed}"
  expect repaired_line("let x: point in car at t = old_hit")
    == "let x: point in car at t = {back} {assumed}"
  expect repaired_line("let x: point in road at t = old_hit then fix")
    == "let x: point in road at t = {held} {assumed}"
}

test "a measured transform is kept if the value is held until its step" {
  held = "hold(old_hit then lidar_to_car then car_to_road[t-1])"
  assumed = "# it stands still in road between t-1 and t"
  old_place = "old_hit then lidar_to_car then car_to_road[t-1]"
  expect repaired("{old_place} then {each("inverse(fix)", "fix")}")
    == "{held} then inverse(fix) {assumed}"

  mount = "(inverse(fix) then lidar_to_car)"
  expect repaired_line("let x: point in car at t = old_hit then {mount}")
    == "let x: point in car at t = {held} then {mount} {assumed}"
}

test "a value that a repair holds is only used at the steps that it says" {
  // Held, this would be valid at every step, for any later line to use.
  expect repaired("sign then inverse(car_to_road[t-1]) then car_to_road[t]")
    == "sign then inverse(car_to_road[t-1]) then car_to_road[t-1]"

  held = "hold(old_hit then lidar_to_car then car_to_road[t-1])"
  assumed = "# it stands still in road between t-1 and t # it stands still in road between u and t"
  expect repaired_line(
    "let x: point in road at t = (old_hit then fix) + (forward then car_to_road[u])"
  ) == "let x: point in road at t = ({held}) + hold((forward then car_to_road[u])) {assumed}"
}
