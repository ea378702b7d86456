// A small vehicle and some measurements, for tests to add lines to.
import ./checker { Checker }

const declarations = """
  frame road
  frame car in road moving
  frame lidar in car fixed
  frame camera in car fixed as camera_mount
  frame truck in road moving
  frame mast in road fixed
  step u
  step t
  input hit: point in lidar at t
  input old_hit: point in lidar at t-1
  input seen: point in camera at t
  input ray: direction in camera at t
  input bumper: point in car
  input forward: direction in car
  input sign: point in road
  input wind: direction in road
  input fix: transform lidar -> road at t
  input calib: transform lidar -> car
  input gps: transform car -> road at t
  input old_gps: transform car -> road at t-1
  input truck_gps: transform truck -> road at t
  input old_gap: transform car -> truck at t-1
  input old_aim: transform camera -> car at t-1
  input old_sway: transform car -> car at t-1
  input survey: transform mast -> road
  input wheel: transform car at t-1 -> car at t
  input old_wheel: transform car at t-2 -> car at t-1
  input icp: transform lidar at t-1 -> lidar at t
  input drift: transform road at t-2 -> road at t-1
  input truck_wheel: transform truck at t-1 -> truck at t
  """

pub fn checker_for_rig() -> Checker {
  var checker = Checker.new()
  for line in declarations.lines() {
    if not checker.check_line(line).problems.is_empty() { panic("the rig is valid") }
  }

  checker
}
