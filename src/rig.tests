// The vehicles and measurements that every example adds its lines to. A name with `old_` is from an
// earlier step.
import ./checker { Checker }

pub const declarations = """
  frame road
  frame map in road fixed
  frame mast in road fixed
  frame car in road moving
  frame lidar in car fixed
  frame camera in car fixed as camera_mount
  frame radar in car fixed as mount
  frame truck in road moving
  step u
  step t

  # Points and directions with no step
  input origin: point in lidar
  input bumper: point in car
  input hitch: point in truck
  input sign: point in road
  input post: point in road
  input forward: direction in car
  input wind: direction in road

  # Points and directions at one step
  input hit: point in lidar at t
  input old_hit: point in lidar at t-1
  input seen: point in camera at t
  input curb: point in car at t
  input cone: point in road at t
  input old_post: point in road at t-1
  input ray: direction in camera at t

  # Transforms across fixed links
  input calib: transform lidar -> car
  input survey: transform mast -> road
  input est: transform lidar -> car at t-1
  input old_aim: transform camera -> car at t-1
  input old_sway: transform car -> car at t-1

  # Transforms across moving links
  input fix: transform lidar -> road at t
  input old_fix: transform lidar -> road at t-1
  input gps: transform car -> road at t
  input old_gps: transform car -> road at t-1
  input loc: transform car -> map at t
  input truck_gps: transform truck -> road at t
  input old_gap: transform car -> truck at t-1

  # Motions
  input wheel: transform car at t-1 -> car at t
  input old_wheel: transform car at t-2 -> car at t-1
  input icp: transform lidar at t-1 -> lidar at t
  input drift: transform road at t-2 -> road at t-1
  input truck_wheel: transform truck at t-1 -> truck at t
  """

pub fn checker_for_rig() -> Checker {
  var checker = Checker.new()
  for line in declarations.lines() {
    if not checker.check_line(line).problems.is_empty() { panic("the rig is valid") }
  }

  checker
}
