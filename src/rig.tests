// The vehicles and measurements that every example adds its lines to. A name with `old_` is from an
// earlier step.
import ./checker { Checker }
import ./helpers { declare }

pub const declarations = """
  frame road
  frame map in road fixed
  frame mast in road fixed
  frame car in road moving
  frame lidar in car fixed
  frame camera in car fixed as camera_mount
  frame radar in car fixed as mount
  frame truck in road moving
  step u
  step t

  # Points and directions with no step
  input origin: point in lidar
  input bumper: point in car
  input hitch: point in truck
  input sign: point in road
  input post: point in road
  input forward: direction in car
  input wind: direction in road

  # Points and directions at one step
  input hit: point in lidar at t
  input old_hit: point in lidar at t-1
  input seen: point in camera at t
  input curb: point in car at t
  input cone: point in road at t
  input old_post: point in road at t-1
  input ray: direction in camera at t

  # Transforms across fixed links
  input calib: transform lidar -> car
  input survey: transform mast -> road
  input est: transform lidar -> car at t-1
  input old_aim: transform camera -> car at t-1
  input old_sway: transform car -> car at t-1

  # Transforms across moving links
  input fix: transform lidar -> road at t
  input old_fix: transform lidar -> road at t-1
  input gps: transform car -> road at t
  input old_gps: transform car -> road at t-1
  input loc: transform car -> map at t
  input truck_gps: transform truck -> road at t
  input old_gap: transform car -> truck at t-1

  # Motions
  input wheel: transform car at t-1 -> car at t
  input old_wheel: transform car at t-2 -> car at t-1
  input icp: transform lidar at t-1 -> lidar at t
  input drift: transform road at t-2 -> road at t-1
  input truck_wheel: transform truck at t-1 -> truck at t
  """

pub fn checker_for_rig() -> Checker {
  var checker = Checker.new()
  for line in declarations.lines() { declare(edit checker, line) }
  checker
}

// Returns the repaired line, followed by what it assumes. That line has to pass, with the same
// type.
pub fn repaired_line(line: Str) -> Text {
  var checker = checker_for_rig(), again = checker_for_rig()
  verdict = checker.check_line(line)
  var text = verdict.repaired
    else return if verdict.problems.is_empty() { "accepted" } else { "no repair" }
  second = again.check_line(text)
  if not second.problems.is_empty() or second.value != verdict.value { return "refused: {text}" }
  for note in verdict.problems.flat_map(problem => problem.notes) {
    if note is :assumption(assumed) { text.add(" # {assumed}") }
  }

  text
}

// Like `repaired_line`, for just an expression.
pub fn repaired(expression: Str) -> Text {
  repaired_line("let x = {expression}").trim_prefix("let x = ")
}

// Returns the `help:` lines for a statement.
pub fn help_for(line: Str) -> List<Text> {
  var checker = checker_for_rig()
  notes = checker.check_line(line).problems.flat_map(problem => problem.notes)
  notes.filter_map(note => if note is :help(text) { text } else { none })
}
