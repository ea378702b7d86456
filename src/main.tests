// These tests run the real main on a simulated machine.
import server/scenarios { CommandResult, read_file, run_command, write_file }
import ./rig

fn with_tool(scene: fn()) {
  scenarios.run(main, autostart: false, files: [("rig.geo", rig.declarations)], scene)
}

// Runs the command on the rig, and then on some code in a.geo.
pub fn report_on(code: Str, options: Str = "") -> CommandResult {
  var result = CommandResult {}
  with_tool(() => {
    write_file("a.geo", code)
    result = run_command("{options} rig.geo a.geo".trim())
  })

  result
}

pub fn problems(lines: [Str]) -> CommandResult {
  CommandResult { exit_code: 1, stdout: lines.join("\n") + "\n" }
}

// Returns how `--types` starts. The rig's inputs are listed just as they're declared.
fn rig_types() -> List<Str> {
  rig.declarations.lines().filter_map(line => line.strip_prefix("input "))
}

// Returns what `--types` gives for code that passes, and whose values have these types.
pub fn types(lines: [Str]) -> CommandResult {
  listed = rig_types() + lines
  CommandResult {
    stdout: "{listed.join("\n")}\nChecked {listed.size} values, and found no problems.\n",
  }
}

test "files are checked as one program, and types can be listed" with scenarios {
  with_tool(() => {
    write_file(
      "drive",
      "\u{feff}let near = hit then lidar_to_car\r\n\r\nlet far: point in road at t = near then car_to_road[t]",
    )
    expect run_command("rig.geo drive")
      == CommandResult { stdout: "Checked {rig_types().size + 2} values, and found no problems.\n" }
    expect run_command("--types rig.geo drive")
      == types(["near: point in car at t", "far: point in road at t"])
  })
}

test "each problem is shown in its line" with scenarios {
  with_tool(() => {
    expect run_command(
      "rig.geo -",
      input: "\tlet a = hit + hit # \u{1b}é\nframe sky\nlet b = # é\n",
    )
      == problems([
        "-:1:10: error: two points can't be added",
        "  |  let a = hit + hit # \u{fffd}é",
        "  |          ^^^^^^^^^",
        "  help: add a direction to a point instead. The midpoint of a and b is `a + (b - a) / 2`",
        "",
        "-:2:7: error: the frames form one tree, whose root is already road",
        "  | frame sky",
        "  |       ^^^",
        "  help: name its parent, as in `frame sky in road fixed`",
        "",
        "-:3:8: error: expected a value",
        "  | let b = # é",
        "  |        ^",
        "",
        "Found 3 problems.",
      ])
  })
}

test "a comment ends at a carriage return, so that it can't hide the code below" with scenarios {
  with_tool(() => {
    result = run_command("rig.geo -", input: "# the midpoint\rlet a = hit + hit\r")
    expect result.exit_code == 1
    expect result.stdout.starts_with("-:2:9: error: two points can't be added\n")
  })
}

test "a mismatch comes with its chain, and the line that would pass" with scenarios {
  with_tool(() => {
    expect run_command("rig.geo -", input: "let a = hit then car_to_road[t]  # to the map")
      == problems([
        "-:1:18: error: frames don't match: a point in lidar at t is followed by a transform car -> road at t",
        "  | let a = hit then car_to_road[t]  # to the map",
        "  |                  ^^^^^^^^^^^^^^",
        "  chain: lidar -> car, by lidar_to_car",
        "  repaired: let a = hit then lidar_to_car then car_to_road[t]  # to the map",
        "",
        "Found 1 problem.",
      ])
  })
}

const examples = embed "../examples/"

test "the examples do what README.md says" with scenarios {
  with_tool(() => {
    for (name, contents) in examples { write_file(name, contents) }
    expect run_command("rig.geo drive.geo")
      == CommandResult { stdout: "Checked 11 values, and found no problems.\n" }
    expect run_command("rig.geo odometry.geo")
      == CommandResult { stdout: "Checked 15 values, and found no problems.\n" }
    expect run_command("rig.geo calibration.geo")
      == CommandResult { stdout: "Checked 12 values, and found no problems.\n" }
    mistakes = run_command("rig.geo mistakes.geo")
    expect mistakes.exit_code == 1 and mistakes.stdout == read_file("mistakes.out")
  })
}

test "a long line is cut down to the part around its problem" with scenarios {
  with_tool(() => {
    gap = " ".repeat(500)
    expect run_command("-", input: "let a ={gap}b # {"é".repeat(500)}") == problems([
      "-:1:508: error: `b` hasn't been declared as a value",
      "  | ...{gap[..100]}b # {"é".repeat(48)}...",
      "  |    {gap[..100]}^",
      "",
      "Found 1 problem.",
    ])
  })
}

test "what can't be read isn't checked" with scenarios {
  with_tool(() => {
    expect run_command("rig.geo x")
      == CommandResult { exit_code: 2, stderr: "framecheck: \"x\": no such file or folder\n" }
    write_file("binary", [u8(255)])
    expect run_command("binary").exit_code == 2
    expect run_command("-", input: [u8(255)])
      == CommandResult { exit_code: 2, stderr: "framecheck: standard input isn't UTF-8\n" }
    expect run_command("").exit_code == 2
    expect run_command("--help").stdout.contains("--types")
  })
}

test "odometry and scan matches have types" with scenarios {
  code = """
    let ego = motion(old_gps, gps)
    let residual = hit - (old_hit then icp)
    let seed = calib then wheel then inverse(calib)
    let two = old_wheel then wheel
    let back = inverse(calib then wheel)
    let slip = wheel then inverse(ego)
    let was = bumper then wheel
    input motion: transform car at t -> car at t+1
    input same: transform car at t -> truck at t
    """
  expect report_on(code, "--types") == types([
    "ego: transform car at t-1 -> car at t",
    "residual: direction in lidar at t",
    "seed: transform lidar at t-1 -> lidar at t",
    "two: transform car at t-2 -> car at t",
    "back: transform car at t -> lidar at t-1",
    "slip: transform car -> car at t-1",
    "was: point in car at t",
    "motion: transform car at t -> car at t+1",
    "same: transform car -> truck at t",
  ])
}

test "dead reckoning gives a pose" with scenarios {
  code = """
    let reckoned = inverse(wheel) then old_gps
    let pose: transform car -> road at t = reckoned
    let view: transform road -> car at t = inverse(old_gps) then wheel
    let on_map = hit then calib then pose
    let handover = motion(calib then old_gps, truck_to_road[t])
    """
  expect report_on(code, "--types") == types([
    "reckoned: transform car at t -> road at t-1",
    "pose: transform car -> road at t",
    "view: transform road -> car at t",
    "on_map: point in road at t",
    "handover: transform lidar at t-1 -> truck at t",
  ])
}

test "other mismatches with a motion's steps have no repair" with scenarios {
  code = """
    let a: transform lidar at t-1 -> car at t = lidar_to_car
    let b: transform car -> car at t = wheel
    let c: transform car -> road at t-1 = inverse(wheel) then old_gps
    let d = hit then calib then old_wheel
    let e: point in lidar at t = hit then icp
    """
  expect report_on(code) == problems([
    "a.geo:1:45: error: expected a transform lidar at t-1 -> car at t, but this is a transform lidar -> car",
    "  | let a: transform lidar at t-1 -> car at t = lidar_to_car",
    "  |                                             ^^^^^^^^^^^^",
    "",
    "a.geo:2:36: error: expected a transform car -> car at t, but this is a transform car at t-1 -> car at t",
    "  | let b: transform car -> car at t = wheel",
    "  |                                    ^^^^^",
    "",
    "a.geo:3:39: error: expected a transform car -> road at t-1, but this is a transform car at t -> road at t-1",
    "  | let c: transform car -> road at t-1 = inverse(wheel) then old_gps",
    "  |                                       ^^^^^^^^^^^^^^^^^^^^^^^^^^^",
    "",
    "a.geo:4:29: error: time steps don't match: a point in car at t is followed by a transform car at t-2 -> car at t-1",
    "  | let d = hit then calib then old_wheel",
    "  |                             ^^^^^^^^^",
    "",
    "a.geo:5:39: error: time steps don't match: a point in lidar at t is followed by a transform lidar at t-1 -> lidar at t",
    "  | let e: point in lidar at t = hit then icp",
    "  |                                       ^^^",
    "",
    "Found 5 problems.",
  ])
}

test "`motion` only takes two poses, and `hold` takes no motion" with scenarios {
  code = """
    let a = motion(old_gps, inverse(gps))
    let b = motion(calib, calib)
    let c = motion(wheel then gps, gps)
    let d = motion(old_hit, hit)
    let e = hold(wheel)
    """
  expect report_on(code) == problems([
    "a.geo:1:9: error: `motion` needs two transforms, each at one step, to one frame on the ground",
    "  | let a = motion(old_gps, inverse(gps))",
    "  |         ^^^^^^^^^^^^^^^^^^^^^^^^^^^^^",
    "",
    "a.geo:2:9: error: `motion` needs two transforms, each at one step, to one frame on the ground",
    "  | let b = motion(calib, calib)",
    "  |         ^^^^^^^^^^^^^^^^^^^^",
    "",
    "a.geo:3:9: error: `motion` needs two transforms, each at one step, to one frame on the ground",
    "  | let c = motion(wheel then gps, gps)",
    "  |         ^^^^^^^^^^^^^^^^^^^^^^^^^^^",
    "",
    "a.geo:4:9: error: `motion` needs two transforms, each at one step, to one frame on the ground",
    "  | let d = motion(old_hit, hit)",
    "  |         ^^^^^^^^^^^^^^^^^^^^",
    "",
    "a.geo:5:9: error: `hold` needs a point, a direction or an ordinary transform, but this is a motion",
    "  | let e = hold(wheel)",
    "  |         ^^^^^^^^^^^",
    "",
    "Found 5 problems.",
  ])
}

test "chains go in before a motion at its first step, and after it at its second" with scenarios {
  code = """
    let a = old_hit then wheel
    let b: transform lidar at t-1 -> lidar at t = wheel
    let c: transform truck at t-1 -> truck at t = wheel
    """
  expect report_on(code) == problems([
    "a.geo:1:22: error: frames don't match: a point in lidar at t-1 is followed by a transform car at t-1 -> car at t",
    "  | let a = old_hit then wheel",
    "  |                      ^^^^^",
    "  chain: lidar -> car, by lidar_to_car",
    "  repaired: let a = old_hit then lidar_to_car then wheel",
    "",
    "a.geo:2:47: error: expected a transform lidar at t-1 -> lidar at t, but this is a transform car at t-1 -> car at t",
    "  | let b: transform lidar at t-1 -> lidar at t = wheel",
    "  |                                               ^^^^^",
    "  chain: lidar -> car, by lidar_to_car",
    "  chain: car -> lidar, by inverse(lidar_to_car)",
    "  repaired: let b: transform lidar at t-1 -> lidar at t = lidar_to_car then wheel then inverse(lidar_to_car)",
    "",
    "a.geo:3:47: error: expected a transform truck at t-1 -> truck at t, but this is a transform car at t-1 -> car at t",
    "  | let c: transform truck at t-1 -> truck at t = wheel",
    "  |                                               ^^^^^",
    "  chain: truck -> road -> car, by truck_to_road[t-1] then inverse(car_to_road[t-1])",
    "  chain: car -> road -> truck, by car_to_road[t] then inverse(truck_to_road[t])",
    "  repaired: let c: transform truck at t-1 -> truck at t = truck_to_road[t-1] then inverse(car_to_road[t-1]) then wheel then car_to_road[t] then inverse(truck_to_road[t])",
    "",
    "Found 3 problems.",
  ])
}

test "steps that clash beside a motion get the first repair that applies" with scenarios {
  code = """
    let a = wheel then old_wheel
    let b: transform car -> road at t = old_gps then inverse(wheel)
    let c = hit then icp
    let d = hit then wheel
    """
  expect report_on(code) == problems([
    "a.geo:1:20: error: time steps don't match: a transform car at t-1 -> car at t is followed by a transform car at t-2 -> car at t-1",
    "  | let a = wheel then old_wheel",
    "  |                    ^^^^^^^^^",
    "  help: these transforms are in the wrong order, so swap them",
    "  repaired: let a = old_wheel then wheel",
    "",
    "a.geo:2:50: error: frames don't match: a transform car -> road at t-1 is followed by a transform car at t -> car at t-1",
    "  | let b: transform car -> road at t = old_gps then inverse(wheel)",
    "  |                                                  ^^^^^^^^^^^^^^",
    "  help: these transforms are in the wrong order, so swap them",
    "  repaired: let b: transform car -> road at t = inverse(wheel) then old_gps",
    "",
    "a.geo:3:18: error: time steps don't match: a point in lidar at t is followed by a transform lidar at t-1 -> lidar at t",
    "  | let c = hit then icp",
    "  |                  ^^^",
    "  help: this transform leads the opposite way, so it needs inverting",
    "  repaired: let c = hit then inverse(icp)",
    "",
    "a.geo:4:18: error: frames don't match: a point in lidar at t is followed by a transform car at t-1 -> car at t",
    "  | let d = hit then wheel",
    "  |                  ^^^^^",
    "  help: this transform leads the opposite way, so it needs inverting",
    "  chain: lidar -> car, by lidar_to_car",
    "  repaired: let d = hit then lidar_to_car then inverse(wheel)",
    "",
    "Found 4 problems.",
  ])
}

test "poses at two steps are joined by `motion`" with scenarios {
  code = """
    let a = old_gps then inverse(gps)
    let b = calib then old_gps then inverse(gps) then inverse(calib)
    let c: transform car at t-1 -> truck at t = old_gps then inverse(truck_to_road[t])
    """
  expect report_on(code) == problems([
    "a.geo:1:22: error: time steps don't match: a transform car -> road at t-1 is followed by a transform road -> car at t",
    "  | let a = old_gps then inverse(gps)",
    "  |                      ^^^^^^^^^^^^",
    "  help: these transforms lead from t-1 to t, so join them with `motion`",
    "  assumes: what goes through them stands still in road between t-1 and t",
    "  repaired: let a = motion(old_gps, gps)",
    "",
    "a.geo:2:33: error: time steps don't match: a transform lidar -> road at t-1 is followed by a transform road -> car at t",
    "  | let b = calib then old_gps then inverse(gps) then inverse(calib)",
    "  |                                 ^^^^^^^^^^^^",
    "  help: these transforms lead from t-1 to t, so join them with `motion`",
    "  assumes: what goes through them stands still in road between t-1 and t",
    "  repaired: let b = motion(calib then old_gps, gps) then inverse(calib)",
    "",
    "a.geo:3:58: error: time steps don't match: a transform car -> road at t-1 is followed by a transform road -> truck at t",
    "  | let c: transform car at t-1 -> truck at t = old_gps then inverse(truck_to_road[t])",
    "  |                                                          ^^^^^^^^^^^^^^^^^^^^^^^^^",
    "  help: these transforms lead from t-1 to t, so join them with `motion`",
    "  assumes: what goes through them stands still in road between t-1 and t",
    "  repaired: let c: transform car at t-1 -> truck at t = motion(old_gps, truck_to_road[t])",
    "",
    "Found 3 problems.",
  ])
}

test "a motion isn't inverted if my point reaches it at its first step" with scenarios {
  code = """
    let a: point in road at t = old_hit then (icp then est then gps)
    let b = hit then (est then inverse(wheel) then old_gps)
    let c = curb then (wheel then old_gps)
    """
  expect report_on(code) == problems([
    "a.geo:1:52: error: time steps don't match: a transform lidar at t-1 -> lidar at t is followed by a transform lidar -> car at t-1",
    "  | let a: point in road at t = old_hit then (icp then est then gps)",
    "  |                                                    ^^^",
    "  help: this transform is only valid at t-1, so replace it",
    "  chain: lidar -> car, by lidar_to_car",
    "  repaired: let a: point in road at t = old_hit then (icp then lidar_to_car then gps)",
    "",
    "a.geo:2:19: error: time steps don't match: a transform lidar -> car at t-1 is followed by a transform car at t -> car at t-1",
    "  | let b = hit then (est then inverse(wheel) then old_gps)",
    "  |                   ^^^",
    "  help: this transform is only valid at t-1, so replace it",
    "  chain: lidar -> car, by lidar_to_car",
    "  repaired: let b = hit then (lidar_to_car then inverse(wheel) then old_gps)",
    "",
    "a.geo:3:20: error: time steps don't match: a transform car at t-1 -> car at t is followed by a transform car -> road at t-1",
    "  | let c = curb then (wheel then old_gps)",
    "  |                    ^^^^^",
    "  help: this transform leads the opposite way, so it needs inverting",
    "  repaired: let c = curb then (inverse(wheel) then old_gps)",
    "",
    "Found 3 problems.",
  ])
}
