// These tests run the real main on a simulated machine.
import server/scenarios { CommandResult, read_file, run_command, write_file }
import ./rig

fn with_tool(scene: fn()) {
  scenarios.run(main, autostart: false, files: [("rig.geo", rig.declarations)], scene)
}

// Runs the command on the rig, and then on some code in a.geo.
pub fn report_on(code: Str, options: Str = "") -> CommandResult {
  var result = CommandResult {}
  with_tool(() => {
    write_file("a.geo", code)
    result = run_command("{options} rig.geo a.geo".trim())
  })

  result
}

pub fn problems(lines: [Str]) -> CommandResult {
  CommandResult { exit_code: 1, stdout: lines.join("\n") + "\n" }
}

// Returns how `--types` starts. The rig's inputs are listed just as they're declared.
fn rig_types() -> List<Str> {
  rig.declarations.lines().filter_map(line => line.strip_prefix("input "))
}

// Returns what `--types` gives for code that passes, and whose values have these types.
pub fn types(lines: [Str]) -> CommandResult {
  listed = rig_types() + lines
  CommandResult {
    stdout: "{listed.join("\n")}\nChecked {listed.size} values, and found no problems.\n",
  }
}

test "files are checked as one program, and types can be listed" with scenarios {
  with_tool(() => {
    write_file(
      "drive",
      "\u{feff}let near = hit then lidar_to_car\r\n\r\nlet far: point in road at t = near then car_to_road[t]",
    )
    expect run_command("rig.geo drive")
      == CommandResult { stdout: "Checked {rig_types().size + 2} values, and found no problems.\n" }
    expect run_command("--types rig.geo drive")
      == types(["near: point in car at t", "far: point in road at t"])
  })
}

test "each problem is shown in its line" with scenarios {
  with_tool(() => {
    expect run_command(
      "rig.geo -",
      input: "\tlet a = hit + hit # \u{1b}é\nframe sky\nlet b = # é\n",
    )
      == problems([
        "-:1:10: error: two points can't be added",
        "  |  let a = hit + hit # \u{fffd}é",
        "  |          ^^^^^^^^^",
        "  help: add a direction to a point instead. The midpoint of a and b is `a + (b - a) / 2`",
        "",
        "-:2:7: error: the frames form one tree, whose root is already road",
        "  | frame sky",
        "  |       ^^^",
        "  help: name its parent, as in `frame sky in road fixed`",
        "",
        "-:3:8: error: expected a value",
        "  | let b = # é",
        "  |        ^",
        "",
        "Found 3 problems.",
      ])
  })
}

test "refused declarations are reported once, and nothing is checked after a syntax error"
    with scenarios {
  with_tool(() => {
    input = [
      "frame sky",
      "input pose: transform lidar -> road",
      "let a = wind then pose",
      "input mount: number",
      "frame camera in car",
      "let b = hit + hit",
    ]
    expect run_command("rig.geo -", input: input.join("\r\n") + "\r\n") == problems([
      "-:1:7: error: the frames form one tree, whose root is already road",
      "  | frame sky",
      "  |       ^^^",
      "  help: name its parent, as in `frame sky in road fixed`",
      "",
      "-:2:13: error: this transform crosses a moving link, so it needs a time step",
      "  | input pose: transform lidar -> road",
      "  |             ^^^^^^^^^^^^^^^^^^^^^^^",
      "  help: write `transform lidar -> road at STEP`",
      "",
      "-:4:7: error: `mount` is already declared",
      "  | input mount: number",
      "  |       ^^^^^",
      "",
      "-:5:20: error: expected `fixed` or `moving`",
      "  | frame camera in car",
      "  |                    ^",
      "",
      "Found 4 problems.",
    ])
  })
}

test "a type is listed after its line's problems, once that line is repaired" with scenarios {
  code = """
    let a = hold(old_gps)
    let b = hold(old_hit)  # a parked car
    let c: point in radar = hit
    let d: direction in road = (0, 0, -length(wind))
    let e = b + unit(cross(d, wind)) * dot(d, d) / 2
    """
  expect report_on(code, "--types") == problems(
    rig_types() + [
      "a.geo:1:9: error: a transform car -> road at t-1 can't be held still, since it crosses a moving link",
      "  | let a = hold(old_gps)",
      "  |         ^^^^^^^^^^^^^",
      "",
      "a.geo:2:9: error: a point in lidar at t-1 can't be held still, since its frame moves",
      "  | let b = hold(old_hit)  # a parked car",
      "  |         ^^^^^^^^^^^^^",
      "  chain: lidar -> car -> road, by lidar_to_car then car_to_road[t-1]",
      "  repaired: let b = hold(old_hit then lidar_to_car then car_to_road[t-1])  # a parked car",
      "b: point in road",
      "",
      "a.geo:3:25: error: expected a point in radar, but this is a point in lidar at t",
      "  | let c: point in radar = hit",
      "  |                         ^^^",
      "  chain: lidar -> car -> radar, by lidar_to_car then inverse(mount)",
      "  help: it's only valid at t, so declare it with `at t`",
      "  repaired: let c: point in radar at t = hit then lidar_to_car then inverse(mount)",
      "c: point in radar at t",
      "",
      "d: direction in road",
      "e: point in road",
      "Found 3 problems.",
    ]
  )
}

test "a comment ends at a carriage return, so that it can't hide the code below" with scenarios {
  with_tool(() => {
    result = run_command("rig.geo -", input: "# the midpoint\rlet a = hit + hit\r")
    expect result.exit_code == 1
    expect result.stdout.starts_with("-:2:9: error: two points can't be added\n")
  })
}

test "a mismatch comes with its chain, and the line that would pass" with scenarios {
  with_tool(() => {
    expect run_command("rig.geo -", input: "let a = hit then car_to_road[t]  # to the map")
      == problems([
        "-:1:18: error: frames don't match: a point in lidar at t is followed by a transform car -> road at t",
        "  | let a = hit then car_to_road[t]  # to the map",
        "  |                  ^^^^^^^^^^^^^^",
        "  chain: lidar -> car, by lidar_to_car",
        "  repaired: let a = hit then lidar_to_car then car_to_road[t]  # to the map",
        "",
        "Found 1 problem.",
      ])
  })
}

const examples = embed "../examples/"

test "the examples do what README.md says" with scenarios {
  with_tool(() => {
    for (name, contents) in examples { write_file(name, contents) }
    expect run_command("rig.geo drive.geo")
      == CommandResult { stdout: "Checked 11 values, and found no problems.\n" }
    expect run_command("rig.geo odometry.geo")
      == CommandResult { stdout: "Checked 15 values, and found no problems.\n" }
    expect run_command("rig.geo calibration.geo")
      == CommandResult { stdout: "Checked 12 values, and found no problems.\n" }
    mistakes = run_command("rig.geo mistakes.geo")
    expect mistakes.exit_code == 1 and mistakes.stdout == read_file("mistakes.out")
  })
}

const readme: Str = embed "../README.md"

fn is_shown_in_readme(text: Str) -> Bool {
  readme.contains(text.lines().map(line => "    {line}".trim_end() + "\n").join(""))
}

test "the first example in README.md runs as it's shown" with scenarios {
  with_tool(() => {
    for (name, contents) in examples { write_file(name, contents) }
    for name in ["rig.geo", "scan.geo"] {
      expect is_shown_in_readme(read_file(name) else panic("it's an example"))
    }

    result = run_command("rig.geo scan.geo")
    expect result.exit_code == 1 and is_shown_in_readme(result.stdout)
  })
}

test "a long line is cut down to the part around its problem" with scenarios {
  with_tool(() => {
    gap = " ".repeat(500)
    expect run_command("-", input: "let a ={gap}b # {"é".repeat(500)}") == problems([
      "-:1:508: error: `b` hasn't been declared as a value",
      "  | ...{gap[..100]}b # {"é".repeat(48)}...",
      "  |    {gap[..100]}^",
      "",
      "Found 1 problem.",
    ])
  })
}

test "what can't be read isn't checked" with scenarios {
  with_tool(() => {
    expect run_command("rig.geo x")
      == CommandResult { exit_code: 2, stderr: "framecheck: \"x\": no such file or folder\n" }
    write_file("binary", [u8(255)])
    expect run_command("binary").exit_code == 2
    expect run_command("-", input: [u8(255)])
      == CommandResult { exit_code: 2, stderr: "framecheck: standard input isn't UTF-8\n" }
    expect run_command("").exit_code == 2
    expect run_command("--help").stdout.contains("--types")
  })
}
