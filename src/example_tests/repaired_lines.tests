// Examples of when a repaired line is offered.
import server/scenarios
import ../main { problems, report_on }
import ../rig { checker_for_rig, repaired }

test "one line mends every mismatch, or none is offered" {
  expect repaired("(hit then car_to_road[t]) - (seen then car_to_road[t])")
    == "(hit then lidar_to_car then car_to_road[t]) - (seen then camera_mount then car_to_road[t])"
  expect repaired("(hit then car_to_road[t]) + sign") == "no repair"
}

test "a repaired line is only offered if it's shallow enough to be read back" {
  (opening, closing) = each(("(", ")"), ("-", ""), ("unit(", ")"))
  outcomes = [197, 198, 199].map(depth => {
    nested = "{opening.repeat(depth)}forward{closing.repeat(depth)}"
    repaired("{nested} + (sign - sign)")
  })

  expect outcomes[0].ends_with(
    " then car_to_road[t]) + (sign - sign) # step t is the one that's meant"
  )
  expect outcomes[1].ends_with(
    " then car_to_road[t]) + (sign - sign) # step t is the one that's meant"
  )
  expect outcomes[2] == "no repair"
}

test "a flat line may need too many holds, and then I'm told to split it" {
  var checker = checker_for_rig()
  terms = List.filled_by(250, step => "(forward then car_to_road[{step}])")
  verdict = checker.check_line("let x = {terms.join(" + ")}")
  expect verdict.repaired is none
  expect verdict.problems.last()?.notes.last()
    == :help("once repaired, this line would be nested too deeply, so split it up")
}

test "a value of the wrong kind has no repair, and a line that uses it is checked no further"
    with scenarios {
  code = """
    let a = hit + old_hit
    let b = calib * hit
    let c = calib then hit
    let d = (1, 2, 3)
    let e = a + a
    """
  expect report_on(code) == problems([
    "a.geo:1:9: error: two points can't be added",
    "  | let a = hit + old_hit",
    "  |         ^^^^^^^^^^^^^",
    "  help: add a direction to a point instead. The midpoint of a and b is `a + (b - a) / 2`",
    "",
    "a.geo:2:9: error: transforms are applied and composed with `then`, not `*`",
    "  | let b = calib * hit",
    "  |         ^^^^^^^^^^^",
    "",
    "a.geo:3:20: error: the point goes before `then`, and the transform after it",
    "  | let c = calib then hit",
    "  |                    ^^^",
    "",
    "a.geo:4:9: error: three numbers don't say what they are or where they're from",
    "  | let d = (1, 2, 3)",
    "  |         ^^^^^^^^^",
    "  help: give them a line of their own, as in `let NAME: point in FRAME = (1, 2, 3)`",
    "",
    "Found 4 problems.",
  ])
}
