import ./rig { checker_for_rig }

// Checks some lines after the rig's, and returns their problems, or else the last one's type.
fn outcome(text: Str) -> Text {
  var checker = checker_for_rig(), messages = List<Text>(), last = "no value"
  for line in text.split(';') {
    verdict = checker.check_line(line)
    messages += verdict.problems.map(problem => problem.message)
    if verdict.value is some((_, value)) { last = value.describe(checker.scope.tree) }
  }

  if messages.is_empty() { last } else { messages.join("; ") }
}

test "the frames form one tree" {
  expect outcome("frame sky") == "the frames form one tree, whose root is already road"
  expect outcome("frame a in a fixed") == "`a` hasn't been declared as a frame"
  expect outcome("frame car in truck fixed") == "`car` is already declared"
  expect outcome("frame a in hit fixed") == "`hit` is a value, not a frame"
}

test "a name has one meaning" {
  expect outcome("input lidar_to_car: number") == "`lidar_to_car` is already declared"
  expect outcome("step a_to_car; frame a in car fixed") == "`a_to_car` is already declared"
  expect outcome("frame a in car fixed as a") == "`a` is already the frame's name"
  expect outcome("step t") == "`t` is already declared"
  expect outcome("input x: point in car at car") == "`car` is a frame, not a time step"
}

test "a transform is declared with a step if it crosses a moving link" {
  needs_step = "this transform crosses a moving link, so it needs a time step"
  expect outcome("input x: transform lidar -> camera") == "transform lidar -> camera"
  expect outcome("input x: transform lidar -> mast at 3") == "transform lidar -> mast at 3"
  expect outcome("input x: transform lidar -> mast") == needs_step
  expect outcome("input x: transform car -> truck") == needs_step
}

test "a refused declaration is reported once, and not at each use" {
  expect outcome("frame a in b fixed; frame c in a fixed; input x: point in c")
    == "`b` hasn't been declared as a frame"
  expect outcome("frame a in car; input x: point in a; step")
    == "expected `fixed` or `moving`; expected a name for the time step"
}
