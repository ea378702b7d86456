import ./rig { checker_for_rig }

// Checks some lines after the rig's, and returns their problems, or else the last one's type.
fn outcome(text: Str) -> Text {
  var checker = checker_for_rig(), messages = List<Text>(), last = "no value"
  for line in text.split(';') {
    verdict = checker.check_line(line)
    messages += verdict.problems.map(problem => problem.message)
    if verdict.value is some((_, value)) { last = value.describe(checker.scope.tree) }
  }

  if messages.is_empty() { last } else { messages.join("; ") }
}

test "the frames form one tree" {
  expect outcome("frame sky") == "the frames form one tree, whose root is already road"
  expect outcome("frame a in a fixed") == "`a` hasn't been declared as a frame"
  expect outcome("frame car in truck fixed") == "`car` is already declared"
  expect outcome("frame a in hit fixed") == "`hit` is a value, not a frame"
}

test "a name has one meaning" {
  expect outcome("input lidar_to_car: number") == "`lidar_to_car` is already declared"
  expect outcome("step a_to_car; frame a in car fixed") == "`a_to_car` is already declared"
  expect outcome("frame a in car fixed as a") == "`a` is already the frame's name"
  expect outcome("step t") == "`t` is already declared"
  expect outcome("input x: point in car at car") == "`car` is a frame, not a time step"
}

test "a transform is declared with a step if it crosses a moving link" {
  needs_step = "this transform crosses a moving link, so it needs a time step"
  expect outcome("input x: transform lidar -> camera") == "transform lidar -> camera"
  expect outcome("input x: transform lidar -> mast at 3") == "transform lidar -> mast at 3"
  expect outcome("input x: transform lidar -> mast") == needs_step
  expect outcome("input x: transform car -> truck") == needs_step
}

test "a refused declaration is reported once, and not at each use" {
  expect outcome("frame a in b fixed; frame c in a fixed; input x: point in c")
    == "`b` hasn't been declared as a frame"
  expect outcome("frame a in car; input x: point in a; step")
    == "expected `fixed` or `moving`; expected a name for the time step"
}

fn inferred(expression: Str) -> Text { outcome("let x = {expression}") }

test inferred {
  "hit then lidar_to_car"                             => "point in car at t"
  "hit then lidar_to_car then car_to_road[t]"         => "point in road at t"
  "ray then camera_mount then inverse(lidar_to_car)"  => "direction in lidar at t"
  "lidar_to_car then inverse(camera_mount)"           => "transform lidar -> camera"
  "inverse(fix)"                                      => "transform road -> lidar at t"
  "bumper + 2 * -forward"                             => "point in car"
  "bumper then car_to_road[t-3]"                      => "point in road at t-3"
  "(hit then fix) - sign"                             => "direction in road at t"
  "cross(unit(ray), seen - seen) / length(forward)"   => "direction in camera at t"
  "dot(ray, ray)"                                     => "number"
  "old_hit then lidar_to_car[t]"                      => "point in car at t-1"
  "hold(hit then fix) then inverse(car_to_road[t+1])" => "point in car at t+1"
}

test "points, directions and transforms aren't interchangeable" {
  expect inferred("hit + hit") == "two points can't be added"
  expect inferred("hit + old_hit") == "two points can't be added"
  expect inferred("hit + sign") == "two points can't be added"
  expect inferred("hit - -hit") == "`-` needs a direction or a number, but this is a point"
  expect inferred("2 * hit") == "`*` can't combine a number with a point"
  expect inferred("fix * hit") == "transforms are applied and composed with `then`, not `*`"
  expect inferred("fix then hit") == "the point goes before `then`, and the transform after it"
  expect inferred("inverse(hit)") == "`inverse` needs a transform, but this is a point"
  expect inferred("length(hit)") == "`length` needs a direction, but this is a point"
  expect inferred("t") == "`t` is a time step, not a value"
}

test "frames and time steps have to match" {
  expect inferred("camera_mount then lidar_to_car")
    == "frames don't match: a transform camera -> car is followed by a transform lidar -> car"
  expect inferred("old_hit then fix")
    == "time steps don't match: a point in lidar at t-1 is followed by a transform lidar -> road at t"
  expect inferred("hit - old_hit")
    == "time steps don't match: `-` has a point in lidar at t and a point in lidar at t-1"
  expect inferred("dot(ray, forward)")
    == "frames don't match: `dot` has a direction in camera at t and a direction in car"
  expect inferred("fix then inverse(car_to_road[{each("u", "0", "t+1")}])")
    .starts_with("time steps don't match")
  expect inferred("hold(hit)") == "a point in lidar at t can't be held still, since its frame moves"
  expect inferred("car_to_road") == "`car_to_road` is a moving link, so it needs a time step"
  expect inferred("fix[t-1]") == "`fix` isn't a link, so it can't be given a time step"
  expect inferred("car_to_road then inverse(truck_to_road[v])")
    == "`car_to_road` is a moving link, so it needs a time step; `v` hasn't been declared as a time step"
}

test "a declared type is checked, and can only narrow the time" {
  expect outcome("let x: point in car at t = bumper") == "point in car at t"
  expect outcome("let x: point in lidar = hit")
    == "expected a point in lidar, but this is a point in lidar at t"
  expect outcome("let x: direction in car = bumper")
    == "expected a direction in car, but this is a point in car"
}

test "three numbers need a declared frame" {
  expect outcome("let x: direction in car = (1, 0, -length(ray))") == "direction in car"
  expect outcome("let x: point in car = (1, 0, bumper)")
    == "expected a number, but this is a point in car"
  expect inferred("(1, 2, 3)") == "three numbers don't say what they are or where they're from"
}

test "a refused value keeps its declared type, if it has one" {
  expect outcome("let a = a; let b = a + a") == "`a` hasn't been declared as a value"
  expect outcome("let a: point in car = b; let c = a + a")
    == "`b` hasn't been declared as a value; two points can't be added"
}

test "a motion leads from one frame and step to another" {
  expect inferred("old_hit then icp") == "point in lidar at t"
  expect inferred("forward then wheel") == "direction in car at t"
  expect inferred("calib then old_wheel then wheel then gps")
    == "transform lidar at t-2 -> road at t"
  expect inferred("inverse(calib then wheel)") == "transform car at t -> lidar at t-1"
  expect outcome("input x: transform mast at 3 -> truck at u")
    == "transform mast at 3 -> truck at u"
}

test "a motion with equal steps is an ordinary transform" {
  expect inferred("wheel then inverse(wheel)") == "transform car -> car at t-1"
  expect outcome("let x: transform lidar at t -> car at t+0 = calib")
    == "transform lidar -> car at t"
}

test "a motion is called a transform where it's the wrong kind" {
  shape = each("length(@)", "-@", "@ * hit", "hit * @", "@ * @", "@ then hit", "@ + @", "2 then @")
  expect inferred(shape.replace("@", "icp")) == inferred(shape.replace("@", "fix"))
}

fn fits(declared: Str, actual: Str) -> Bool {
  outcome("input a: transform {actual}; let b: transform {declared} = a") == "transform {declared}"
}

test "a declared motion needs the same frames and steps" {
  declared = "lidar at t-1 -> car at t"
  expect fits(declared, declared)
  expect not fits(declared, each("lidar -> car", "lidar -> car at t", "lidar at u -> car at t"))
  expect not fits("car at t -> road at t-1", each("car -> road at t", "car at t -> road at u"))
}

test "a motion with an end on the ground fits a transform at its other end's step" {
  expect fits("car -> mast at t", "car at t -> mast at u")
  expect fits("road -> car at t", "road at u -> car at t")
  expect fits("road -> mast at {each("t", "u")}", "road at t -> mast at u")
  expect not fits("road -> mast{each("", " at 0")}", "road at t -> mast at u")
  expect not fits("car -> mast at u", "car at t -> mast at u")
  expect not fits("car -> truck at {each("t", "u")}", "car at t -> truck at u")
}

test "a transform can be held unless it crosses a moving link" {
  expect inferred("hold(old_aim)") == "transform camera -> car"
  expect inferred("hold(fix then inverse(gps))") == "transform lidar -> car"
  expect inferred("hold(hold(survey))") == "transform mast -> road"
  expect inferred("hold(wheel then inverse(wheel))") == "transform car -> car"
  expect inferred("hold(fix)")
    == "a transform lidar -> road at t can't be held still, since it crosses a moving link"
  expect inferred("hold(old_gap)")
    == "a transform car -> truck at t-1 can't be held still, since it crosses a moving link"
  expect inferred("hold(drift)").ends_with("an ordinary transform, but this is a motion")
}
