import ./frames { Link }

const road = 0
const car = 1
const lidar = 2

fn rig() -> Tree {
  var tree = Tree.new()
  tree.add_root("road")
  _ = tree.add("car", Link { parent: road, mobility: :moving, name: "pose" })
  _ = tree.add("lidar", Link { parent: car, mobility: :fixed, name: "mount" })
  tree
}

fn at(offset: Int) -> Time { :at(Step { base: Frozen.of<Text>("t"), offset }) }

fn vector(kind: Kind, frame: Frame, take time: Time = :always) -> Type {
  :vector(Vector { kind, frame, time })
}

fn transform(source: Frame, destination: Frame, take time: Time = :always) -> Type {
  :transform(Transform { source, destination, time })
}

// One value of each sort, all in the same frame.
fn samples() -> List<Type> {
  [:number, vector(:point, road), vector(:direction, road), transform(road, road)]
}

fn sort_of(value: Type) -> Text { value.describe(rig()).cut(' ').0 }

test "these are all the operations that are allowed" {
  var allowed = List<Text>()
  for operator in Operator.all {
    for left in samples() {
      for right in samples() {
        result = combine(operator, left, right) catch :kinds { continue }
        allowed.push("{sort_of(left)} {operator.symbol} {sort_of(right)} = {sort_of(result)}")
      }
    }
  }

  for function in Function.all {
    for argument in samples() {
      result = apply(rig(), function, argument) catch :kinds { continue }
      allowed.push("{function.name} {sort_of(argument)} = {sort_of(result)}")
    }
  }

  expect allowed == [
    "point then transform = point",
    "direction then transform = direction",
    "transform then transform = transform",
    "number + number = number",
    "point + direction = point",
    "direction + point = point",
    "direction + direction = direction",
    "number - number = number",
    "point - point = direction",
    "point - direction = point",
    "direction - direction = direction",
    "number * number = number",
    "number * direction = direction",
    "direction * number = direction",
    "number / number = number",
    "direction / number = direction",
    "direction dot direction = number",
    "direction cross direction = direction",
    "negate number = number",
    "negate direction = direction",
    "inverse transform = transform",
    "length direction = number",
    "unit direction = direction",
    "hold point = point",
    "hold direction = direction",
    "hold transform = transform",
  ]
}

test "a mounting holds at every step, and a pose only at its own" {
  mount = transform(lidar, car)
  pose = transform(car, road, at(0))
  expect combine(:then, vector(:point, lidar, at(-1)), mount) == vector(:point, car, at(-1))
  expect combine(:then, mount, pose) == transform(lidar, road, at(0))
  expect combine(:then, pose, mount) fails :frames
  expect combine(:then, vector(:point, car, at(-1)), pose) fails :steps
}

test "only what's on the ground can be held still" {
  expect apply(rig(), :hold, vector(:point, road, at(0))) == vector(:point, road)
  expect apply(rig(), :hold, vector(:point, lidar, at(0))) fails :frames
}

test "a type is described as it's written" {
  expect vector(:point, lidar, at(-1)).describe(rig()) == "point in lidar at t-1"
  expect transform(car, road, at(2)).describe(rig()) == "transform car -> road at t+2"
  expect vector(:direction, car, :at(Step { base: none, offset: 7 })).describe(rig())
    == "direction in car at 7"
}
