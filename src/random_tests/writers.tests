// Writes random code about a world.
import random { Rng }
import ./model { Label, Sort, World, combined, literals, read_line, turned }

// Writes an expression with no regard for frames or steps. It's nearly always of the sort asked
// for.
fn any_code(world: World, edit rng: Rng, asked: Sort, depth: Int) -> Text {
  sort = if rng.below(50) == 0 { Sort.all[rng.below(4)] } else { asked }
  if depth == 0 or rng.below(4) == 0 {
    if sort is :number and rng.below(3) > 0 { return literals[rng.below(literals.size)] }
    if sort is not :transform or rng.below(3) == 0 {
      names = world.values.filter_map((name, value) => if value.label.sort == sort {
        copy name
      } else {
        none
      })

      return names[rng.below(names.size)]
    }

    link = "l{1 + rng.below(world.mounts.size - 1)}"
    return if rng.below(4) == 0 { link } else { "{link}[{world.any_step(edit rng)}]" }
  }

  // A capital stands for a point, a direction, a transform or a number, G for a way to the root,
  // and C for a calibration.
  shapes: List<Text> = match sort {
    :point => ["(P then T)", "(P then T then T)", "(P + D)", "(D + P)", "(P - D - D)", "hold(P)"]
    :direction => [
      "(D then T)", "(P - P)", "(D - D * N + D)", "-D", "cross(D, D)", "hold(D)", "(P - P then T)",
      "unit(D)", "(D / N)", "(N * D / N - D)", "(N * D then T)",
    ]
    :transform if world.has_motions and rng.below(3) == 0 => [
      "motion(G, G)",
      "motion(G, T)",
      "(G then inverse(G))",
    ]
    :transform if rng.below(4) == 0 => ["hold(C)", "hold(C)", "hold(C)", "hold(T)"]
    :transform => ["(T then T)", "inverse(T)"]
    :number => ["dot(D, D)", "length(D)", "(dot(D, D) / N)", "(N - length(D) * N + N)", "-N"]
  }

  var code = ""
  for letter in shapes[rng.below(shapes.size)].chars {
    if Sort.all.first_where(it => it.capital == "{letter}") is some(inner) {
      code.add(any_code(world, edit rng, inner, depth - 1))
    } else if letter == 'G' {
      code.add(any_route(world, edit rng, 0, false, rng.below(2)).code)
    } else if letter == 'C' {
      code.add(any_calibration(world, edit rng))
    } else {
      code.push_char(letter)
    }
  }

  code
}

// Writes a `let`. Half of them declare a type, which is often right but for its step.
pub fn any_line(world: World, edit rng: Rng, name: Str) -> Text {
  sort = Sort.all[rng.below(4)]
  depth = rng.below(4)
  var declared = world.any_label(edit rng, sort)
  if sort is :point | :direction and rng.below(8) == 0 {
    parts = List.filled_by(3, _ => any_code(world, edit rng, :number, depth))
    return "let {name}: {declared.text()} = ({parts.join(", ")})"
  }

  code = any_code(world, edit rng, sort, depth)
  bare = "let {name} = {code}"
  if rng.below(2) == 0 { return bare }
  if rng.below(2) == 0 and world.label_of(read_line(bare)) is some(actual) {
    is_rigid = world.is_rigid(actual.from, actual.to)
    declared = Label {
      ..actual,
      step: if is_rigid { declared.step } else { world.any_step(edit rng) },
    }

    if declared.start == declared.step or declared.step is none { declared.start = none }
  }

  "let {name}: {declared.text()} = {code}"
}

// A transform's code, and the frame at its other end.
data Route { code: Text, end: Int }

// Writes a transform whose frames meet, with no regard for steps. It leads from `start`, or to it.
fn any_route(world: World, edit rng: Rng, start: Int, leads_away: Bool, depth: Int) -> Route {
  if depth == 0 { return any_leg(world, edit rng, start, leads_away) }
  if rng.below(4) == 0 {
    back = any_route(world, edit rng, start, not leads_away, depth)
    return Route { code: "inverse({back.code})", end: back.end }
  }

  var codes = List<Text>(), end = start
  for _ in 0..2 + rng.below(2) {
    next = any_route(world, edit rng, end, leads_away, rng.below(depth))
    codes.push(next.code)
    end = next.end
  }

  if not leads_away { codes.reverse() }
  Route { code: "({codes.join(" then ")})", end }
}

// Writes a route whose ends are fixed to each other. It may cross a moving link and come back.
pub fn any_calibration(world: World, edit rng: Rng) -> Text {
  loop {
    start = rng.below(world.mounts.size)
    route = any_route(world, edit rng, start, true, rng.below(3))
    if world.is_rigid(start, route.end) { return route.code }
  }
}

fn any_leg(world: World, edit rng: Rng, start: Int, leads_away: Bool) -> Route {
  var known: List<(Text, Int, Int)> = world.values.filter_map((name, value) => {
    if value.label.sort is :transform {
      (copy name, value.label.from, value.label.to)
    } else {
      none
    }
  })

  for i in 1..world.mounts.size {
    known.push(("l{i}[{world.any_step(edit rng)}]", i, world.mounts[i].parent))
  }

  known.retain(((_, from, to)) => from == start or to == start)
  (code, source, destination) = known[rng.below(known.size)]
  (near, far) = if leads_away { (source, destination) } else { (destination, source) }
  if near == start {
    Route { code, end: far }
  } else {
    Route { code: "inverse({code})", end: near }
  }
}

// Writes an input and then some transforms, whose frames meet.
pub fn any_stages(world: World, edit rng: Rng, count: Int) -> List<Text> {
  input = "v{rng.below(12)}"
  var stages: List<Text> = [input]
  var end = world.values.get(input)?.label.to else panic("there are 12 inputs")
  for _ in 0..count {
    leg = any_leg(world, edit rng, end, true)
    stages.push(leg.code)
    end = leg.end
  }

  stages
}

// Writes an input and then some transforms, which make a pipeline that passes. If `has_stale`, some
// of its ordinary transforms are from the wrong step.
pub fn any_drive(world: World, edit rng: Rng, count: Int, has_stale: Bool = false) -> List<Text> {
  inputs = world.values.entry_list().filter(it => it.value.label.sort is not :number)
  input = inputs[rng.below(inputs.size)]
  var stages: List<Text> = [input.key]
  var label = input.value.label
  while stages.size <= count {
    leg = any_leg(world, edit rng, label.to, true)
    var next = world.label_of_code(leg.code)
    if has_stale and next.start is none and rng.below(2) == 0 { next.step = none }
    label = combined("then", label, next) else continue
    stages.push(leg.code)
  }

  stages
}

// Writes a pipeline, with parentheses around some runs of its stages. If `has_inverses`, some runs
// are written backward, inside `inverse`.
pub fn any_grouping(edit rng: Rng, stages: [Text], has_inverses: Bool = false) -> Text {
  if stages.size == 1 { return stages[0] }
  if has_inverses and rng.below(5) == 0 {
    return "inverse({any_grouping(edit rng, stages.reversed().map(it => turned(it)), has_inverses)})"
  }

  cut = 1 + rng.below(stages.size - 1)
  [stages[..cut], stages[cut..]]
    .map(run => {
      code = any_grouping(edit rng, run, has_inverses)
      if run.size > 1 and rng.below(2) == 0 { "({code})" } else { code }
    })
    .join(" then ")
}

// Writes a `let` of a route, or of a name that goes through one. Only its steps can be wrong.
pub fn any_route_line(world: World, edit rng: Rng, name: Str) -> Text {
  input = "v{rng.below(12)}"
  given = world.values.get(input)?.label else panic("there are 12 inputs")
  route = any_route(world, edit rng, given.to, true, 1 + rng.below(2))
  code = if given.is_vector() { "{input} then {route.code}" } else { route.code }
  sort: Sort = if given.is_vector() { given.sort } else { :transform }
  any_let(world, edit rng, name, Label { sort, from: given.to, to: route.end }, code)
}

// Like `any_route_line`, but its motions follow one another, so it's likelier to have a repair.
pub fn any_drive_line(world: World, edit rng: Rng, name: Str) -> Text {
  stages = any_drive(world, edit rng, 3 + rng.below(4), has_stale: true)
  given = world.label_of_code(stages[0])
  code = if given.is_vector() {
    "{stages[0]} then ({any_grouping(edit rng, stages[1..], has_inverses: true)})"
  } else {
    any_grouping(edit rng, stages, has_inverses: true)
  }

  to = world.label_of_code(stages[stages.size - 1]).to
  any_let(world, edit rng, name, Label { sort: given.sort, from: given.from, to }, code)
}

// Writes a `let` that may declare a type, with the sort and frames of `shape`, and any steps.
fn any_let(world: World, edit rng: Rng, name: Str, shape: Label, code: Str) -> Text {
  if rng.below(3) == 0 { return "let {name} = {code}" }

  if world.has_motions and not shape.is_vector() and rng.below(2) == 0 {
    return "let {name}: {world.any_motion(edit rng, shape.from, shape.to).text()} = {code}"
  }

  has_step = not world.is_rigid(shape.from, shape.to) or rng.below(3) > 0
  declared = Label { ..shape, step: if has_step { world.any_step(edit rng) } else { none } }
  "let {name}: {declared.text()} = {code}"
}
