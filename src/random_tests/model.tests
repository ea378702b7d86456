// A made-up world with real coordinates, and a plain model of what code about it means: its type,
// and the numbers that it gives. None of it uses the checker's rules.
import random { Rng }
import ../syntax { Expression, Span, WrittenStep, WrittenType }
import ./coordinates { Numbers, Pose, any_pose, any_triple, compute, prime, triple, unmoved }

// The model knows a step by how it's spelled. Some of these share a name, and some an offset.
const all_steps: List<Text> = ["0", "1", "2", "t-1", "t", "t+1", "u", "u+1"]

pub table Sort | capital: Str {
  point        | "P"
  direction    | "D"
  transform    | "T"
  number       | "N"
}

// The model's idea of a type. A vector's `from` and `to` are both its frame. Only a motion has a
// `start`, and its `step` is the second one.
pub data Label { sort: Sort, from: Int = 0, to: Int = 0, start: Text? = none, step: Text? = none }

pub fn Label.is_vector(self) -> Bool { @sort is :point | :direction }

pub fn Label.first_step(self) -> Text? { @start else @step }

pub fn Label.inverse(self) -> Label { leading(@to, @step, @from, @first_step()) }

fn leading(from: Int, start: Text?, to: Int, step: Text?) -> Label {
  Label { sort: :transform, from, to, start: if start == step { none } else { start }, step }
}

pub data Value { label: Label, numbers: Numbers }
pub data Mount { parent: Int, moves: Bool, poses: Map<Text, Pose> }

// The frames are f0, f1 and so on, the link above f1 is l1, and the inputs are v0, v1 and so on.
// `values` has those, and each `let` so far.
pub type World {
  pub readonly mounts: List<Mount>,
  step_names: List<Text>,          // in the order that they're declared
  pub readonly steps: List<Text>,  // those that its inputs and its code may write
  pub readonly has_motions: Bool,
  pub readonly values: Map<Text, Value> = Map(),
}

// In a frozen world, the links that are marked as moving happen not to move.
pub fn World.new(
  edit rng: Rng,
  is_frozen: Bool,
  step_count: Size = 3,
  has_motions: Bool = false,
) -> World {
  step_names: List<Text> = rng.sample<Text>(["t", "u"], rng.below(3))
  usable = all_steps.filter(step => step[0].is_digit() or step_names.has("{step[..1]}"))
  var world = World {
    mounts: [Mount { parent: 0, moves: false, poses: Map() }],
    step_names,
    steps: rng.sample(usable, step_count),
    has_motions,
  }

  for frame in 1..2 + rng.below(6) {
    moves = rng.below(2) == 0
    first = any_pose(edit rng)
    var poses = Map<Text, Pose>()
    for step in all_steps {
      poses[step] = if moves and not is_frozen { any_pose(edit rng) } else { first }
    }

    world.mounts.push(Mount { parent: rng.below(frame), moves, poses })
  }

  for i in 0..if has_motions { 18 } else { 12 } {
    label = world.any_label(edit rng, if i < 12 { Sort.all[i % 4] } else { :transform })
    step = label.step else "0"
    numbers: Numbers = match label.sort {
      :point => :point(any_triple(edit rng))
      :direction => :direction(any_triple(edit rng))
      :number => :number(rng.below(prime))
      :transform => :transform(
        world.pose(label.from, label.start else step).then(world.pose(label.to, step).inverse())
      )
    }

    world.values["v{i}"] = Value { label, numbers }
  }

  world
}

fn Mount.pose(self, step: Str) -> Pose { @poses.get(step) else panic("there's no step {step}") }

fn World.pose(self, frame: Int, step: Str) -> Pose {
  if frame == 0 { return unmoved }
  @mounts[frame].pose(step).then(@pose(@mounts[frame].parent, step))
}

// Lists the moving links between a frame and the root.
fn World.joints(self, frame: Int) -> List<Int> {
  if frame == 0 { return [] }
  above = @joints(@mounts[frame].parent)
  if @mounts[frame].moves { above + [frame] } else { above }
}

// Lists the frames from one to another. It only goes up until it's above the other.
pub fn World.way(self, from: Int, to: Int) -> List<Int> {
  if from == to { return [from] }
  if @is_below(to, from) {
    @way(from, @mounts[to].parent) + [to]
  } else {
    [from] + @way(@mounts[from].parent, to)
  }
}

// Writes the links that lead from one frame to another.
pub fn World.links(self, from: Int, to: Int, step: Str) -> List<Text> {
  way = @way(from, to)
  List.filled_by(way.size - 1, i => {
    child = max(way[i], way[i + 1])
    link = if @mounts[child].moves { "l{child}[{step}]" } else { "l{child}" }
    if child == way[i] { link } else { turned(link) }
  })
}

// Adds an `inverse` to a transform's name, or takes it off.
pub fn turned(stage: Str) -> Text {
  inner = stage.strip_prefix("inverse(") else return "inverse({stage})"
  inner.trim_suffix(")")
}

fn World.is_below(self, frame: Int, other: Int) -> Bool {
  frame != 0 and (@mounts[frame].parent == other or @is_below(@mounts[frame].parent, other))
}

pub fn World.is_rigid(self, a: Int, b: Int) -> Bool { @joints(a) == @joints(b) }

pub fn World.any_frame(self, edit rng: Rng) -> Int { rng.below(@mounts.size) }

pub fn World.any_step(self, edit rng: Rng) -> Text { @steps[rng.below(@steps.size)] }

pub fn World.any_label(self, edit rng: Rng, sort: Sort) -> Label {
  if sort is :number { return Label { sort } }
  from = rng.below(@mounts.size)
  to = if sort is :transform { rng.below(@mounts.size) } else { from }
  if @has_motions and sort is :transform and rng.below(2) == 0 {
    return @any_motion(edit rng, from, to)
  }

  has_step = not @is_rigid(from, to) or rng.below(3) > 0
  Label { sort, from, to, step: if has_step { @any_step(edit rng) } else { none } }
}

pub fn World.any_motion(self, edit rng: Rng, from: Int, to: Int) -> Label {
  start = @any_step(edit rng)
  leading(from, start, to, @any_step(edit rng))
}

pub fn Label.text(self) -> Text {
  when = if @step is some(step) { " at {step}" } else { "" }
  match @sort {
    :number => "number"
    :transform if @start is some(start) => "transform f{@from} at {start} -> f{@to}{when}"
    :transform => "transform f{@from} -> f{@to}{when}"
    else => "{@sort.name} in f{@from}{when}"
  }
}

pub fn World.declarations(self) -> List<Text> {
  var lines: List<Text> = ["frame f0"]
  for i in 1..@mounts.size {
    mobility = if @mounts[i].moves { "moving" } else { "fixed" }
    lines.push("frame f{i} in f{@mounts[i].parent} {mobility} as l{i}")
  }

  for name in @step_names { lines.push("step {name}") }
  for name, value in @values {
    if name.starts_with("v") { lines.push("input {name}: {value.label.text()}") }
  }

  lines
}

pub fn World.without_fixed_steps(self, take code: Text) -> Text {
  for i, mount in @mounts {
    if mount.moves { continue }
    for step in @steps { code = code.replace("l{i}[{step}]", "l{i}") }
  }

  code
}

pub data Line { text: Text, name: Text, declared: Label?, value: Expression }

pub fn read_line(text: Str) -> Line {
  some(:let(name, written, value)) = syntax.parse(text) else panic("it's a let")
  Line { text, name: name.text, declared: written.map(label_from), value }
}

fn label_from(written: WrittenType) -> Label {
  step = written.step.map(spelling)
  match written.shape {
    :number => Label { sort: :number }
    :vector(kind, frame) => {
      sort: Sort = if kind is :point { :point } else { :direction }
      Label { sort, from: index_in(frame.text), to: index_in(frame.text), step }
    }
    :transform(from, to) => Label {
      sort: :transform,
      from: index_in(from.text),
      to: index_in(to.text),
      step,
    }
    :motion(from, start, to, end) =>
      leading(index_in(from.text), spelling(start), index_in(to.text), spelling(end))
  }
}

// Makes a valid line's value one that later lines can use.
pub fn World.learn(edit self, line: Line) {
  label = @label_of(line) else panic("the model refuses {line.text}")
  @values[line.name] = Value { label, numbers: @run(line) }
}

// Returns the inputs and `let`s that a line uses, each time that it does.
pub fn World.names_in(self, line: Line) -> List<(Text, Label)> {
  line.text[line.value.span.start..].split_in(separators)
    .filter_map(word => (copy word, try @values.get(word)?.label))
}

const separators = ascii_set(" (),-")

// Returns whether a line declares a motion, names one or calls `motion`.
pub fn World.has_motion(self, line: Line) -> Bool {
  line.declared?.start is not none
    or line.text.contains("motion(")
    or @names_in(line).any(((_, label)) => label.start is not none)
}

fn index_in(name: Str) -> Int {
  name[1..].to_int() else panic("each name ends with its index")
}

pub fn spelling(step: WrittenStep) -> Text {
  base = step.base else return "{step.offset}"
  match step.offset.sign() {
    0 => base.text
    1 => "{base.text}+{step.offset}"
    else => "{base.text}-{-step.offset}"
  }
}

// What each operation gives. No others are allowed.
const operations = Map.of_pairs<Text, Sort>([
  ("P then T", :point),
  ("D then T", :direction),
  ("T then T", :transform),
  ("inverse T", :transform),
  ("T motion T", :transform),
  ("P + D", :point),
  ("D + P", :point),
  ("P - D", :point),
  ("P - P", :direction),
  ("D + D", :direction),
  ("D - D", :direction),
  ("D cross D", :direction),
  ("negate D", :direction),
  ("D * N", :direction),
  ("N * D", :direction),
  ("D / N", :direction),
  ("unit D", :direction),
  ("N + N", :number),
  ("N - N", :number),
  ("N * N", :number),
  ("N / N", :number),
  ("negate N", :number),
  ("D dot D", :number),
  ("length D", :number),
  ("hold P", :point),
  ("hold D", :direction),
  ("hold T", :transform),
])

fn sort_after(left: Sort, operator: Str, right: Sort) -> Sort? {
  operations.get("{left.capital} {operator} {right.capital}")
}

// Returns none if some operand is of the wrong sort, whatever its frame or step.
pub fn World.sort_of(self, expression: Expression) -> Sort? {
  match expression.form {
    :number(_) => :number
    :name(name, _) => @values.get(name.text)?.label.sort else :transform
    :group(inner) => @sort_of(inner)
    :coordinates(_) => none
    :call(function, inner) => operations.get("{function.name} {(try @sort_of(inner)).capital}")
    :product(operator, left, right) =>
      sort_after(try @sort_of(left), operator.symbol, try @sort_of(right))
    :motion(first, second) => sort_after(try @sort_of(first), "motion", try @sort_of(second))
    :series(first, terms) => {
      var sort = try @sort_of(first)
      for term in terms {
        sort = try sort_after(sort, term.operator.symbol, try @sort_of(term.operand))
      }

      sort
    }
  }
}

pub fn World.has_right_sorts(self, line: Line) -> Bool {
  if line.value.form is :coordinates(parts) { return parts.all(part => @sort_of(part) == :number) }

  @sort_of(line.value) is some(sort) and sort == (line.declared?.sort else sort)
}

// Returns the type of a line's name by the spec's rules, or none if the line breaks one.
pub fn World.label_of(self, line: Line) -> Label? {
  if not @has_right_sorts(line) { return none }
  declared = line.declared else return @label(line.value)
  if line.value.form is :coordinates(parts) {
    return if parts.all(part => @label(part) is not none) { declared } else { none }
  }

  actual = try @label(line.value)
  if @fits(actual, declared) { declared } else { none }
}

pub fn World.label_of_code(self, code: Str) -> Label {
  @label_of(read_line("let x = {code}")) else panic("the model refuses {code}")
}

pub fn World.fits(self, actual: Label, declared: Label) -> Bool {
  var readings: List<Label> = [Label { ..actual, step: actual.step else declared.step }]
  if @is_rigid(actual.from, 0) { readings.push(Label { ..actual, start: none }) }
  if @is_rigid(actual.to, 0) {
    readings.push(Label { ..actual, start: none, step: actual.first_step() })
  }

  readings.has(declared)
}

// Returns the type of an expression whose sorts are right, or none if its frames or steps aren't.
pub fn World.label(self, expression: Expression) -> Label? {
  match expression.form {
    :number(_) => Label { sort: :number }
    :name(name, written) => {
      if @values.get(name.text) is some(value) { return value.label }
      i = index_in(name.text)
      step: Text? = if @mounts[i].moves { spelling(try written) } else { none }
      Label { sort: :transform, from: i, to: @mounts[i].parent, step }
    }
    :group(inner) | :call(:negate | :unit, inner) => @label(inner)
    :call(:inverse, inner) => @label(inner).map(it => it.inverse())
    :call(:length, inner) => @label(inner).map(_ => Label { sort: :number })
    :call(:hold, inner) => {
      held = try @label(inner)
      can_stay =
        held.start is none and @is_rigid(held.to, if held.is_vector() { 0 } else { held.from })
      if can_stay { Label { ..held, step: none } } else { none }
    }
    :product(operator, left, right) =>
      combined(operator.symbol, try @label(left), try @label(right))
    :motion(first, second) => {
      (p, q) = (try @label(first), try @label(second))
      are_poses = [p, q].all(it => it.start is none and it.step is not none and @is_rigid(it.to, 0))
      if are_poses and p.to == q.to { leading(p.from, p.step, q.from, q.step) } else { none }
    }
    :series(first, terms) => {
      var label = try @label(first)
      for term in terms {
        label = try combined(term.operator.symbol, label, try @label(term.operand))
      }

      label
    }
    else => panic("random code has no other forms")
  }
}

pub fn steps_meet(a: Label, b: Label) -> Bool {
  a.step is none or b.step is none or a.step == b.first_step()
}

pub fn combined(operator: Str, a: Label, b: Label) -> Label? {
  if b.sort is :number { return a }
  if a.sort is :number { return b }
  if a.to != b.from or not steps_meet(a, b) { return none }

  sort = try sort_after(a.sort, operator, b.sort)
  if sort is :number { return Label { sort } }
  step = b.step else a.step
  if sort is :transform {
    return leading(a.from, a.first_step() else b.first_step(), b.to, step)
  }

  Label { sort, from: b.to, to: b.to, step }
}

// Code that has to be about one moment, with the steps that it writes or uses.
pub data Stretch {
  span: Span,
  steps: Set<Text> = Set(),
  outer: Int = 0,       // the position of the stretch that it's in
  held: Label? = none,  // for a `hold`, the type of its argument
  sort: Sort? = none,   // for any but the whole line's
}

// Returns the whole line's stretch, and then one for each `hold`, `length` or `dot` in it.
pub fn World.stretches(self, line: Line) -> List<Stretch> {
  var found: List<Stretch> = [Stretch { span: line.value.span }]
  if line.declared?.step is some(step) { found[0].steps.add(step) }
  @gather(line.value, 0, edit found)
  found
}

fn World.gather(self, expression: Expression, outer: Int, edit found: List<Stretch>) {
  is_apart = expression.form is :call(:hold | :length, _) | :product(:dot, _, _)
  own = if is_apart { found.size } else { outer }
  if is_apart {
    held = if expression.form is :call(:hold, inner) { @label(inner) } else { none }
    found.push(Stretch { span: expression.span, outer, held, sort: @sort_of(expression) })
  }

  match expression.form {
    :group(inner) | :call(_, inner) => @gather(inner, own, edit found)
    :coordinates(parts) => for part in parts { @gather(part, own, edit found) }
    :product(_, left, right) | :motion(left, right) => {
      @gather(left, own, edit found)
      @gather(right, own, edit found)
    }
    :series(first, terms) => {
      @gather(first, own, edit found)
      for term in terms { @gather(term.operand, own, edit found) }
    }
    else => if @label(expression)?.step is some(step) { found[own].steps.add(step) }
  }
}

// The numbers that random code may write.
pub const literals: List<Text> = ["2", "0.5", "1e3", "2.5E+1", "7e-2"]

// Computes as a simulator would, without looking at frames.
pub fn World.run(self, line: Line) -> Numbers { @evaluate_line(line, none) }

// Works out where the result really is, in the root's coordinates. Every input is placed there
// first, so transforms have nothing left to do.
pub fn World.truth(self, line: Line, step: Text) -> Numbers { @evaluate_line(line, step) }

fn World.evaluate_line(self, line: Line, true_at: Text?) -> Numbers {
  (:coordinates(parts), some(label)) =
    (line.value.form, line.declared) else return @evaluate(line.value, true_at)
  [:number(x), :number(y), :number(z)] =
    parts.map(part => @evaluate(part, true_at)) else panic("coordinates are three numbers")
  written = triple(x, y, z)
  numbers: Numbers = if label.sort is :point { :point(written) } else { :direction(written) }
  if true_at is some(step) { @placed(numbers, label, step) } else { numbers }
}

fn World.evaluate(self, expression: Expression, true_at: Text?) -> Numbers {
  match expression.form {
    :number(text) => :number(2 + (literals.find(text) else panic("{text} was never written")))
    :name(name, written) => {
      value = @values.get(name.text) else {
        pose = @mounts[index_in(name.text)].pose(written.map(spelling) else "0")
        return :transform(if true_at is none { pose } else { unmoved })
      }

      step = true_at else return value.numbers
      @placed(value.numbers, value.label, step)
    }
    :group(inner) => @evaluate(inner, true_at)
    :call(:negate, inner) => compute("*", @evaluate(inner, true_at), :number(-1))
    :call(:unit, inner) => {
      direction = @evaluate(inner, true_at)
      compute("/", direction, compute("dot", direction, direction))  // `length` is squared too.
    }
    :call(:inverse, inner) => {
      :transform(pose) = @evaluate(inner, true_at) else panic("it's a transform")
      :transform(pose.inverse())
    }
    :call(:hold, inner) => @evaluate(inner, true_at.map(step => @label(inner)?.step else step))
    :call(:length, inner) => {
      // It's left squared, so that it stays a whole number.
      direction = @evaluate(inner, true_at.map(step => @label(inner)?.step else step))
      compute("dot", direction, direction)
    }
    :product(operator, left, right) => {
      own = true_at.map(step => @label(left)?.step else @label(right)?.step else step)
      compute(operator.symbol, @evaluate(left, own), @evaluate(right, own))
    }
    :motion(first, second) => {
      :transform(pose) = @evaluate(second, true_at) else panic("it's a transform")
      compute("then", @evaluate(first, true_at), :transform(pose.inverse()))
    }
    :series(first, terms) => {
      // What has no step is taken from where it is when the first motion starts.
      start = terms.filter_map(term => @label(term.operand)?.start).first()
      var value = @evaluate(first, true_at.map(step => start else step))
      for term in terms {
        value = compute(term.operator.symbol, value, @evaluate(term.operand, true_at))
      }

      value
    }
    else => panic("random code has no other forms")
  }
}

// Puts labeled numbers in the root's coordinates, at `step` if the label has none of its own.
pub fn World.placed(self, numbers: Numbers, label: Label, step: Text) -> Numbers {
  when = label.step else step
  match numbers {
    :number(_) => numbers
    :transform(pose) => :transform(
      @pose(label.from, label.start else when).inverse().then(pose).then(@pose(label.to, when))
    )
    else => compute("then", numbers, :transform(@pose(label.to, when)))
  }
}
