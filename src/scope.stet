// The names that have been declared so far. A name is declared once, so a transform that a repair
// suggests can never have been hidden by something else.
import ./frames { Frame, Hop, Link, Tree }
import ./problems { Stop, stop }
import ./syntax { Mounting, Name, WrittenStep, WrittenType }
import ./types { Motion, Step, Time, Transform, Type, Vector }

pub table Role | noun: Str {
  frame        | "a frame"
  step         | "a time step"
  value        | "a value"
}

pub type Value = link(Hop) | typed(Type)

type Meaning = frame(Frame) | step | value(Value) | refused

pub type Scope {
  pub readonly tree: Tree,
  meanings: Map<Text, Meaning>,
  pub readonly latest_step: Step = Step { base: none, offset: 0 },
}

pub fn Scope.new() -> Scope { Scope { tree: Tree.new(), meanings: Map() } }

pub fn Scope.check_unused(self, name: Name) {
  if @meanings.has(name.text) { fail stop(name.span, "`{name.text}` is already declared") }
}

pub fn Scope.declare_step(edit self, name: Name) {
  @check_unused(name)
  @meanings[name.text] = :step
  @latest_step = Step { base: Frozen.of(name.text), offset: 0 }
}

pub fn Scope.declare_value(edit self, name: Name, take declared: Type) {
  @check_unused(name)
  @meanings[name.text] = :value(:typed(declared))
}

pub fn Scope.declare_root(edit self, name: Name) {
  @check_unused(name)
  if @tree.has(frames.root) {
    root = @tree.name(frames.root)
    help = "name its parent, as in `frame {name.text} in {root} fixed`"
    fail stop(name.span, "the frames form one tree, whose root is already {root}", [:help(help)])
  }

  @tree.add_root(name.text)
  @meanings[name.text] = :frame(frames.root)
}

// Declares a frame, and the transform from it to its parent.
pub fn Scope.declare_frame(edit self, name: Name, mounting: Mounting) {
  link = link_name(name, mounting)
  @check_unused(name)
  parent = @frame(mounting.parent)
  @check_unused(link)
  if link.text == name.text {
    fail stop(link.span, "`{link.text}` is already the frame's name")
  }

  frame = @tree.add(name.text, Link { parent, mobility: mounting.mobility, name: link.text })
  @meanings[name.text] = :frame(frame)
  @meanings[link.text] = :value(:link(Hop { from: frame, to: parent }))
}

pub fn link_name(frame: Name, mounting: Mounting) -> Name {
  mounting.link_name else Name { text: "{frame.text}_to_{mounting.parent.text}", span: frame.span }
}

// Notes that a name's declaration was refused, so that its uses aren't reported as well.
pub fn Scope.refuse(edit self, name: Name) {
  if not @meanings.has(name.text) { @meanings[name.text] = :refused }
}

pub spec fn Scope.has_refusal(self) -> Bool {
  any _, meaning in @meanings { meaning is :refused }
}

// Explains why a name can't be used in this role.
fn Scope.misuse(self, name: Name, wanted: Role) -> Stop {
  actual: Role = match @meanings.get(name.text) {
    none => return stop(name.span, "`{name.text}` hasn't been declared as {wanted.noun}")
    some(:refused) => return :inherited
    some(:frame(_)) => :frame
    some(:step) => :step
    some(:value(_)) => :value
  }

  stop(name.span, "`{name.text}` is {actual.noun}, not {wanted.noun}")
}

pub fn Scope.frame(self, name: Name) -> Frame {
  some(:frame(frame)) = @meanings.get(name.text) else fail @misuse(name, :frame)
  frame
}

// Returns the type of an `input` or a `let`.
pub spec fn Scope.type_named(self, name: Text) -> Type? {
  if @meanings.get(name) is some(:value(:typed(type_of))) { type_of } else { none }
}

pub fn Scope.value(self, name: Name) -> Value {
  claim if @type_named(name.text) is some(type_of) { succeeds and result == :typed(type_of) }

  some(:value(value)) = @meanings.get(name.text) else fail @misuse(name, :value)
  value
}

// Returns the source and destination, if the name is a transform's.
pub fn Scope.ends_of(self, name: Name) -> (Frame, Frame)? {
  match @meanings.get(name.text) {
    some(:value(:link(hop))) => (hop.from, hop.to)
    some(:value(:typed(:transform(transform)))) => (transform.source, transform.destination)
    some(:value(:typed(:motion(motion)))) => (motion.source, motion.destination)
    else => none
  }
}

pub fn Scope.motion_named(self, name: Name) -> read Motion? {
  if @meanings.get(name.text) is some(:value(:typed(:motion(motion)))) { motion } else { none }
}

// Returns a value's first step, or the one that's written on a moving link. A mistake gives none.
pub fn Scope.step_of(self, name: Name, written: WrittenStep?) -> Step? {
  match @meanings.get(name.text) {
    some(:value(:typed(value))) if value.start_time() is :at(step) => step
    some(:value(:link(hop))) if @tree.link(hop).mobility is :moving => {
      @step(try written) catch _ { return none }
    }
    else => none
  }
}

// Returns the step that's written on a name, if it's a fixed link's. A mistake gives none.
pub fn Scope.step_on_fixed_link(self, name: Name, written: WrittenStep) -> Step? {
  some(:value(:link(hop))) = @meanings.get(name.text) else return none
  if @tree.link(hop).mobility is :moving { return none }
  @step(written) catch _ { return none }
}

pub fn Scope.step(self, written: WrittenStep) -> Step {
  base = written.base else return Step { base: none, offset: written.offset }
  if @meanings.get(base.text) is not some(:step) { fail @misuse(base, :step) }
  Step { base: Frozen.of(base.text), offset: written.offset }
}

// Returns the type that's written, or none if one of its names isn't a frame or a step as it should
// be.
spec fn Scope.meaning_of(self, written: WrittenType) -> Type? {
  time: Time = match written.step {
    none => :always
    some(given) => if @step(given) returns step { :at(step) } else { return none }
  }

  match written.shape {
    :number => :number
    :vector(kind, name) => if @frame(name) returns frame {
      :vector(Vector { kind, frame, time })
    } else {
      none
    }
    :transform(from, to) => if @frame(from) returns source and @frame(to) returns destination {
      :transform(Transform { source, destination, time })
    } else {
      none
    }
    :motion(from, first, to, second) => if @frame(from) returns source
        and @step(first) returns start
        and @frame(to) returns destination
        and @step(second) returns end {
      types.between(source, start, destination, end)
    } else {
      none
    }
  }
}

pub fn Scope.resolve(self, written: WrittenType) -> Type {
  // Nobody can declare that a transform across a moving link holds at all times.
  claim if succeeds { not result.lacks_step(@tree) }
  claim if succeeds {
    (result is :transform(_) | :motion(_))
      == (written.shape is :transform(_, _) | :motion(_, _, _, _))
  }

  // Any other type may be declared, and it means what it says.
  claim if @meaning_of(written) is some(meant) and not meant.lacks_step(@tree) {
    succeeds and result == meant
  } else {
    fails
  }

  time: Time = if written.step is some(step) { :at(@step(step)) } else { :always }
  resolved: Type = match written.shape {
    :number => :number
    :vector(kind, frame) => :vector(Vector { kind, frame: @frame(frame), time })
    :transform(source, destination) =>
      :transform(Transform { source: @frame(source), destination: @frame(destination), time })
    :motion(source, start, destination, end) =>
      types.between(@frame(source), @step(start), @frame(destination), @step(end))
  }

  if resolved.lacks_step(@tree) {
    help = "write `{resolved.describe(@tree)} at STEP`"
    fail stop(written.span, "this transform crosses a moving link, so it needs a time step", [
      :help(help),
    ])
  }

  resolved
}
