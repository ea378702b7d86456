// Checks, on random programs, what a repair may do to the code that I wrote, and that it tells me.
import random
import ../helpers { says }
import ../problems { Note, Problem }
import ../syntax { Expression, Span }
import ./model { Label, Line, World, read_line, spelling, steps_meet }
import ./programs { Program, Trial, any_program, checker_for }
import ./writers { any_drive_line }

fn is_within(inner: Span, outer: Span) -> Bool {
  outer.start <= inner.start and inner.end <= outer.end
}

// A link or a named transform, where it's used.
data Use { name: Text, step: Text?, is_inverted: Bool, span: Span }

fn Use.is_link(self) -> Bool { @name.starts_with("l") }

fn Use.code(self) -> Text {
  if @step is some(step) { "{@name}[{step}]" } else { @name }
}

fn Use.text(self) -> Text { "{@name} {@step else "-"} {@is_inverted}" }

data Parts {
  transforms: List<Use> = [],
  inverted: List<Span> = [],   // the argument of each `inverse`, and the second of each `motion`
  followers: List<Span> = [],  // the operand after each `then`
  held: List<Span> = [],       // each `hold` of a transform
  rest: List<Text> = [],       // all else but `then`, `hold`, `motion` and groups, in postfix order
}

fn parts_of(world: World, expression: Expression) -> Parts {
  var parts = Parts {}
  parts.gather(world, expression)
  parts
}

fn Parts.gather(edit self, world: World, expression: Expression) {
  match expression.form {
    :number(text) => @rest.push(text)
    :name(name, step) => if world.sort_of(expression) == :transform {
      @transforms.push(Use {
        name: name.text,
        step: step.map(spelling),
        is_inverted: @is_inverted_at(name.span),
        span: name.span,
      })
    } else {
      @rest.push(name.text)
    }
    :group(inner) => @gather(world, inner)
    :call(:hold, inner) => {
      if world.sort_of(inner) == :transform { @held.push(expression.span) }
      @gather(world, inner)
    }
    :call(:inverse, inner) => {
      @inverted.push(inner.span)
      @gather(world, inner)
    }
    :call(function, inner) => {
      @gather(world, inner)
      @rest.push(function.name)
    }
    :coordinates(numbers) => for number in numbers { @gather(world, number) }
    :product(operator, left, right) => {
      @gather(world, left)
      @gather(world, right)
      @rest.push(operator.name)
    }
    :motion(first, second) => {
      @gather(world, first)
      @inverted.push(second.span)
      @gather(world, second)
    }
    :series(first, terms) => {
      @gather(world, first)
      for term in terms {
        if term.operator is :then { @followers.push(term.operand.span) }
        @gather(world, term.operand)
        if term.operator is not :then { @rest.push(term.operator.name) }
      }
    }
  }
}

fn Parts.is_inverted_at(self, span: Span) -> Bool {
  @inverted.count(argument => is_within(span, argument)) % 2 == 1
}

// Returns whether something is underlined, and not just as a piece of a held transform that is.
fn Parts.is_exposed(self, span: Span, problem: Problem) -> Bool {
  is_within(span, problem.span)
    and not @held.any(it => is_within(it, problem.span) and is_within(span, argument_of(it)))
}

fn Parts.remove_within(edit self, span: Span) {
  @transforms.retain(it => not is_within(it.span, span))
  @held.retain(it => not is_within(it, span))
}

// Removes the whole of the underlined `hold` that has this code, now that it's been repaired.
fn Parts.remove_held(edit self, world: World, code: Str, problem: Problem) {
  named = parts_of(world, read_line("let x = {code}").value)
  whole = @held.first_where(
    span => @is_exposed(span, problem)
      and @held.count(it => is_within(it, span)) == named.held.size
      and codes(@transforms.filter(it => is_within(it.span, argument_of(span))))
        == codes(named.transforms)
  ) else panic("{code} isn't underlined")
  @remove_within(argument_of(whole))
  @held.retain(it => it != whole)
}

fn argument_of(hold: Span) -> Span { Span { start: hold.start + "hold(".size, end: hold.end - 1 } }

fn codes(transforms: [Use]) -> List<Text> { transforms.map(it => it.code()).sorted() }

// Returns the part that a note gives up, if it names one.
fn part_named_by(note: Note) -> Text? {
  :help(text) = note else return none
  (try text.strip_prefix("`")).cut('`').0
}

// Like `says`, but only counts a note about all that's underlined.
fn says_of_whole(problem: Problem, words: Str) -> Bool {
  problem.notes.any(
    note => note is :help(text)
      and text.contains(words)
      and part_named_by(note) is none
      and not text.contains("the next transform")
  )
}

fn replaces(problem: Problem) -> Bool { says_of_whole(problem, "replace it") }

// Whether I'm told that what's underlined is gone.
fn removes(problem: Problem) -> Bool { says_of_whole(problem, "so leave ") or replaces(problem) }

// If a problem underlines the first of two transforms, returns where the second is.
fn Parts.second_in(self, problem: Problem) -> Span? {
  if not problem.message.contains(" is followed by ") or @followers.has(problem.span) {
    return none
  }

  @followers.first_where(it => it.start > problem.span.end)
}

fn links_in(world: World, note: Note) -> List<Use> {
  :chain(_, code) = note else return []
  parts_of(world, read_line("let x = {code}").value).transforms
}

// Returns the links in a problem's `chain:` lines.
fn suggested(world: World, problem: Problem) -> List<Use> {
  problem.notes.flat_map(note => links_in(world, note))
}

// Does what a problem's notes say to do, and returns the transforms that go with the underline.
fn Parts.follow(edit self, world: World, problem: Problem) -> List<Use> {
  is_removal = removes(problem) or problem.message.ends_with("needs a time step")
  removed = @transforms.filter(it => is_removal and is_within(it.span, problem.span))
  if is_removal { @remove_within(problem.span) }
  mended = @second_in(problem) else problem.span
  if says(problem.notes, "leave the next transform out")
      or says(problem.notes, "the next transform isn't on") {
    @remove_within(mended)
  }

  // A chain takes the place of the part that was just named, or else goes beside the underline.
  var replaced: Use? = none, beside = List<Use>()
  for note in problem.notes {
    if replaced.take() is some(part) {
      @insert(links_in(world, note), part.span, part.is_inverted)
    } else if part_named_by(note) is some(code) and code.starts_with("hold(") {
      @remove_held(world, code, problem)
    } else if part_named_by(note) is some(code) {
      at = @transforms.find_where(it => it.code() == code and @is_exposed(it.span, problem))
        else panic("{code} isn't underlined")
      part = @transforms.remove(at)
      if note is :help(text) and text.ends_with("replace it") { replaced = part }
    } else {
      beside += links_in(world, note)
    }
  }

  if says(problem.notes, "needs inverting") {
    turned = if says_of_whole(problem, "needs inverting") { problem.span } else { mended }
    for edit it in @transforms {
      if is_within(it.span, turned) { it.is_inverted = not it.is_inverted }
    }
  }

  @insert(beside, problem.span, @is_inverted_at(problem.span))
  removed
}

fn Parts.insert(edit self, links: [Use], span: Span, is_inverted: Bool) {
  for link in links {
    @transforms.push(Use { ..link, is_inverted: link.is_inverted != is_inverted, span })
  }
}

fn measured(transforms: [Use]) -> List<Text> {
  transforms.filter(it => not it.is_link()).map(it => it.text())
}

test "a repaired line is my line, with just the changes that its notes list" (
  seed: u32,
  has_motions: Bool,
) {
  Program { world, trials, .. } = any_program(seed, has_motions: has_motions)
  for Trial { written, verdict, repaired } in trials {
    line = repaired else continue
    var told = parts_of(world, written.value)
    for problem in verdict.problems { _ = told.follow(world, problem) }

    actual = parts_of(world, line.value)
    expect line.name == written.name and actual.rest == told.rest
    expect actual.held.size == told.held.size
    expect actual.transforms.map(it => it.text()).sorted()
      == told.transforms.map(it => it.text()).sorted()
    if not verdict.problems.any(problem => says(problem.notes, "swap them")) {
      expect measured(actual.transforms) == measured(told.transforms)
    }

    // The declared type is kept too, though it may be given a step that it lacks.
    step = line.declared?.step
    expect line.declared == written.declared.map(it => Label { ..it, step: it.step else step })
    if step != written.declared?.step {
      expect verdict.problems.any(it => says(it.notes, "so declare it with `at {step else ""}`"))
    }
  }
}

// Returns the two types in a message, which has `middle` between them.
fn types_in(message: Str, start: Str, middle: Str) -> (Label, Label)? {
  (first, second) = (try message.cut_text(start).1).cut_text(middle)
  (try read_line("let x: {first} = 0").declared, try read_line("let x: {try second} = 0").declared)
}

// Returns the frame that a problem's chains leave the value in.
fn frame_after(world: World, problem: Problem, value: Label) -> Int {
  some(:chain(_, code)) = problem.notes.last_where(it => it is :chain(_, _)) else return value.to
  world.label_of(read_line("let x = {code}"))?.to else panic("the model refuses the chain {code}")
}

// Returns the step that a repaired value has when it goes between two frames. One that's held
// changes steps on the ground, so it still has its old one on the way there.
fn step_between(world: World, problem: Problem, value: Label, from: Int, to: Int) -> Text? {
  if world.is_rigid(to, 0) and not world.is_rigid(from, 0) { return value.step }
  for note in problem.notes {
    if note is :assumption(text) and text.cut_text(" and ").1 is some(until) { return until }
  }

  value.step
}

test "a transform that I'm told to replace has a chain in its place, and a different one" (
  seed: u32,
) {
  Program { world, trials, .. } = any_program(seed)
  for Trial { written, verdict, .. } in trials {
    for problem in verdict.problems.filter(replaces) {
      if parts_of(world, written.value).second_in(problem) is not none {
        :chain(_, links) = problem.notes[1] else panic("nothing replaces the first transform")
        expect links != written.text[problem.span.start..problem.span.end]
        continue
      }

      some(:chain(_, code)) = problem.notes.last_where(it => it is :chain(_, _))
        else panic("nothing replaces the transform in `{written.text}`")
      expect code != written.text[problem.span.start..problem.span.end]
      if types_in(problem.message, ": a ", " is followed by a ") is some((value, _)) {
        expect frame_after(world, problem, value) != value.to
      }
    }
  }
}

test "a measured transform or a step of mine is only given up if it can't be used" (
  seed: u32,
  has_motions: Bool,
) {
  Program { world, trials, .. } = any_program(seed, has_motions: has_motions)
  for Trial { written, verdict, repaired } in trials {
    if repaired is none { continue }
    var told = parts_of(world, written.value)
    for problem in verdict.problems {
      loses_data = not measured(told.follow(world, problem)).is_empty()
      if not removes(problem) { continue }
      new_steps = suggested(world, problem).filter_map(link => link.step)

      if types_in(problem.message, "expected a ", ", but this is a ") is some((declared, mine)) {
        is_stale = mine.step is not none and mine.step != declared.step
        needs_step = declared.step is none and not world.is_rigid(mine.from, declared.from)
        expect is_stale or needs_step or not loses_data
        expect new_steps.all(step => step == declared.step)
        continue
      }

      (value, mine) = types_in(problem.message, ": a ", " is followed by a ")
        else panic("only a pipeline or a declared type loses a transform")
      if told.second_in(problem) is not none {
        // The first of two transforms only gives way to the step of the second.
        expect not steps_meet(value, mine)
        expect new_steps.all(step => step == mine.first_step())
        continue
      }

      to = frame_after(world, problem, value)
      used_at =
        step_between(world, problem, value, if to == mine.to { mine.from } else { mine.to }, to)
      is_stale = used_at is not none and mine.step is not none and used_at != mine.step
      is_there = value.to == mine.to and to == mine.to
      expect is_stale or is_there or not loses_data

      // My step only gives way to that of what goes through the transform.
      if mine.step is not none {
        expect new_steps.all(step => step == mine.step or step == value.step)
      }
    }
  }
}

test "a part is only replaced if it's stale, and by the links on its own way" (seed: u32) {
  Program { world, trials, .. } = any_program(seed)
  for problem in trials.flat_map(trial => trial.verdict.problems) {
    for i, note in problem.notes {
      code = part_named_by(note) else continue
      part = world.label_of_code(code)
      var way = world.way(part.from, part.to)
      declared = types_in(problem.message, "expected a ", ", but this is a ")?.0
      if declared is some(Label { step: none, from, .. }) {
        way.retain(frame => world.is_rigid(frame, from))
      }

      if way.size < 2 {
        expect note is :help(text) and text.ends_with("so leave it out")
        expect part.step is not none or way.is_empty()
        continue
      }

      expect note == :help("`{code}` is only valid at {part.step else "?"}, so replace it")
      :chain(_, links) = problem.notes[i + 1] else panic("nothing replaces {code}")
      chain = world.label_of_code(links)
      expect world.way(chain.from, chain.to) == way and chain.step != part.step
    }
  }
}

// This doesn't go by the notes, so no reason that they give can excuse a loss.
test "where only steps are wrong, each measured transform that can be used is kept" (
  seed: u32,
  has_motions: Bool,
) {
  program = any_program(seed, has_motions: has_motions)
  world = program.world
  for Trial { written, verdict, repaired } in program.routes() {
    line = repaired else continue

    // A repair that swaps, inverts or adds a motion changes the needed steps. The next test follows
    // those.
    if world.has_motion(line) {
      if verdict.problems.any(
        it => says(it.notes, "swap them") or says(it.notes, "needs inverting")
      ) {
        continue
      }

      expect stepless_in(world, line) == stepless_in(world, written)
      if verdict.problems.any(it => says(it.notes, "join them")) { continue }

      needed = usable_legs(legs_of(world, written.value, []), written.declared)
      for leg in needed {
        expect world.names_in(line).count(((name, _)) => name == leg.name)
          >= needed.count(it => it.name == leg.name)
      }
    } else {
      expect usable_in(world, written, line) == usable_in(world, written, written)
    }
  }
}

fn stepless_in(world: World, line: Line) -> List<Text> {
  world.names_in(line).filter(((_, label)) => label.step is none).map(((name, _)) => name).sorted()
}

// Returns the measured transforms in `line` that can be used for what `written` asks.
fn usable_in(world: World, written: Line, line: Line) -> List<Text> {
  vector = parts_of(world, written.value).rest.first().map(name => world.label_of_code(name))
  needed = vector?.step else written.declared?.step
  measured(parts_of(world, line.value).transforms.filter(it => {
    label = world.label_of(read_line("let x = {it.name}")) else return false

    // A transform that's declared with no step can't cross a moving link to get to it.
    is_out_of_reach = written.declared is some(Label { sort: :transform, step: none, from, .. })
      and not world.is_rigid(from, label.from)
    (label.step is none or label.step == needed) and not is_out_of_reach
  }))
}

// A name in a route, with its type in the direction that it's passed through.
data Leg { name: Text = "", is_measured: Bool = false, label: Label, span: Span }

fn Parts.has(self, leg: Leg) -> Bool {
  @transforms.any(it => it.span == leg.span and it.name == leg.name)
}

fn backward(legs: [Leg]) -> List<Leg> {
  legs.reversed().map(leg => Leg { ..leg, label: leg.label.inverse() })
}

// Lists a route's legs in the order that they're passed through, once any swaps, inversions and
// joins in `done` have been made.
fn legs_of(world: World, route: Expression, done: [Problem]) -> List<Leg> {
  match route.form {
    :name(name, _) => {
      label = world.label(route) else panic("a route's links have steps")
      is_measured = not label.is_vector() and not name.text.starts_with("l")
      [Leg { name: name.text, is_measured, label, span: name.span }]
    }
    :group(inner) => legs_of(world, inner, done)
    :call(:inverse, inner) => backward(legs_of(world, inner, done))
    :series(first, terms) => {
      var legs = legs_of(world, first, done), before = first.span
      for term in terms {
        next = legs_of(world, term.operand, done)
        legs = match done.first_where(it => it.span == before or it.span == term.operand.span) {
          some(problem) => rearranged(legs, next, problem, is_about_first: problem.span == before)
          none => legs + next
        }

        before.end = term.operand.span.end
      }

      legs
    }
    else => panic("a route has no other forms")
  }
}

fn rearranged(
  take first: List<Leg>,
  take second: List<Leg>,
  problem: Problem,
  is_about_first: Bool,
) -> List<Leg> {
  if is_about_first and says_of_whole(problem, "needs inverting") {
    return backward(first) + second
  }

  if says(problem.notes, "needs inverting") { return first + backward(second) }
  if says(problem.notes, "swap them") { return second + first }
  if says(problem.notes, "join them") {
    (from, to) = types_in(problem.message, ": a ", " is followed by a ") else panic("it has two")
    label = Label { sort: :transform, start: from.step, step: to.step }
    first.push(Leg { label, span: problem.span })
  }

  first + second
}

// Returns the measurements that have no step, or the one that rule 10 in NOTES.md calls needed.
fn usable_legs(legs: [Leg], declared: Label?) -> List<Leg> {
  is_vector = legs[0].label.is_vector()
  is_declared = declared?.step is not none
  var needed: Text? = if is_vector { legs[0].label.step } else { declared?.start }
  if needed is none and is_declared { needed = next_motion_start(legs) else declared?.step }

  var usable = List<Leg>()
  for i, leg in legs {
    if (is_vector or is_declared) and leg.label.start is not none { needed = leg.label.step }

    // A declared step alone doesn't protect a measurement from a motion that starts at another.
    is_protected = is_vector or (next_motion_start(legs[i + 1..]) else needed) == needed
    if leg.is_measured and (leg.label.step is none or (leg.label.step == needed and is_protected)) {
      usable.push(leg)
    }
  }

  usable
}

fn next_motion_start(legs: [Leg]) -> Text? { legs.filter_map(leg => leg.label.start).first() }

test "in a line with a motion, a measurement is kept for as long as its step is needed" (
  seed: u32,
) {
  var rng = random.new(seed)
  world = World(edit rng, is_frozen: false, has_motions: true)
  var checker = checker_for(world)
  for i in 0..200 {
    line = read_line(any_drive_line(world, edit rng, "x{i}"))
    problems = checker.check_line(line.text).problems
    if not world.has_motion(line) and not problems.any(it => says(it.notes, "join them")) {
      continue
    }

    var told = parts_of(world, line.value)
    var usable = usable_legs(legs_of(world, line.value, []), line.declared)
    for j, problem in problems {
      // A swap, an inversion or a join changes the needed steps.
      still = usable_legs(legs_of(world, line.value, problems[..j]), line.declared)
      usable.retain(leg => still.any(it => it.span == leg.span))
      _ = told.follow(world, problem)

      // It can also make frames wrong, and a measurement may be left out for those.
      if problem.message.starts_with("frames") and says(problem.notes, "already in") {
        usable.retain(leg => told.has(leg))
      }

      expect usable.filter(leg => not told.has(leg)).map(leg => "{leg.name} in {line.text}") == []
    }
  }
}
