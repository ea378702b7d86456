// Infers the type of an expression. After a mismatch that can be repaired, it goes on as if it had
// been, so that one pass finds every mismatch and the code that mends them all.
import ./contexts { Context, ExpectedFrames }
import ./frames { Frame }
import ./hints { Hint, Hints }
import ./lookahead { Lookahead, Side }
import ./messages
import ./operands { Operand }
import ./problems { Problem, Stop, stop }
import ./repairs { Repair }
import ./scope { Scope }
import ./syntax { Expression, Name, Span, Term, WrittenStep }
import ./typing
import ./types { Function, Operator, Step, Type }

const broken_repair = "a repair broke the rules that it was meant to satisfy"

// The type that a `let` gives to its name, and the repaired code of its value.
pub data Definition { type_of: Type, code: Text }

// `repaired` has the mismatches so far. A problem that has no repair is a failure instead.
pub type Inference {
  scope: read Scope,
  lookahead: Lookahead,
  pub readonly repaired: List<Problem> = [],
}

pub fn Inference.new(scope: Scope) -> Inference { Inference { scope, lookahead: Lookahead(scope) } }

// Code that has a type is given that type, with no complaint. Any other is refused or repaired.
pub spec fn Inference.reports(self, before: Inference, right: Type?, given: Type?) -> Bool {
  identical(@scope, before.scope)
    and if right is none {
      @repaired.size >= before.repaired.size
        and (given is none or @repaired.size > before.repaired.size)
    } else {
      given == right and @repaired.size == before.repaired.size
    }
}

pub fn Inference.define(edit self, declared: Type?, value: Expression) -> Definition {
  claim @reports(
    old self,
    typing.type_of_value(@scope, declared, value),
    if succeeds { result.type_of } else { none },
  )

  claim if fails Stop.inherited { @scope.has_refusal() }

  @lookahead.survey(value)
  guess = @lookahead.first_fixed_step(value) else @scope.latest_step
  wanted = declared else {
    operand = @infer(value, contexts.guessing(guess))
    return Definition { type_of: operand.type_of, code: operand.code }
  }

  around: Frozen<Hints>? = if @lookahead.has_open_motion {
    Frozen.of(hints.of_declared(@scope.tree, wanted))
  } else {
    none
  }

  context = contexts.of_declared(wanted, guess, around)
  if value.form is :coordinates(parts) and wanted is :vector(_) {
    numbers = parts.map(part => @conform(:number, part, context).code)
    return Definition { type_of: wanted, code: "({numbers.join(", ")})" }
  }

  @conform(wanted, value, context)
}

fn Inference.conform(edit self, declared: Type, value: Expression, context: Context) -> Definition {
  claim @reports(
    old self,
    typing.fitted(@scope, declared, value),
    if succeeds { result.type_of } else { none },
  )

  claim if fails Stop.inherited { @scope.has_refusal() }

  actual = @infer(value, context)
  if actual.type_of.fits(@scope.tree, declared) {
    return Definition { type_of: declared, code: actual.code }
  }

  message = messages.for_declaration(@scope.tree, declared, actual.type_of)
  var repair = Repair.new(@scope.tree)
  timed = context.near(@lookahead.first_step(value))
  attempt = repair.declaration(actual, declared, timed) catch _ { panic(broken_repair) }
  mended = attempt else fail stop(value.span, message)
  @repaired.push(Problem { span: value.span, message, notes: repair.notes })
  type_of = if declared.end_time() is :always {
    declared.with_time(mended.type_of.end_time())
  } else {
    copy declared
  }

  if not mended.type_of.fits(@scope.tree, type_of) { panic(broken_repair) }
  Definition { type_of, code: mended.code }
}

fn Inference.infer(edit self, expression: Expression, context: Context) -> Operand {
  claim @reports(
    old self,
    typing.type_of(@scope, expression),
    if succeeds { result.type_of } else { none },
  )

  claim if fails Stop.inherited { @scope.has_refusal() }

  span = expression.span
  earlier_problems = @repaired.size
  match expression.form {
    :number(text) => operands.atom(:number, text)
    :name(name, step) => @look_up(name, step, context)
    :group(inner) => @infer(inner, context).grouped()
    :coordinates(_) => {
      help = "give them a line of their own, as in `let NAME: point in FRAME = (1, 2, 3)`"
      fail stop(span, "three numbers don't say what they are or where they're from", [:help(help)])
    }
    :call(function, argument) => @call(function, argument, span, context)
    :product(operator, first, second) => {
      inside = context.inside_product(operator)
      timed = @context_of_operands(:end, expression, inside)
      later = if @lookahead.has_open_motion {
        @lookahead.find(:outside, :end, second).step
      } else {
        none
      }

      opening = timed.followed_by(@hint_at(later, timed))
      ahead = if @may_need_other(first, span) { @lookahead.sound_type(second) } else { none }
      left = @infer(first, opening.beside(ahead?.end_frame()))
      other = if @repaired.size == earlier_problems { left.type_of.end_frame() } else { none }
      time = left.type_of.end_time()
      closing = timed.at(time).followed_by(@hint_at(time.step(), timed))
      right = @infer(second, closing.beside(other))
      @combine(operator, left, right, first.span, span, timed)
    }
    :motion(first, second) => @join(first, second, span, context)
    :series(first, terms) => {
      timed = @context_of_series(expression, terms, context)
      spec first_type = typing.type_of(@scope, first)
      proof typing.stays_wrong(@scope, first_type, terms, 0, terms.size)
      is_sum = terms.first()?.operator is some(:add | :subtract)
      var ahead = SoundTerm {}
      if is_sum and @may_need_other(first, span) { ahead = @next_sound_term(terms, 0) }
      var motion = @next_motion(terms, 0)
      following = @hints_after(terms, timed)
      opening = @context_before(terms.first(), timed)
        .before_motion(motion.start)
        .followed_by(following.first())
      var left = @infer(first, opening.beside(ahead.frame))
      for i, term in terms {
        invariant @reports(
          old self,
          typing.type_of_series(@scope, first_type, terms, i),
          left.type_of,
        )

        proof typing.stays_wrong(@scope, first_type, terms, i + 1, terms.size)
        if motion.index <= i { motion = @next_motion(terms, i + 1) }
        around = @context_before(terms.get(i + 1), timed)
          .before_motion(motion.start)
          .followed_by(following.get(i + 1))
        is_left_sound = @repaired.size == earlier_problems
        if is_sum and not is_left_sound and ahead.index <= i {
          ahead = @next_sound_term(terms, i + 1)
        }

        other = if is_sum and is_left_sound { left.type_of.end_frame() } else { ahead.frame }
        right = @infer(term.operand, around.after(left, term.operator).beside(other))
        before = Span {
          start: span.start,
          end: terms.get(i - 1)?.operand.span.end else first.span.end,
        }

        blamed = if term.operator is :then {
          term.operand.span
        } else {
          Span { start: span.start, end: term.operand.span.end }
        }

        left = @combine(term.operator, left, right, before, blamed, around)
      }

      left
    }
  }
}

// Gives a series the step that its repairs take, until it has one of its own.
fn Inference.context_of_series(self, series: Expression, terms: [Term], outer: Context) -> Context {
  // With a step declared, nothing looks ahead for another. An earlier operand's still comes first,
  // unless it would make a measurement stale.
  if outer.timing.due is some(due) {
    is_at_stake = outer.timing.given() != due
      and outer.expects_vector()
      and terms.any(
        term => term.operator is :then and @lookahead.has_measurement_at(:at(due), term.operand)
      )
    return if is_at_stake { outer.at(:at(due)) } else { outer }
  }

  @context_of_operands(lookahead.met_across(terms.first()?.operator), series, outer)
}

fn Inference.context_of_operands(
  self,
  side: Side,
  operation: Expression,
  outer: Context,
) -> Context {
  if @lookahead.has_open_motion
      and outer.step_beside(side, @lookahead.find_in_operands(:outside, side, operation))
        is some(step) {
    return outer.near(step)
  }

  outer.near(operation.find_inside(operand => @lookahead.step_to_meet(side, operand)))
}

// These two only do their work in a line that has a guess to make for `motion`.
fn Inference.hint_at(self, step: Step?, outer: Context) -> Hint? {
  if @lookahead.has_open_motion { outer.hint(:end).near(step) } else { none }
}

// Returns what follows each operand of a series.
fn Inference.hints_after(self, terms: [Term], outer: Context) -> List<Hint> {
  if not @lookahead.has_open_motion { return [] }
  var following: List<Hint> = [outer.hint(:end)]
  for term in reverse terms {
    next = @lookahead.find(:outside, lookahead.met_across(term.operator), term.operand)
    hides_rest = term.operator is :then and next.has_motion
    rest = if hides_rest { Hint {} } else { following[following.size - 1] }
    following.push(rest.near(next.step))
  }

  following.reverse()
  following
}

// In a pipeline, what comes before a transform is expected in that transform's source.
fn Inference.context_before(self, next: read Term?, outer: Context) -> Context {
  if next is some(term) and term.operator is :then {
    expected = ExpectedFrames {
      end: @lookahead.ends_of(term.operand)?.0,
      start: outer.frames.start,
    }

    Context { ..outer, frames: expected }
  } else {
    outer
  }
}

// A first operand with no problem has no use for the other's frame. Only the shorter side is looked
// at, so that code that passes isn't walked again for each level of its nesting.
fn Inference.may_need_other(self, first: Expression, whole: Span) -> Bool {
  is_longer = first.span.end - first.span.start > whole.end - first.span.end
  is_longer or @lookahead.sound_type(first) is none
}

// `index` is how far the search has got, and there's no frame if it has found nothing.
data SoundTerm { index: Int = 0, frame: Frame? = none }

// Looks ahead in a sum for a term with no problem. It's the other operand of all that comes before.
fn Inference.next_sound_term(self, terms: [Term], start: Int) -> SoundTerm {
  for index in start..terms.size {
    if @lookahead.sound_type(terms[index].operand) is some(type_of) {
      return SoundTerm { index, frame: type_of.end_frame() }
    }
  }

  SoundTerm { index: terms.size }
}

data NextMotion { index: Int, start: Step? = none }

// Looks ahead in a pipeline for a term with a motion in it.
fn Inference.next_motion(self, terms: [Term], from: Int) -> NextMotion {
  for index in from..terms.size {
    if terms[index].operator is not :then or not @lookahead.has_motion { break }
    if @lookahead.find(:of_motion, :start, terms[index].operand).step is some(start) {
      return NextMotion { index, start }
    }
  }

  NextMotion { index: terms.size }
}

fn Inference.look_up(edit self, name: Name, written: WrittenStep?, context: Context) -> Operand {
  claim @reports(
    old self,
    typing.type_of_name(@scope, name, written),
    if succeeds { result.type_of } else { none },
  )

  claim if fails Stop.inherited { @scope.has_refusal() }

  match @scope.value(name) {
    :typed(value) => {
      if written is not none {
        fail stop(name.span, "`{name.text}` isn't a link, so it can't be given a time step")
      }

      operands.atom(value, name.text)
    }
    :link(hop) => {
      step: Step? = if written is some(given) { @scope.step(given) } else { none }
      if types.of_hop(@scope.tree, hop, step) is some(type_of) {
        return operands.link(
          type_of,
          if step is some(at) { "{name.text}[{at}]" } else { copy name.text },
        )
      }

      var repair = Repair.new(@scope.tree)
      mended = repair.chain(hop.from, hop.to, context) else panic("a link joins two frames")
      message = "`{name.text}` is a moving link, so it needs a time step"
      @repaired.push(Problem { span: name.span, message, notes: repair.notes })
      mended
    }
  }
}

fn Inference.call(
  edit self,
  function: Function,
  argument: Expression,
  span: Span,
  context: Context,
) -> Operand {
  claim @reports(
    old self,
    typing.applied(@scope, function, typing.type_of(@scope, argument)),
    if succeeds { result.type_of } else { none },
  )

  claim if fails Stop.inherited { @scope.has_refusal() }

  holds_transform = function is :hold and @lookahead.is_transform(argument)
  inside = context.inside(@scope.tree, function, holds_transform)
  operand = @infer(argument, inside)
  _ = types.apply(@scope.tree, function, operand.type_of) catch why {
    message = messages.for_function(@scope.tree, function, operand.type_of, why)

    // A vector can be taken to the ground, but no conversion stops a link from moving.
    if why is :kinds or operand.type_of is :transform(_) { fail stop(span, message) }
    var repair = Repair.new(@scope.tree)
    timed = inside.near(@lookahead.first_step(argument))
    mended = repair.hold(operand, timed) catch _ { panic(broken_repair) }
    @repaired.push(Problem { span, message, notes: repair.notes })
    return mended
  }

  operand.apply(@scope.tree, function) catch _ { panic("this type was just checked") }
}

fn Inference.join(
  edit self,
  first: Expression,
  second: Expression,
  span: Span,
  context: Context,
) -> Operand {
  claim @reports(
    old self,
    typing.moved(@scope, typing.type_of(@scope, first), typing.type_of(@scope, second)),
    if succeeds { result.type_of } else { none },
  )

  claim if fails Stop.inherited { @scope.has_refusal() }

  from = @infer(first, context.inside_motion(is_first: true))
  to = @infer(second, context.inside_motion(is_first: false))
  from.join(@scope.tree, to) else fail stop(
    span,
    "`motion` needs two transforms, each at one step, to one frame on the ground",
  )
}

fn Inference.combine(
  edit self,
  operator: Operator,
  take left: Operand,
  take right: Operand,
  left_span: Span,
  span: Span,
  context: Context,
) -> Operand {
  claim @reports(
    old self,
    typing.joined(operator, old left.type_of, old right.type_of),
    if succeeds { result.type_of } else { none },
  )

  claim if fails Stop.inherited { @scope.has_refusal() }

  _ = types.combine(operator, left.type_of, right.type_of) catch why {
    message = messages.for_operator(@scope.tree, operator, left.type_of, right.type_of, why)
    if why is :kinds {
      fail stop(span, message, messages.advice(operator, left.type_of, right.type_of))
    }

    var repair = Repair.new(@scope.tree)
    attempt = repair.operation(operator, left, right, context) catch _ { panic(broken_repair) }
    mended = attempt else fail stop(span, message)
    blamed = if repair.is_about_first { left_span } else { span }
    @repaired.push(Problem { span: blamed, message, notes: repair.notes })
    return mended
  }

  left.combine(operator, right) catch _ { panic("these types were just checked") }
}
