// Infers the type of an expression. After a mismatch that can be repaired, it goes on as if it had
// been, so that one pass finds every mismatch and the code that mends them all.
import ./contexts { Context }
import ./lookahead { Lookahead }
import ./messages
import ./operands { Operand }
import ./problems { Problem, Stop, stop }
import ./repairs { Repair }
import ./scope { Scope }
import ./surroundings { Surroundings }
import ./syntax { Expression, Name, Span, WrittenStep }
import ./typing
import ./types { Function, Operator, Step, Type }

const broken_repair = "a repair broke the rules that it was meant to satisfy"

// The type that a `let` gives to its name, and the repaired code of its value.
pub data Definition { type_of: Type, code: Text }

// `repaired` has the mismatches so far. A problem that has no repair is a failure instead.
pub type Inference {
  scope: read Scope,
  lookahead: Lookahead,
  pub readonly repaired: List<Problem> = [],
}

pub fn Inference.new(scope: Scope) -> Inference { Inference { scope, lookahead: Lookahead(scope) } }

// Code that has a type is given that type, with no complaint. Any other is refused or repaired.
pub spec fn Inference.reports(self, before: Inference, right: Type?, given: Type?) -> Bool {
  identical(@scope, before.scope)
    and if right is none {
      @repaired.size >= before.repaired.size
        and (given is none or @repaired.size > before.repaired.size)
    } else {
      given == right and @repaired.size == before.repaired.size
    }
}

pub fn Inference.define(edit self, declared: Type?, value: Expression) -> Definition {
  claim @reports(
    old self,
    typing.type_of_value(@scope, declared, value),
    if succeeds { result.type_of } else { none },
  )

  claim if fails Stop.inherited { @scope.has_refusal() }

  @lookahead.survey(value)
  guess = @lookahead.first_fixed_step(value) else @scope.latest_step
  context = contexts.of_let(@scope.tree, declared, guess, @lookahead.has_open_motion(value))
  wanted = declared else {
    operand = @infer(value, context)
    return Definition { type_of: operand.type_of, code: operand.code }
  }

  if value.form is :coordinates(parts) and wanted is :vector(_) {
    numbers = parts.map(part => @conform(:number, part, context).code)
    return Definition { type_of: wanted, code: "({numbers.join(", ")})" }
  }

  @conform(wanted, value, context)
}

fn Inference.conform(edit self, declared: Type, value: Expression, context: Context) -> Definition {
  claim @reports(
    old self,
    typing.fitted(@scope, declared, value),
    if succeeds { result.type_of } else { none },
  )

  claim if fails Stop.inherited { @scope.has_refusal() }

  actual = @infer(value, context)
  if actual.type_of.fits(@scope.tree, declared) {
    return Definition { type_of: declared, code: actual.code }
  }

  message = messages.for_declaration(@scope.tree, declared, actual.type_of)
  var repair = Repair.new(@scope.tree)
  timing = context.timing.near(@lookahead.first_step(value))
  attempt = repair.declaration(actual, declared, timing) catch _ { panic(broken_repair) }
  mended = attempt else fail stop(value.span, message)
  @repaired.push(Problem { span: value.span, message, notes: repair.notes })
  type_of = if declared.end_time() is :always {
    declared.with_time(mended.type_of.end_time())
  } else {
    copy declared
  }

  if not mended.type_of.fits(@scope.tree, type_of) { panic(broken_repair) }
  Definition { type_of, code: mended.code }
}

fn Inference.infer(edit self, expression: Expression, context: Context) -> Operand {
  claim @reports(
    old self,
    typing.type_of(@scope, expression),
    if succeeds { result.type_of } else { none },
  )

  claim if fails Stop.inherited { @scope.has_refusal() }

  span = expression.span
  match expression.form {
    :number(text) => operands.atom(:number, text)
    :name(name, step) => @look_up(name, step, context)
    :group(inner) => @infer(inner, context).grouped()
    :coordinates(_) => {
      help = "give them a line of their own, as in `let NAME: point in FRAME = (1, 2, 3)`"
      fail stop(span, "three numbers don't say what they are or where they're from", [:help(help)])
    }
    :call(function, argument) => @call(function, argument, span, context)
    :product(operator, first, second) => {
      earlier_problems = @repaired.size
      inside = context.inside_product(operator)
      var around = Surroundings(@lookahead, expression, inside)
      left = @infer(first, around.of_first())
      is_sound = @repaired.size == earlier_problems
      right = @infer(second, around.of_next(left, is_sound))
      @combine(operator, left, right, first.span, span, around)
    }
    :motion(first, second) => @join(first, second, span, context)
    :series(first, terms) => {
      spec first_type = typing.type_of(@scope, first)
      proof typing.stays_wrong(@scope, first_type, terms, 0, terms.size)
      earlier_problems = @repaired.size
      var around = Surroundings(@lookahead, expression, context)
      var left = @infer(first, around.of_first()), left_span = first.span
      for i, term in terms {
        invariant @reports(
          old self,
          typing.type_of_series(@scope, first_type, terms, i),
          left.type_of,
        )

        proof typing.stays_wrong(@scope, first_type, terms, i + 1, terms.size)
        is_sound = @repaired.size == earlier_problems
        right = @infer(term.operand, around.of_next(left, is_sound))
        whole = Span { start: span.start, end: term.operand.span.end }
        blamed = if term.operator is :then { term.operand.span } else { whole }
        left = @combine(term.operator, left, right, left_span, blamed, around)
        left_span = whole
      }

      left
    }
  }
}

fn Inference.look_up(edit self, name: Name, written: WrittenStep?, context: Context) -> Operand {
  claim @reports(
    old self,
    typing.type_of_name(@scope, name, written),
    if succeeds { result.type_of } else { none },
  )

  claim if fails Stop.inherited { @scope.has_refusal() }

  match @scope.value(name) {
    :typed(value) => {
      if written is not none {
        fail stop(name.span, "`{name.text}` isn't a link, so it can't be given a time step")
      }

      operands.atom(value, name.text)
    }
    :link(hop) => {
      step: Step? = if written is some(given) { @scope.step(given) } else { none }
      if types.of_hop(@scope.tree, hop, step) is some(type_of) {
        return operands.link(
          type_of,
          if step is some(at) { "{name.text}[{at}]" } else { copy name.text },
        )
      }

      var repair = Repair.new(@scope.tree)
      mended = repair.chain(hop.from, hop.to, context.timing) else panic("a link joins two frames")
      message = "`{name.text}` is a moving link, so it needs a time step"
      @repaired.push(Problem { span: name.span, message, notes: repair.notes })
      mended
    }
  }
}

fn Inference.call(
  edit self,
  function: Function,
  argument: Expression,
  span: Span,
  context: Context,
) -> Operand {
  claim @reports(
    old self,
    typing.applied(@scope, function, typing.type_of(@scope, argument)),
    if succeeds { result.type_of } else { none },
  )

  claim if fails Stop.inherited { @scope.has_refusal() }

  holds_transform = function is :hold and @lookahead.is_transform(argument)
  inside = context.inside(@scope.tree, function, holds_transform)
  operand = @infer(argument, inside)
  _ = types.apply(@scope.tree, function, operand.type_of) catch why {
    message = messages.for_function(@scope.tree, function, operand.type_of, why)

    // A vector can be taken to the ground, but no conversion stops a link from moving.
    if why is :kinds or operand.type_of is :transform(_) { fail stop(span, message) }
    var repair = Repair.new(@scope.tree)
    timing = inside.timing.near(@lookahead.first_step(argument))
    mended = repair.hold(operand, timing) catch _ { panic(broken_repair) }
    @repaired.push(Problem { span, message, notes: repair.notes })
    return mended
  }

  operand.apply(@scope.tree, function) catch _ { panic("this type was just checked") }
}

fn Inference.join(
  edit self,
  first: Expression,
  second: Expression,
  span: Span,
  context: Context,
) -> Operand {
  claim @reports(
    old self,
    typing.joined(@scope, typing.type_of(@scope, first), typing.type_of(@scope, second)),
    if succeeds { result.type_of } else { none },
  )

  claim if fails Stop.inherited { @scope.has_refusal() }

  from = @infer(first, context.inside_motion(is_first: true))
  to = @infer(second, context.inside_motion(is_first: false))
  from.join(@scope.tree, to) else fail stop(
    span,
    "`motion` needs two transforms, each at one step, to one frame on the ground",
  )
}

fn Inference.combine(
  edit self,
  operator: Operator,
  take left: Operand,
  take right: Operand,
  left_span: Span,
  span: Span,
  around: Surroundings,
) -> Operand {
  claim @reports(
    old self,
    typing.combined(operator, old left.type_of, old right.type_of),
    if succeeds { result.type_of } else { none },
  )

  claim if fails Stop.inherited { @scope.has_refusal() }

  _ = types.combine(operator, left.type_of, right.type_of) catch why {
    message = messages.for_operator(@scope.tree, operator, left.type_of, right.type_of, why)
    if why is :kinds {
      fail stop(span, message, messages.advice(operator, left.type_of, right.type_of))
    }

    var repair = Repair.new(@scope.tree)
    context = around.so_far()
    attempt = repair.operation(operator, left, right, context) catch _ { panic(broken_repair) }
    mended = attempt else fail stop(span, message)
    blamed = if repair.is_about_first { left_span } else { span }
    @repaired.push(Problem { span: blamed, message, notes: repair.notes })
    return mended
  }

  left.combine(operator, right) catch _ { panic("these types were just checked") }
}
