// Infers the type of an expression.
import ./messages
import ./problems { stop }
import ./scope { Scope }
import ./syntax { Expression, Name, Span, WrittenStep }
import ./types { Function, Operator, Step, Type }

// Returns the type that a `let` gives to its name.
pub fn infer_definition(scope: Scope, declared: Type?, value: Expression) -> Type {
  wanted = declared else return infer(scope, value)
  if value.form is :coordinates(parts) and wanted is :vector(_) {
    for part in parts { conform(scope, :number, part) }
  } else {
    conform(scope, wanted, value)
  }

  wanted
}

fn conform(scope: Scope, declared: Type, value: Expression) {
  actual = infer(scope, value)
  if not actual.fits(declared) {
    fail stop(value.span, messages.for_declaration(scope.tree, declared, actual))
  }
}

fn infer(scope: Scope, expression: Expression) -> Type {
  span = expression.span
  match expression.form {
    :number(_) => :number
    :name(name, step) => look_up(scope, name, step)
    :group(inner) => infer(scope, inner)
    :coordinates(_) => {
      help = "give them a line of their own, as in `let NAME: point in FRAME = (1, 2, 3)`"
      fail stop(span, "three numbers don't say what they are or where they're from", [:help(help)])
    }
    :call(function, argument) => call(scope, function, infer(scope, argument), span)
    :product(operator, left, right) =>
      combine(scope, operator, infer(scope, left), infer(scope, right), span)
    :series(first, terms) => {
      var left = infer(scope, first)
      for term in terms {
        start = if term.operator is :then { term.operand.span.start } else { span.start }
        blamed = Span { start, end: term.operand.span.end }
        left = combine(scope, term.operator, left, infer(scope, term.operand), blamed)
      }

      left
    }
  }
}

fn look_up(scope: Scope, name: Name, written: WrittenStep?) -> Type {
  match scope.value(name) {
    :typed(value) => {
      if written is not none {
        fail stop(name.span, "`{name.text}` isn't a link, so it can't be given a time step")
      }

      value
    }
    :link(hop) => {
      step: Step? = if written is some(given) { scope.step(given) } else { none }
      types.of_hop(scope.tree, hop, step)
        else fail stop(name.span, "`{name.text}` is a moving link, so it needs a time step")
    }
  }
}

fn call(scope: Scope, function: Function, argument: Type, span: Span) -> Type {
  types.apply(scope.tree, function, argument) catch why {
    fail stop(span, messages.for_function(scope.tree, function, argument, why))
  }
}

fn combine(scope: Scope, operator: Operator, left: Type, right: Type, span: Span) -> Type {
  types.combine(operator, left, right) catch why {
    fail stop(span, messages.for_operator(scope.tree, operator, left, right, why))
  }
}
