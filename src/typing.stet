// What type an expression has, with no repairs. This is the standard that inference is proved to
// meet, and it never runs.
import ./frames { Hop }
import ./scope { Scope }
import ./syntax { Expression, Name, Term, WrittenStep, WrittenType }
import ./types { Function, Operator, Step, Time, Transform, Type }

pub spec fn type_of_input(scope: Scope, name: Name, written: WrittenType) -> Type? {
  if scope.check_unused(name) succeeds and scope.resolve(written) returns declared {
    declared
  } else {
    none
  }
}

// Returns the type that a `let` gives to its name, or none if it breaks a rule.
pub spec fn type_of_let(
  scope: Scope,
  name: Name,
  written: WrittenType?,
  value: Expression,
) -> Type? {
  if not (scope.check_unused(name) succeeds) { return none }
  given = written else return type_of_value(scope, none, value)
  if scope.resolve(given) returns declared { type_of_value(scope, declared, value) } else { none }
}

pub spec fn type_of_value(scope: Scope, declared: Type?, value: Expression) -> Type? {
  wanted = declared else return type_of(scope, value)
  if value.form is :coordinates(parts) and wanted is :vector(_) {
    return if are_numbers(scope, parts) { wanted } else { none }
  }

  fitted(scope, wanted, value)
}

pub spec fn are_numbers(scope: Scope, parts: [Expression]) -> Bool {
  every part in parts { type_of(scope, part) is some(:number) }
}

pub spec fn fitted(scope: Scope, declared: Type, value: Expression) -> Type? {
  if type_of(scope, value) is some(actual) and actual.should_fit(scope.tree, declared) {
    declared
  } else {
    none
  }
}

// Returns none if any part of the expression breaks a rule.
pub spec fn type_of(scope: Scope, expression: Expression) -> Type? {
  match expression.form {
    :number(_) => :number
    :name(name, written) => type_of_name(scope, name, written)
    :group(inner) => type_of(scope, inner)
    :coordinates(_) => none
    :call(function, argument) => applied(scope, function, type_of(scope, argument))
    :product(operator, left, right) =>
      combined(operator, type_of(scope, left), type_of(scope, right))
    :motion(first, second) => joined(scope, type_of(scope, first), type_of(scope, second))
    :series(first, terms) => type_of_series(scope, type_of(scope, first), terms, terms.size)
  }
}

// Returns the type of the first operand and `count` terms after it.
pub spec fn type_of_series(scope: Scope, first: Type?, terms: [Term], count: Int) -> Type? {
  if count <= 0 or count > terms.size { return first }
  term = terms[count - 1]
  combined(
    term.operator,
    type_of_series(scope, first, terms, count - 1),
    type_of(scope, term.operand),
  )
}

// Once a series has gone wrong, no later term can give it a type.
pub proof fn stays_wrong(scope: Scope, first: Type?, terms: [Term], done: Int, count: Int) {
  require 0 <= done <= count <= terms.size

  claim if type_of_series(scope, first, terms, done) is none {
    type_of_series(scope, first, terms, count) is none
  }

  if done < count { stays_wrong(scope, first, terms, done, count - 1) }
}

pub spec fn applied(scope: Scope, function: Function, argument: Type?) -> Type? {
  if argument is some(a) and types.apply(scope.tree, function, a) returns after {
    after
  } else {
    none
  }
}

pub spec fn combined(operator: Operator, left: Type?, right: Type?) -> Type? {
  if left is some(a) and right is some(b) and types.combine(operator, a, b) returns both {
    both
  } else {
    none
  }
}

pub spec fn joined(scope: Scope, first: Type?, second: Type?) -> Type? {
  types.motion_of(scope.tree, try first, try second)
}

// Only a link may be given a step.
pub spec fn type_of_name(scope: Scope, name: Name, written: WrittenStep?) -> Type? {
  if scope.value(name) returns value {
    match (value, written) {
      (:typed(declared), none) => declared
      (:typed(_), some(_)) => none
      (:link(hop), none) => type_of_link(scope, hop, none)
      (:link(hop), some(given)) => if scope.step(given) returns step {
        type_of_link(scope, hop, step)
      } else {
        none
      }
    }
  } else {
    none
  }
}

spec fn type_of_link(scope: Scope, hop: Hop, step: Step?) -> Type? {
  time: Time = if scope.tree.is_fixed(hop) { :always } else { :at(try step) }
  :transform(Transform { source: hop.from, destination: hop.to, time })
}
