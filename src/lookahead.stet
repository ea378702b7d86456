// Answers questions about code that hasn't been checked yet, so that a repair can suit what
// follows. It reports nothing, and a mistake in that code just leaves a question with no answer.
import ./frames { Frame }
import ./scope { Scope }
import ./sides { Side }
import ./syntax { Expression, Form, Name, Term, WrittenStep }
import ./types { Step, Time, Type }
import ./typing

pub type Lookahead {
  scope: read Scope,
  has_motion: Bool = false,  // A line with none isn't searched for them at each level.
  // This is a `motion` with an argument that lacks a step.
  pub readonly has_open_motion: Bool = false,
}

pub fn Lookahead.new(scope: Scope) -> Lookahead { Lookahead { scope } }

// Notes which motions a line has. It comes before any question about that line.
pub fn Lookahead.survey(edit self, value: Expression) {
  @has_motion = value.has_part(form => @is_motion(form))
  @has_open_motion = @has_motion and value.has_part(form => @is_open_motion(form))
}

// Looks ahead for a transform's source and destination. A pipeline whose frames don't meet has
// none, since its repair may change them.
pub fn Lookahead.ends_of(self, expression: Expression) -> (Frame, Frame)? {
  match expression.form {
    :name(name, _) => @scope.ends_of(name)
    :group(inner) | :call(:hold, inner) => @ends_of(inner)
    :call(:inverse, inner) => @ends_of(inner).map(((source, destination)) => (destination, source))
    :motion(first, second) => (try @ends_of(first)?.0, try @ends_of(second)?.0)
    :series(first, terms) => {
      var ends = try @ends_of(first)
      for term in terms {
        (source, destination) = try @ends_of(term.operand)
        if term.operator is not :then or source != ends.1 { return none }
        ends.1 = destination
      }

      ends
    }
    else => none
  }
}

// Looks ahead for whether an expression is a transform, but for its frames, steps and unknown
// names.
pub fn Lookahead.is_transform(self, expression: Expression) -> Bool {
  match expression.form {
    :name(name, _) => {
      value = @scope.value(name) catch _ { return true }
      value is not :typed(:number | :vector(_))
    }
    :group(inner) | :call(:hold | :inverse, inner) => @is_transform(inner)
    :motion(first, second) => @is_transform(first) and @is_transform(second)
    :series(first, terms) => @is_transform(first)
      and terms.all(term => term.operator is :then and @is_transform(term.operand))
    else => false
  }
}

// Looks ahead in a transform for a measured part that's valid at just this step.
pub fn Lookahead.has_measurement_at(self, time: Time, expression: Expression) -> Bool {
  match expression.form {
    :name(name, _) => {
      value = @scope.value(name) catch _ { return false }
      value is :typed(:transform(measured)) and measured.time == time
    }
    :group(inner) | :call(:inverse, inner) => @has_measurement_at(time, inner)
    :motion(first, second) => @has_measurement_at(time, first) or @has_measurement_at(time, second)
    :series(first, terms) =>
      @has_measurement_at(time, first) or terms.any(term => @has_measurement_at(time, term.operand))
    else => false
  }
}

// Looks ahead for an expression's type. One that has a problem has none.
pub fn Lookahead.sound_type(self, expression: Expression) -> Type? {
  claim result == typing.type_of(@scope, expression)

  match expression.form {
    :number(_) => :number
    :name(name, written) => @type_of_name(name, written) catch _ { none }
    :group(inner) => @sound_type(inner)
    :coordinates(_) => none
    :call(function, inner) => types.apply(@scope.tree, function, try @sound_type(inner)) catch _ {
      return none
    }
    :product(operator, first, second) => types.combine(
      operator,
      try @sound_type(first),
      try @sound_type(second),
    ) catch _ {
      return none
    }
    :motion(first, second) =>
      types.join(@scope.tree, try @sound_type(first), try @sound_type(second))
    :series(first, terms) => {
      spec first_type = typing.type_of(@scope, first)
      proof typing.stays_wrong(@scope, first_type, terms, 0, terms.size)
      var left = try @sound_type(first)
      for i, term in terms {
        invariant typing.type_of_series(@scope, first_type, terms, i) == left

        proof typing.stays_wrong(@scope, first_type, terms, i + 1, terms.size)
        left = types.combine(term.operator, left, try @sound_type(term.operand)) catch _ {
          return none
        }
      }

      left
    }
  }
}

fn Lookahead.type_of_name(self, name: Name, written: WrittenStep?) -> Type? {
  match (@scope.value(name), written) {
    (:typed(value), none) => value
    (:typed(_), some(_)) => none
    (:link(hop), none) => types.of_hop(@scope.tree, hop, none)
    (:link(hop), some(given)) => types.of_hop(@scope.tree, hop, @scope.step(given))
  }
}

fn Lookahead.is_motion(self, form: Form) -> Bool {
  form is :motion(_, _) or (form is :name(name, _) and @scope.motion_named(name) is not none)
}

fn Lookahead.is_open_motion(self, form: Form) -> Bool {
  form is :motion(first, second) and (@first_step(first) is none or @first_step(second) is none)
}

// Looks ahead for the first operand that has a step.
pub fn Lookahead.step_of_series(self, side: Side, first: Expression, terms: [Term]) -> Step? {
  if @step_at(side, first) is some(step) { return step }
  for term in terms {
    if @step_at(side, term.operand) is some(step) { return step }
  }

  none
}

pub fn Lookahead.step_at(self, side: Side, expression: Expression) -> Step? {
  @motion_step(side, expression) else @first_step(expression)
}

// Looks ahead for the start of an expression's first motion, or the end of its last.
pub fn Lookahead.motion_step(self, side: Side, expression: Expression) -> Step? {
  if not @has_motion { return none }
  match expression.form {
    :name(name, _) =>
      @scope.motion_named(name).map(it => if side is :start { it.start } else { it.end })
    :motion(first, second) => {
      (start, end) = (@first_step(first), @first_step(second))
      if start == end { none } else if side is :start { start } else { end }
    }
    :number(_) | :coordinates(_) | :call(:hold | :length, _) | :product(:dot, _, _) => none
    :call(:inverse, inner) => @motion_step(side.opposite(), inner)
    :group(inner) | :call(_, inner) => @motion_step(side, inner)
    :product(_, first, second) => @motion_step(side, first) else @motion_step(side, second)
    :series(first, terms) => {
      var found = @motion_step(side, first)
      for term in terms {
        if side is :start and found is not none { break }
        if @motion_step(side, term.operand) is some(step) { found = step }
      }

      found
    }
  }
}

// Looks ahead for the first step that an expression writes or uses. One inside `hold`, `length` or
// `dot` doesn't count, since their results have no step.
pub fn Lookahead.first_step(self, expression: Expression) -> Step? {
  match expression.form {
    :name(name, written) => @scope.step_of(name, written)
    :number(_) | :coordinates(_) | :call(:hold | :length, _) | :product(:dot, _, _) => none
    :group(inner) | :call(_, inner) | :motion(inner, _) => @first_step(inner)
    :product(_, first, second) => @first_step(first) else @first_step(second)
    :series(first, terms) => {
      if @first_step(first) is some(step) { return step }
      for term in terms {
        if @first_step(term.operand) is some(step) { return step }
      }

      none
    }
  }
}

// Looks ahead for the first step that's written on a fixed link, anywhere in an expression.
pub fn Lookahead.first_fixed_step(self, expression: Expression) -> Step? {
  match expression.form {
    :number(_) => none
    :name(name, written) => @scope.step_on_fixed_link(name, try written)
    :group(inner) | :call(_, inner) => @first_fixed_step(inner)
    :coordinates(parts) => parts.filter_map(part => @first_fixed_step(part)).first()
    :product(_, first, second) | :motion(first, second) =>
      @first_fixed_step(first) else @first_fixed_step(second)
    :series(first, terms) => {
      if @first_fixed_step(first) is some(step) { return step }
      terms.filter_map(term => @first_fixed_step(term.operand)).first()
    }
  }
}
