// Answers questions about code that hasn't been checked yet, so that a repair can suit what
// follows. It reports nothing, and a mistake in that code just leaves a question with no answer.
import ./frames { Frame }
import ./scope { Scope }
import ./syntax { Expression, Form, Name, WrittenStep }
import ./types { Step, Time, Type }
import ./typing

// A motion has another step at its end than at its start.
pub type Side = start | end

fn Side.opposite(self) -> Side {
  if self is :start { :end } else { :start }
}

pub type Lookahead {
  scope: read Scope,
  pub readonly has_motion: Bool = false,  // A line with none isn't searched for them at each level.
}

pub fn Lookahead.new(scope: Scope) -> Lookahead { Lookahead { scope } }

// Notes whether a line has a motion. This comes before any question about that line.
pub fn Lookahead.survey(edit self, value: Expression) {
  @has_motion = value.has_part(form => @is_motion(form))
}

fn Lookahead.is_motion(self, form: Form) -> Bool {
  form is :motion(_, _) or (form is :name(name, _) and @scope.motion_named(name) is not none)
}

// Returns whether a line has a `motion` with an argument that lacks a step.
pub fn Lookahead.has_open_motion(self, value: Expression) -> Bool {
  @has_motion
    and value.has_part(
      form => form is :motion(first, second)
        and (@first_step(first) is none or @first_step(second) is none)
    )
}

// Returns a transform's source and destination. A pipeline whose frames don't meet has none, since
// its repair may change them.
pub fn Lookahead.ends_of(self, expression: Expression) -> (Frame, Frame)? {
  match expression.form {
    :name(name, _) => @scope.ends_of(name)
    :group(inner) | :call(:hold, inner) => @ends_of(inner)
    :call(:inverse, inner) => @ends_of(inner).map(((source, destination)) => (destination, source))
    :motion(first, second) => (try @ends_of(first)?.0, try @ends_of(second)?.0)
    :series(first, terms) => {
      var ends = try @ends_of(first)
      for term in terms {
        (source, destination) = try @ends_of(term.operand)
        if term.operator is not :then or source != ends.1 { return none }
        ends.1 = destination
      }

      ends
    }
    else => none
  }
}

// Returns whether an expression is a transform, but for its frames, steps and unknown names.
pub fn Lookahead.is_transform(self, expression: Expression) -> Bool {
  match expression.form {
    :name(name, _) => {
      value = @scope.value(name) catch _ { return true }
      value is not :typed(:number | :vector(_))
    }
    :group(inner) | :call(:hold | :inverse, inner) => @is_transform(inner)
    :motion(first, second) => @is_transform(first) and @is_transform(second)
    :series(first, terms) => @is_transform(first)
      and terms.all(term => term.operator is :then and @is_transform(term.operand))
    else => false
  }
}

// Returns whether a pipeline goes on through a measured transform that's valid at just this step.
pub fn Lookahead.goes_through_measurement(self, pipeline: Expression, step: Step) -> Bool {
  pipeline.form is :series(_, terms)
    and terms.any(term => term.operator is :then and @has_measurement_at(:at(step), term.operand))
}

fn Lookahead.has_measurement_at(self, time: Time, expression: Expression) -> Bool {
  match expression.form {
    :name(name, _) => {
      value = @scope.value(name) catch _ { return false }
      value is :typed(:transform(measured)) and measured.time == time
    }
    :group(inner) | :call(:inverse, inner) => @has_measurement_at(time, inner)
    :motion(first, second) => @has_measurement_at(time, first) or @has_measurement_at(time, second)
    :series(first, terms) =>
      @has_measurement_at(time, first) or terms.any(term => @has_measurement_at(time, term.operand))
    else => false
  }
}

// Returns an expression's type. One that has a problem has none.
pub fn Lookahead.sound_type(self, expression: Expression) -> Type? {
  claim result == typing.type_of(@scope, expression)

  match expression.form {
    :number(_) => :number
    :name(name, written) => @type_of_name(name, written) catch _ { none }
    :group(inner) => @sound_type(inner)
    :coordinates(_) => none
    :call(function, inner) => types.apply(@scope.tree, function, try @sound_type(inner)) catch _ {
      return none
    }
    :product(operator, first, second) => types.combine(
      operator,
      try @sound_type(first),
      try @sound_type(second),
    ) catch _ {
      return none
    }
    :motion(first, second) =>
      types.join(@scope.tree, try @sound_type(first), try @sound_type(second))
    :series(first, terms) => {
      spec first_type = typing.type_of(@scope, first)
      proof typing.stays_wrong(@scope, first_type, terms, 0, terms.size)
      var left = try @sound_type(first)
      for i, term in terms {
        invariant typing.type_of_series(@scope, first_type, terms, i) == left

        proof typing.stays_wrong(@scope, first_type, terms, i + 1, terms.size)
        left = types.combine(term.operator, left, try @sound_type(term.operand)) catch _ {
          return none
        }
      }

      left
    }
  }
}

fn Lookahead.type_of_name(self, name: Name, written: WrittenStep?) -> Type? {
  match (@scope.value(name), written) {
    (:typed(value), none) => value
    (:typed(_), some(_)) => none
    (:link(hop), none) => types.of_hop(@scope.tree, hop, none)
    (:link(hop), some(given)) => types.of_hop(@scope.tree, hop, @scope.step(given))
  }
}

// Code with a motion in it has two steps to offer on each side. If `gps` is at t, and `wheel` leads
// from t-1, then at the start of `gps then wheel`, `of_motion` finds t-1, and `outside` finds t.
pub type Search =
  // The start of the first motion, or the end of the last. Whatever meets the code has to be at
  // this step, since a motion is never replaced. A `motion` at one step, or with none on this side,
  // doesn't count as one.
  | of_motion
  // The first step on this side of all the motions, counting the nearest one's own. Every `motion`
  // counts, so this never comes from beyond one, and can stand in for a step that it lacks.
  | outside

// `has_motion` only counts the motions that the search does.
pub data Found { step: Step? = none, has_motion: Bool = false }

fn Found.merge(edit self, take later: Found) {
  @has_motion = @has_motion or later.has_motion
  if @step is none { @step = later.step }
}

// Finds the step that an expression has on one side. It's inline since most operands are names, and
// nested code is searched again at each level.
pub inline fn Lookahead.find(self, search: Search, side: Side, expression: Expression) -> Found {
  :name(name, written) = expression.form else return @find_in_compound(search, side, expression)
  if @scope.motion_named(name) is some(motion) {
    return Found { step: if side is :start { motion.start } else { motion.end }, has_motion: true }
  }

  Found { step: if search is :outside { @scope.step_of(name, written) } else { none } }
}

fn Lookahead.find_in_compound(self, search: Search, side: Side, expression: Expression) -> Found {
  match expression.form {
    :motion(first, second) => if search is :outside {
      pose = if side is :start { @find(search, side, first) } else { @find(search, side, second) }
      Found { ..pose, has_motion: true }
    } else {
      (start, end) = (@first_step(first), @first_step(second))
      step = if start == end { none } else if side is :start { start } else { end }
      Found { has_motion: step is not none, step }
    }
    _ if is_sealed(expression.form) => Found {}
    :call(:inverse, inner) => @find(search, side.opposite(), inner)
    :group(inner) | :call(_, inner) => @find(search, side, inner)
    else => @find_in_operands(search, side, expression)
  }
}

// Like `find`, for the operands of a series or a product, even if that's `dot`.
pub fn Lookahead.find_in_operands(
  self,
  search: Search,
  side: Side,
  operation: Expression,
) -> Found {
  match operation.form {
    :product(_, first, second) => {
      var found = @find(search, side, first)
      found.merge(@find(search, side, second))
      found
    }
    :series(first, terms) => {
      var found = @find(search, side, first)
      for term in terms {
        // A motion hides the motions beyond it, and in a pipeline, the other steps as well.
        can_hide = search is :of_motion or term.operator is :then
        if can_hide and side is :start and found.has_motion { break }
        next = @find(search, side, term.operand)
        if not next.has_motion and next.step is none { continue }
        if can_hide and side is :end and next.has_motion { found = next } else { found.merge(next) }
      }

      found
    }
    else => Found {}
  }
}

// Returns the step that a value needs to meet this side of an expression.
pub fn Lookahead.step_to_meet(self, side: Side, expression: Expression) -> Step? {
  if @has_motion and @find(:of_motion, side, expression).step is some(step) { return step }
  @first_step(expression)
}

// Returns the first step that an expression writes or uses, on either side of its motions.
pub fn Lookahead.first_step(self, expression: Expression) -> Step? {
  match expression.form {
    :name(name, written) => @scope.step_of(name, written)
    :motion(first, _) => @first_step(first)
    _ if is_sealed(expression.form) => none
    else => expression.find_inside(inner => @first_step(inner))
  }
}

// Returns whether the steps inside a form count only there, since its result has none.
fn is_sealed(form: Form) -> Bool {
  form is :coordinates(_) | :call(:hold | :length, _) | :product(:dot, _, _)
}

// Returns the first step that's written on a fixed link, even inside `hold`, `length` or `dot`.
pub fn Lookahead.first_fixed_step(self, expression: Expression) -> Step? {
  if expression.form is :name(name, written) { return @scope.step_on_fixed_link(name, try written) }
  expression.find_inside(inner => @first_fixed_step(inner))
}
