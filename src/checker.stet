// Checks a program a line at a time.
import ./inference { Inference }
import ./problems { Problem, Stop }
import ./scope { Scope }
import ./syntax { Expression, Name, Span, Statement, WrittenType }
import ./types { Type }
import ./typing

// What was learned from one line.
pub data Verdict {
  problems: List<Problem> = [],
  repaired: Text? = none,  // the statement with all of its problems mended, if they can be
  // the name that it declares, and that name's type once it's repaired
  value: (Text, Type)? = none,
}

spec fn Verdict.passes_as(self) -> Type? {
  if @problems.size == 0 and @value is some((_, type_of)) { type_of } else { none }
}

pub type Checker { pub readonly scope: Scope, has_syntax_error: Bool }

pub fn Checker.new() -> Checker { Checker { scope: Scope.new(), has_syntax_error: false } }

pub fn Checker.check_line(edit self, line: Str) -> Verdict {
  // A `let` passes just when it keeps every rule, and its name then has the type that they give.
  claim if not old @has_syntax_error
      and syntax.parse(line) returns some(:let(name, written, value)) {
    result.passes_as() == typing.type_of_let(old @scope, name, written, value)
  }

  // One that breaks a rule is never let by in silence, unless an earlier declaration was refused.
  claim if not old @has_syntax_error
      and not (old @scope).has_refusal()
      and syntax.parse(line) returns some(:let(name, written, value)) {
    (result.problems.size > 0) == (typing.type_of_let(old @scope, name, written, value) is none)
  }

  // An `input` passes just when its name is new and its type may be declared.
  claim if not old @has_syntax_error and syntax.parse(line) returns some(:input(name, written)) {
    result.passes_as() == typing.type_of_input(old @scope, name, written)
  }

  // Later lines see a name with the type that was reported for it.
  claim if result.value is some((name, type_of)) { @scope.type_named(name) == type_of }

  // No line takes a value away, or changes its type.
  claim every name: Text {
    if (old @scope).type_named(name) is some(type_of) { @scope.type_named(name) == type_of }
  }

  parsed = syntax.parse(line) catch e {
    @has_syntax_error = true
    span = Span { start: e.offset, end: e.offset }
    return Verdict { problems: [Problem { span, message: e.message }] }
  }

  statement = parsed else return Verdict {}

  // There's no telling what an unreadable line declared, so later ones are only parsed.
  if @has_syntax_error { return Verdict {} }

  var verdict = Verdict {}
  @check_statement(statement, edit verdict) catch stop {
    if stop is :problem(problem) { verdict.problems.push(problem) }
    @refuse(statement)
  }

  verdict
}

fn Checker.check_statement(edit self, statement: Statement, edit verdict: Verdict) {
  match statement {
    :frame(name, none) => @scope.declare_root(name)
    :frame(name, some(mounting)) => @scope.declare_frame(name, mounting)
    :step(name) => @scope.declare_step(name)
    :input(name, written) => {
      declared = @scope.resolve(written)
      @scope.declare_value(name, declared)
      verdict.value = (name.text, declared)
    }
    :let(name, written, value) => @check_let(name, written, value, edit verdict)
  }
}

fn Checker.check_let(
  edit self,
  name: Name,
  written: WrittenType?,
  value: Expression,
  edit verdict: Verdict,
) {
  @scope.check_unused(name)
  declared: Type? = if written is some(given) { @scope.resolve(given) } else { none }
  var inference = Inference.new(@scope)
  definition = inference.define(declared, value) catch stop {
    verdict.problems = inference.repaired

    // Later lines can still be checked against the type that was declared.
    if declared is some(known) { @scope.declare_value(name, known) }
    fail stop
  }

  verdict.problems = inference.repaired
  if edit verdict.problems.last() is some(last) {
    annotation = if declared is none { "" } else { ": {definition.type_of.describe(@scope.tree)}" }
    code = "let {name.text}{annotation} = {definition.code}"
    if syntax.is_too_deep(code) {
      last.notes.push(:help("once repaired, this line would be nested too deeply, so split it up"))
    } else {
      verdict.repaired = code
    }
  }

  @scope.declare_value(name, definition.type_of)
  verdict.value = (name.text, definition.type_of)
}

fn Checker.refuse(edit self, statement: Statement) {
  match statement {
    :frame(name, mounting) => {
      @scope.refuse(name)
      if mounting is some(given) { @scope.refuse(scope.link_name(name, given)) }
    }
    :step(name) | :input(name, _) | :let(name, _, _) => @scope.refuse(name)
  }
}
