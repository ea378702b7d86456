// Parses one line of the geometry language. README.md has the grammar.
import scan { Scanner }
import ./frames { Mobility }
import ./types { Function, Kind, Operator }

// Byte offsets in a line.
pub data Span { start: Size, end: Size }

pub data Name { text: Text, span: Span }
pub data WrittenStep { base: Name?, offset: Int }

pub data WrittenType { shape: Shape, step: WrittenStep?, span: Span }

pub type Shape =
  | number
  | vector(Kind, frame: Name)
  | transform(source: Name, destination: Name)
  | motion(source: Name, start: WrittenStep, destination: Name, end: WrittenStep)

pub data Expression { form: Form, span: Span }

pub type Form =
  | number(Text)
  | name(Name, WrittenStep?)
  | group(Expression)
  | coordinates(List<Expression>)
  | call(Function, Expression)
  | product(Operator, Expression, Expression)  // dot or cross
  | motion(Expression, Expression)
  | series(Expression, List<Term>)  // This is flat, so that a long one doesn't make a deep tree.

pub data Term { operator: Operator, operand: Expression }

// These three are for an operation, which is a series or a product.
pub fn Expression.first_operator(self) -> Operator {
  match @form {
    :product(operator, _, _) => operator
    :series(_, terms) => terms[0].operator
    else => panic("only an operation has operators")
  }
}

pub fn Expression.operand_count(self) -> Int {
  match @form {
    :product(_, _, _) => 2
    :series(_, terms) => terms.size + 1
    else => panic("only an operation has operands")
  }
}

pub fn Expression.operand(self, index: Int) -> read Expression {
  match @form {
    :product(_, first, _) | :series(first, _) if index == 0 => first
    :product(_, _, second) if index == 1 => second
    :series(_, terms) => terms[index - 1].operand
    else => panic("there's no such operand")
  }
}

// Returns whether this expression, or any that's in it, has a form that's wanted.
pub fn Expression.has_part(self, is_wanted: fn(Form) -> Bool) -> Bool {
  is_wanted(@form) or match @form {
    :number(_) | :name(_, _) => false
    :group(inner) | :call(_, inner) => inner.has_part(is_wanted)
    :coordinates(parts) => parts.any(part => part.has_part(is_wanted))
    :product(_, first, second) | :motion(first, second) =>
      first.has_part(is_wanted) or second.has_part(is_wanted)
    :series(first, terms) =>
      first.has_part(is_wanted) or terms.any(term => term.operand.has_part(is_wanted))
  }
}

// Returns the first answer that `find` gives for an expression that's directly inside this one.
pub fn Expression.find_inside<T: Owned>(self, find: fn(Expression) -> T?) -> T? {
  match @form {
    :number(_) | :name(_, _) => none
    :group(inner) | :call(_, inner) => find(inner)
    :product(_, first, second) | :motion(first, second) => find(first) else find(second)
    :coordinates(parts) => {
      for part in parts {
        if find(part) is some(answer) { return answer }
      }

      none
    }
    :series(first, terms) => {
      if find(first) is some(answer) { return answer }
      for term in terms {
        if find(term.operand) is some(answer) { return answer }
      }

      none
    }
  }
}

pub data Mounting { parent: Name, mobility: Mobility, link_name: Name? }

pub type Statement =
  | frame(Name, Mounting?)
  | step(Name)
  | input(Name, WrittenType)
  | let(Name, WrittenType?, Expression)

pub data SyntaxError { message: Text, offset: Size }

const digits = ascii_set("0123456789")
const name_bytes = ascii_set_where(c => c is 'a'..='z' | 'A'..='Z' | '0'..='9' | '_')

// Returns a line without its comment.
pub fn code_of(line: Str) -> Str { line.cut('#').0.trim_end() }

// Returns none for a line that's blank or only a comment.
pub fn parse(line: Str) -> Statement? {
  var input = scan.new(code_of(line))
  if input.skip_to_token() is none { return none }
  statement = parse_statement(edit input) catch TooDeep(_) {
    fail SyntaxError { message: "this expression is nested too deeply", offset: input.offset() }
  }

  if input.skip_to_token() is not none { fail expected(edit input, "the end of the line") }
  statement
}

// Returns whether a statement that a repair wrote would be refused for its nesting.
pub fn is_too_deep(code: Str) -> Bool {
  // Few lines need parsing to tell. A level takes a byte, and without `--`, a pair of parentheses
  // adds at most two levels.
  if code.size < 100 or (deepest_parentheses(code) < 50 and not code.contains("--")) {
    return false
  }

  _ = parse(code) catch _ { return true }
  false
}

fn deepest_parentheses(code: Str) -> Int {
  var depth = 0, deepest = 0
  for byte in code.bytes {
    if byte == '(' { depth += 1 } else if byte == ')' { depth -= 1 }
    deepest = max(deepest, depth)
  }

  deepest
}

fn parse_statement(edit input: Scanner) -> Statement {
  if eat(edit input, "frame") {
    name = parse_name(edit input, "a name for the frame")
    if input.skip_to_token() is none { return :frame(name, none) }
    :frame(name, parse_mounting(edit input))
  } else if eat(edit input, "step") {
    :step(parse_name(edit input, "a name for the time step"))
  } else if eat(edit input, "input") {
    name = parse_name(edit input, "a name for the input")
    demand(edit input, ":")
    :input(name, parse_type(edit input))
  } else if eat(edit input, "let") {
    name = parse_name(edit input, "a name for the value")
    declared: WrittenType? = if eat(edit input, ":") { parse_type(edit input) } else { none }
    demand(edit input, "=")
    :let(name, declared, parse_expression(edit input))
  } else {
    fail expected(edit input, "`frame`, `step`, `input` or `let`")
  }
}

fn parse_mounting(edit input: Scanner) -> Mounting {
  demand(edit input, "in")
  parent = parse_name(edit input, "the parent frame")

  // There's no default, since a moving link that passed for a fixed one would hide stale poses.
  mobility: Mobility = if eat(edit input, "fixed") {
    :fixed
  } else if eat(edit input, "moving") {
    :moving
  } else {
    fail expected(edit input, "`fixed` or `moving`")
  }

  if not eat(edit input, "as") { return Mounting { parent, mobility, link_name: none } }

  Mounting { parent, mobility, link_name: parse_name(edit input, "a name for the transform") }
}

fn parse_type(edit input: Scanner) -> WrittenType {
  start = token_start(edit input)
  shape = parse_shape(edit input)
  span = Span { start, end: input.offset() }
  if shape is :number | :motion(_, _, _, _) or not eat(edit input, "at") {
    return WrittenType { shape, step: none, span }
  }

  WrittenType { shape, step: parse_step(edit input), span }
}

fn parse_shape(edit input: Scanner) -> Shape {
  if eat(edit input, "number") { return :number }
  for kind in Kind.all {
    if eat(edit input, kind.name) {
      demand(edit input, "in")
      return :vector(kind, parse_name(edit input, "a frame"))
    }
  }

  if not eat(edit input, "transform") {
    fail expected(edit input, "`point`, `direction`, `transform` or `number`")
  }

  source = parse_name(edit input, "a frame")
  first_step: WrittenStep? = if eat(edit input, "at") {
    parse_step(edit input, is_before_arrow: true)
  } else {
    none
  }

  demand(edit input, "->")
  destination = parse_name(edit input, "a frame")
  start = first_step else return :transform(source, destination)
  demand(edit input, "at")
  :motion(source, start, destination, parse_step(edit input))
}

fn parse_step(edit input: Scanner, is_before_arrow: Bool = false) -> WrittenStep {
  if is_at_digit(edit input) {
    return WrittenStep { base: none, offset: parse_count(edit input) }
  }

  base = parse_name(edit input, "a time step")
  var ahead = copy input
  offset = if is_before_arrow and eat(edit ahead, "->") {
    0
  } else if eat(edit input, "+") {
    parse_count(edit input)
  } else if eat(edit input, "-") {
    -parse_count(edit input)
  } else {
    0
  }

  WrittenStep { base, offset }
}

fn parse_count(edit input: Scanner) -> Int {
  if not is_at_digit(edit input) { fail expected(edit input, "a whole number of steps") }
  offset = input.offset()
  input.eat_while(digits).to_int()
    else fail SyntaxError { message: "this is too many steps", offset }
}

// The operators that are written between their operands, from the loosest to the tightest.
const levels: List<List<Operator>> = [[:then], [:add, :subtract], [:multiply, :divide]]

fn parse_expression(edit input: Scanner, level: Size = 0) -> Expression {
  max_depth 800  // Each pair of parentheses takes four of these.

  operators = levels.get(level) else return parse_operand(edit input)
  first = parse_expression(edit input, level + 1)
  var operator = eat_operator(edit input, operators) else return first
  var terms = List<Term>()
  loop {
    terms.push(Term { operator, operand: parse_expression(edit input, level + 1) })
    operator = eat_operator(edit input, operators) else break
  }

  span = Span { start: first.span.start, end: terms[terms.size - 1].operand.span.end }
  Expression { form: :series(first, terms), span }
}

fn eat_operator(edit input: Scanner, operators: [Operator]) -> Operator? {
  next = try input.skip_to_token()
  operators.first_where(each => each.symbol[0] == next and eat(edit input, each.symbol))
}

fn parse_operand(edit input: Scanner) -> Expression {
  max_depth 200  // Deeper nesting is refused, so that no line can overflow the stack.

  start = token_start(edit input)
  if eat(edit input, "-") {
    operand = parse_operand(edit input)
    span = Span { start, end: operand.span.end }
    return Expression { form: :call(:negate, operand), span }
  }

  form: Form = if is_at_digit(edit input) {
    :number(parse_number(edit input))
  } else if eat(edit input, "(") {
    var parts = parse_arguments(edit input)
    match parts.size {
      1 => :group(parts.remove(0))
      3 => :coordinates(parts)
      else => fail SyntaxError { message: "coordinates have three numbers", offset: start }
    }
  } else {
    name = parse_name(edit input, "a value")
    if eat(edit input, "(") {
      call_of(name, parse_arguments(edit input))
    } else if eat(edit input, "[") {
      step = parse_step(edit input)
      demand(edit input, "]")
      :name(name, step)
    } else {
      return Expression { form: :name(name, none), span: name.span }
    }
  }

  Expression { form, span: Span { start, end: input.offset() } }
}

// Parses what follows an opening parenthesis.
fn parse_arguments(edit input: Scanner) -> List<Expression> {
  var arguments: List<Expression> = [parse_expression(edit input)]
  while eat(edit input, ",") { arguments.push(parse_expression(edit input)) }
  demand(edit input, ")")
  arguments
}

fn call_of(name: Name, take arguments: List<Expression>) -> Form {
  offset = name.span.start
  if Function.from_name(name.text) is some(function) and function is not :negate {
    if arguments.size != 1 {
      fail SyntaxError { message: "`{name.text}` takes one value", offset }
    }

    return :call(function, arguments.remove(0))
  }

  if Operator.from_name(name.text) is some(operator) and operator is :dot | :cross {
    (left, right) = two_values(name, arguments)
    return :product(operator, left, right)
  }

  if name.text == "motion" {
    (first, second) = two_values(name, arguments)
    return :motion(first, second)
  }

  fail SyntaxError {
    message: "`{name.text}` isn't a function. To apply a transform, write `value then transform`",
    offset,
  }
}

fn two_values(function: Name, take arguments: List<Expression>) -> (Expression, Expression) {
  if arguments.size != 2 {
    fail SyntaxError { message: "`{function.text}` takes two values", offset: function.span.start }
  }

  first = arguments.remove(0)
  (first, arguments.remove(0))
}

// A number is kept as text, since the checker never computes with it.
fn parse_number(edit input: Scanner) -> Text {
  start = input.offset()
  input.skip_while(digits)
  if input.eat(".") { demand_digits(edit input) }
  if input.eat("e") or input.eat("E") {
    _ = input.eat("-") or input.eat("+")
    demand_digits(edit input)
  }

  input.text_since(start)
}

fn demand_digits(edit input: Scanner) {
  if input.eat_while(digits).is_empty() {
    fail SyntaxError { message: "expected a digit", offset: input.offset() }
  }
}

fn parse_name(edit input: Scanner, what: Str) -> Name {
  start = token_start(edit input)
  var ahead = input
  text = ahead.eat_while(name_bytes)
  if text.is_empty() or text == "then" or is_at_digit(edit input) {
    fail expected(edit input, what)
  }

  input = ahead
  Name { text, span: Span { start, end: input.offset() } }
}

fn token_start(edit input: Scanner) -> Size {
  _ = input.skip_to_token()
  input.offset()
}

fn is_at_digit(edit input: Scanner) -> Bool {
  input.skip_to_token() is some(byte) and byte.is_digit()
}

// Consumes a keyword or a symbol if it comes next.
fn eat(edit input: Scanner, token: Str) -> Bool {
  // Most tries fail, and the first byte is a quick way to tell.
  if input.skip_to_token() != token[0] { return false }
  if name_bytes.has(token[0]) {
    input.eat_keyword(token, name_bytes)
  } else {
    input.eat_token(token)
  }
}

fn demand(edit input: Scanner, token: Str) {
  if not eat(edit input, token) { fail expected(edit input, "`{token}`") }
}

fn expected(edit input: Scanner, what: Str) -> SyntaxError {
  SyntaxError { message: "expected {what}", offset: token_start(edit input) }
}
