// Writes an expression with brackets around each series, to show how it was grouped.
fn outline(expression: Expression) -> Text {
  match expression.form {
    :number(text) => text
    :name(name, none) => name.text
    :name(name, some(step)) => "{name.text}@{step.base?.text else ""}:{step.offset}"
    :group(inner) => outline(inner)
    :coordinates(parts) => "<{parts.map(outline).join(" ")}>"
    :call(function, argument) => "{function.name}({outline(argument)})"
    :product(operator, left, right) => "{operator.name}({outline(left)} {outline(right)})"
    :motion(first, second) => "motion({outline(first)} {outline(second)})"
    :series(first, terms) => "[{outline(first)}{terms.map(term => " {term.operator.symbol} {outline(term.operand)}").join("")}]"
  }
}

fn grouping(text: Str) -> Text {
  some(:let(_, _, value)) = parse("let x = {text}") else panic("it's a let")
  outline(value)
}

test grouping {
  "a + b * 2 then m then n"                          => "[[a + [b * 2]] then m then n]"
  "(a then m) - -b/1.5e-3"                           => "[[a then m] - [negate(b) / 1.5e-3]]"
  "inverse(pose[t - 1]) then pose[7] then pose[t+2]" => "[inverse(pose@t:-1) then pose@:7 then pose@t:2]"
  "dot(a, unit(b))  # a comment"                     => "dot(a unit(b))"
  "(1, -2, length)"                                  => "<1 negate(2) length>"
  "motion(motion, a then b)"                         => "motion(motion [a then b])"
  "thenceforth"                                      => "thenceforth"
}

test "declarations are read" {
  expect parse("  # nothing") is none
  expect parse("frame road") is some(:frame(_, none))
  expect parse("frame car in road moving as pose") is some(:frame(_, some(mounting)))
    and mounting.mobility is :moving
    and mounting.link_name?.text == "pose"
  expect parse("input fix: transform car -> road at t-1") is some(:input(_, written))
    and written.shape is :transform(_, _)
    and written.step?.offset == -1
}

fn complaint(line: Str) -> Text {
  _ = parse(line) catch e { return "{e.offset}: {e.message}" }
  "accepted"
}

test complaint {
  "car in road"                     => "0: expected `frame`, `step`, `input` or `let`"
  "frame car in road"               => "17: expected `fixed` or `moving`"
  "frame then"                      => "6: expected a name for the frame"
  "input 2x: number"                => "6: expected a name for the input"
  "input x: number at t"            => "16: expected the end of the line"
  "input x: vector in car"          => "9: expected `point`, `direction`, `transform` or `number`"
  "input x: point in car at t+u"    => "27: expected a whole number of steps"
  "let x = a[99999999999999999999]" => "10: this is too many steps"
  "let x = (a + b"                  => "14: expected `)`"
  "let x = a then"                  => "14: expected a value"
  "let x = (1, 2)"                  => "8: coordinates have three numbers"
  "let x = 1."                      => "10: expected a digit"
  "let x = dot(a)"                  => "8: `dot` takes two values"
  "let x = motion(a)"               => "8: `motion` takes two values"
  "let x = hold(a, b)"              => "8: `hold` takes one value"
  "let x = mount(a)"                => "8: `mount` isn't a function. To apply a transform, write `value then transform`"
  "let é = 1"                       => "4: expected a name for the value"
}

test "a motion has both of its steps, and no more" {
  expect complaint("input x: transform a at t-1->b at 3") == "accepted"
  expect complaint("input x: transform a at t->b at t") == "accepted"
  expect complaint("input x: transform a at t -> b") == "30: expected `at`"
  expect complaint("let x: transform a at 0 -> b = y") == "29: expected `at`"
  expect complaint("input x: transform a at 0 -> b at 1 at 2") == "36: expected the end of the line"
  expect complaint("input x: point in a at t -> b") == "26: expected a whole number of steps"
}

test "deep nesting is refused, and a long series isn't" {
  expect complaint("let x = {"(".repeat(5000)}").ends_with("nested too deeply")
  expect complaint("let x = {"-".repeat(5000)}1").ends_with("nested too deeply")
  expect complaint("let x = 1{" + 1".repeat(5000)}") == "accepted"
}
