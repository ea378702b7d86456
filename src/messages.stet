// Says why some types don't go together.
import ./frames { Tree }
import ./problems { Note }
import ./types { Function, Mismatch, Operator, Type }

fn noun(value: Type) -> Str {
  match value {
    :number => "number"
    :vector(vector) => vector.kind.name
    :transform(_) | :motion(_) => "transform"
  }
}

pub fn for_operator(
  tree: Tree,
  operator: Operator,
  left: Type,
  right: Type,
  why: Mismatch,
) -> Text {
  if why is :kinds { return for_kinds(operator, left, right) }
  mixed = if why is :frames { "frames" } else { "time steps" }
  first = left.describe(tree)
  second = right.describe(tree)
  if operator is :then {
    "{mixed} don't match: a {first} is followed by a {second}"
  } else {
    "{mixed} don't match: `{operator.symbol}` has a {first} and a {second}"
  }
}

fn for_kinds(operator: Operator, left: Type, right: Type) -> Text {
  match (operator, left, right) {
    (:add, :vector(_), :vector(_)) => "two points can't be added"
    (:multiply, :transform(_) | :motion(_), :vector(_) | :transform(_) | :motion(_))
      | (:multiply, :vector(_), :transform(_) | :motion(_)) =>
        "transforms are applied and composed with `then`, not `*`"
    (:then, :transform(_) | :motion(_), :vector(_)) =>
      "the {noun(right)} goes before `then`, and the transform after it"
    else => "`{operator.symbol}` can't combine a {noun(left)} with a {noun(right)}"
  }
}

// What to write instead, for operands of the wrong kinds.
pub fn advice(operator: Operator, left: Type, right: Type) -> List<Note> {
  (:add, :vector(_), :vector(_)) = (operator, left, right) else return []
  [:help("add a direction to a point instead. The midpoint of a and b is `a + (b - a) / 2`")]
}

pub fn for_function(tree: Tree, function: Function, argument: Type, why: Mismatch) -> Text {
  if why is :frames {
    reason = if argument is :vector(_) { "its frame moves" } else { "it crosses a moving link" }
    return "a {argument.describe(tree)} can't be held still, since {reason}"
  }

  needs = match function {
    :negate => "`-` needs a direction or a number"
    :inverse => "`inverse` needs a transform"
    :length | :unit => "`{function.name}` needs a direction"
    :hold => "`hold` needs a point, a direction or an ordinary transform"
  }

  given = if function is :hold and argument is :motion(_) { "motion" } else { noun(argument) }
  "{needs}, but this is a {given}"
}

pub fn for_declaration(tree: Tree, declared: Type, actual: Type) -> Text {
  "expected a {declared.describe(tree)}, but this is a {actual.describe(tree)}"
}
