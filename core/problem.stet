// The reasons why a formula can't be emitted.
import ./formula { Condition, Formula }
import ./range { Range }

pub type Problem =
  // No type holds this range, which covers the subexpression's operands and its result.
  | too_wide(Formula, Range)
  // No type holds this range, which covers both sides of the comparison.
  | too_wide_to_compare(Condition, Range)
  // The division, and the range of its divisor.
  | may_divide_by_zero(Formula, Range)
  // The type that the caller gave an input or the result doesn't hold its range.
  | does_not_fit(Formula, Range, Text)
  | unknown_input(Text)
  | duplicate_input(Text)
  // An input's name isn't an identifier, or a path of them such as `size.width`.
  | bad_name(Text)
  // An input's name would hide something that the code needs, such as a type or a helper.
  | name_in_use(Text)
  | unknown_type(Text)
  | bad_target(Text)

pub Problem is Shown {
  fn text(self) -> Text {
    match self {
      :too_wide(formula, needed) => "no type is wide enough for {formula}, which needs {needed}"
      :too_wide_to_compare(comparison, needed) =>
        "no type is wide enough for {comparison}, which needs {needed}"
      :may_divide_by_zero(formula, divisors) => {
        "{formula} may divide by zero, since its divisor is in {divisors}"
      }
      :does_not_fit(formula, range, type_name) => {
        "{formula} is in {range}, which doesn't fit in {type_name}"
      }
      :unknown_input(name) => "no range was given for {name}"
      :duplicate_input(name) => "two inputs are named {name}"
      :bad_name(name) => "`{name}` can't be the name of an input"
      :name_in_use(name) => "an input named {name} would hide a name that the code uses"
      :unknown_type(name) => "the target has no type named {name}"
      :bad_target(flaw) => "the target's description is wrong: {flaw}"
    }
  }
}
