// Fills in a target's templates, such as `({type}){x}`.
import ./parentheses { Fragment, Operands }

// Fills in a template that's an expression.
pub fn fill(template: Str, slots: [(Str, Fragment)], operands: Operands = :protected) -> Fragment {
  (text, shape) = with_slots_replaced(template, slots, operands)
  parentheses.filled_template(text, shape)
}

// Fills in any template, such as a function's definition, where the result isn't an operand.
pub fn fill_text(template: Str, slots: [(Str, Fragment)], operands: Operands = :protected) -> Text {
  with_slots_replaced(template, slots, operands).0
}

// Replaces each `{name}` that's among the slots. Other braces are left as they are. It returns the
// text, and its shape, which has one character in place of each slot.
fn with_slots_replaced(
  template: Str,
  slots: [(Str, Fragment)],
  operands: Operands,
) -> (Text, Text) {
  var text = "", shape = ""
  for index, piece in template.split('{').list() {
    (name, rest) = piece.cut('}')
    if index > 0
        and rest is some(after)
        and slots.first_where(slot => slot.0 == name) is some(slot) {
      text.add(parentheses.in_slot(copy slot.1, shape, after, operands))
      text.add(after)

      // An operand that comes after something, as in `{a}.div.{b}`, isn't part of the same word.
      shape.add(if shape.is_empty() or name == "type" { "x" } else { "?" })
      shape.add(after)
    } else {
      plain = if index > 0 { "\{{piece}" } else { "{piece}" }
      text.add(plain)
      shape.add(plain)
    }
  }

  (text, shape)
}
