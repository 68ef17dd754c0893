// Fills in a target's templates, such as `({type}){x}`.
//
// Languages disagree about precedence, so all that's assumed is that `*` binds more tightly than
// `+` and `-`, and that those group to the left. A template's operands and its result get
// parentheses unless its own brackets make them needless.
import ./formula { Binding }

// A piece of source code.
pub data Fragment { text: Text, binding: Binding }

pub fn atom(take text: Text) -> Fragment { Fragment { text, binding: :atom } }

// The text, in parentheses if it doesn't bind as tightly as is needed.
pub fn Fragment.as_operand(take self, needed: Binding) -> Text {
  if Int(@binding) >= Int(needed) { @text } else { "({@text})" }
}

// Replaces each `{name}` that's among the slots. Other braces are left as they are.
pub fn fill(template: Str, slots: [(Str, Fragment)]) -> Fragment {
  var text = "", shape = ""
  for index, piece in template.split('{').list() {
    (name, rest) = piece.cut('}')
    if index > 0
        and rest is some(after)
        and slots.first_where(slot => slot.0 == name) is some(slot) {
      text.add(placed(copy slot.1, shape, after))
      text.add(after)

      // An operand that comes after something, as in `{a}.div.{b}`, isn't part of the same word.
      shape.add(if shape.is_empty() or name == "type" { "x" } else { "?" })
      shape.add(after)
    } else {
      plain = if index > 0 { "\{{piece}" } else { "{piece}" }
      text.add(plain)
      shape.add(plain)
    }
  }

  Fragment { text, binding: if is_atom(shape) { :atom } else { :loose } }
}

// A number gets parentheses before a dot, since Python reads `5.` as a float, and Ruby reads
// `-5.div(x)` as `(-5).div(x)`.
fn placed(take operand: Fragment, before: Str, after: Str) -> Text {
  if after.starts_with(".") and operand.text.bytes.first() is some('0'..='9') {
    return "({operand.text})"
  }

  operand.as_operand(if is_enclosed(before, after) { :loose } else { :atom })
}

// Whether a slot is a whole argument, or is alone in parentheses.
fn is_enclosed(before: Str, after: Str) -> Bool {
  before.trim_end().bytes.last() is some('(' | ',')
    and after.trim_start().bytes.first() is some(')' | ',')
}

pub const word_bytes = ascii_set_where(c => c is 'a'..='z' | 'A'..='Z' | '0'..='9' | '_')

// Whether the text is like `x`, `(x as T)`, `Math.trunc(x / x)` or `x.toLong()`, but not `(T)x`.
fn is_atom(shape: Str) -> Bool {
  var depth = 0, is_after_brackets = false
  for byte in shape.bytes {
    if depth == 0 {
      may_follow = byte == '.' or (not is_after_brackets and (byte == '(' or word_bytes.has(byte)))
      if not may_follow { return false }
    }

    if byte == '(' { depth += 1 }
    if byte == ')' { depth -= 1 }
    is_after_brackets = byte == ')'
  }

  true
}
