// Fills in a target's templates, such as `({type}){x}`.
//
// Languages disagree about precedence, so all that's assumed is that `*` binds more tightly than
// `+` and `-`, and that those group to the left. A template's operands and its result get
// parentheses unless its own brackets make them needless.
import ./formula { Binding }

// A piece of source code.
pub data Fragment { text: Text, binding: Binding }

pub fn atom(take text: Text) -> Fragment { Fragment { text, binding: :atom } }

// The text, in parentheses if it doesn't bind as tightly as is needed.
pub fn Fragment.as_operand(take self, needed: Binding) -> Text {
  if Int(@binding) >= Int(needed) { @text } else { "({@text})" }
}

// Fills in a template that's an expression.
pub fn fill(template: Str, slots: [(Str, Fragment)]) -> Fragment {
  (text, shape) = with_slots_replaced(template, slots)
  if outside_brackets(shape) is some(outer) and stays_whole(outer) {
    Fragment { text, binding: if is_atom(outer) { :atom } else { :loose } }
  } else {
    atom("({text})")
  }
}

// Fills in one that isn't, such as a function's definition.
pub fn fill_declaration(template: Str, slots: [(Str, Fragment)]) -> Text {
  with_slots_replaced(template, slots).0
}

// Replaces each `{name}` that's among the slots. Other braces are left as they are. It returns the
// text, and its shape, which has one character in place of each slot.
fn with_slots_replaced(template: Str, slots: [(Str, Fragment)]) -> (Text, Text) {
  var text = "", shape = ""
  for index, piece in template.split('{').list() {
    (name, rest) = piece.cut('}')
    if index > 0
        and rest is some(after)
        and slots.first_where(slot => slot.0 == name) is some(slot) {
      text.add(placed(copy slot.1, shape, after))
      text.add(after)

      // An operand that comes after something, as in `{a}.div.{b}`, isn't part of the same word.
      shape.add(if shape.is_empty() or name == "type" { "x" } else { "?" })
      shape.add(after)
    } else {
      plain = if index > 0 { "\{{piece}" } else { "{piece}" }
      text.add(plain)
      shape.add(plain)
    }
  }

  (text, shape)
}

// A number gets parentheses before a dot, since Python reads `5.` as a float, and Ruby reads
// `-5.div(x)` as `(-5).div(x)`.
fn placed(take operand: Fragment, before: Str, after: Str) -> Text {
  if after.starts_with(".") and operand.text.bytes.first() is some('0'..='9') {
    return "({operand.text})"
  }

  operand.as_operand(if is_enclosed(before, after) { :loose } else { :atom })
}

// Whether a slot is a whole argument, or is alone in parentheses.
fn is_enclosed(before: Str, after: Str) -> Bool {
  before.trim_end().bytes.last() is some('(' | ',')
    and after.trim_start().bytes.first() is some(')' | ',')
}

pub const word_bytes = ascii_set_where(c => c is 'a'..='z' | 'A'..='Z' | '0'..='9' | '_')

// Empties the outermost brackets, so that `f(x, y) + 1` becomes `f() + 1`. Returns none if they
// don't pair up, as when one is inside a string.
fn outside_brackets(shape: Str) -> Text? {
  var outer = "", depth = 0
  for c in shape.chars {
    if c is ')' | ']' | '}' { depth -= 1 }
    if depth < 0 { return none }
    if depth == 0 { outer.push_char(c) }
    if c is '(' | '[' | '{' { depth += 1 }
  }

  if depth == 0 { outer } else { none }
}

// Whether it can be an argument or a statement. A comma operator would end the one, and in Rust a
// block would end the other, as in `match x {} / y`.
fn stays_whole(outer: Str) -> Bool {
  after_blocks = outer.split('}').map(after => after.trim())[1..]
  not outer.has(',')
    and not outer.has(';')
    and after_blocks.all(after => after.is_empty() or after == "()" or after.starts_with("else"))
}

// Whether it's like `x`, `()`, `Math.trunc()` or `x.toLong()`, but not a cast such as `()x`.
// Python's `not()` and Fortran's `().ne.()` only look like calls.
fn is_atom(outer: Str) -> Bool {
  not outer.lower_ascii().starts_with("not(")
    and not outer.contains(".(")
    and outer.split('.').all(part => part.trim_suffix("()").bytes.all(byte => word_bytes.has(byte)))
}
