// Decides where emitted code has parentheses, and where they're left out.
//
// Languages disagree about precedence, so an operand gets them unless one of these holds:
// - It's an atom, such as a name or a call.
// - It's a sum or a product inside another. All that's assumed there is that `*` binds more tightly
//   than `+` and `-`, and that those group to the left.
// - It's an argument of a helper, or its template encloses it, as `f({x})` does.
// - The template is one of C's or Rust's that are named at the end of this file.
import ./forms { Form, Place }
import ./formula { Arithmetic, Binding }
import ./names { word_bytes }
import ./target { Target }

// A piece of source code.
pub data Fragment { text: Text, binding: Binding }

pub fn atom(take text: Text) -> Fragment { Fragment { text, binding: :atom } }

// The text, in parentheses if it doesn't bind as tightly as is needed.
fn Fragment.as_operand(take self, needed: Binding) -> Text {
  if Int(@binding) >= Int(needed) { @text } else { "({@text})" }
}

// A negation always gets parentheses as an operand, since Pascal reads `-a div b` as `-(a div b)`,
// and `--a` is a decrement in C and a comment in Lua.
pub fn negation(take operand: Fragment) -> Fragment {
  Fragment { text: "-{operand.as_operand(:atom)}", binding: :loose }
}

// `a + (b + c)` keeps its parentheses, since `a + b` might overflow where `b + c` doesn't.
pub fn arithmetic(operator: Arithmetic, take left: Fragment, take right: Fragment) -> Fragment {
  is_product = operator == :mul
  var text = left.as_operand(if is_product { :product } else { :sum })
  text.add(" {operator.symbol} ")
  text.add(right.as_operand(if is_product { :atom } else { :product }))
  Fragment { text, binding: if is_product { :product } else { :sum } }
}

// Whether a template's operands have to be kept from coming apart, or are known to be safe as they
// are.
pub type Operands = protected | bare

// An operand's text, for a slot that's between these two parts of a template.
pub fn in_slot(take operand: Fragment, before: Str, after: Str, operands: Operands) -> Text {
  // Python reads `5.` as a float, and Ruby reads `-5.div(x)` as `(-5).div(x)`.
  if after.starts_with(".") and operand.text.bytes.first() is some('0'..='9') {
    return "({operand.text})"
  }

  operand.as_operand(if operands == :bare or is_enclosed(before, after) { :loose } else { :atom })
}

// Whether a slot is a whole argument, or is alone in parentheses.
fn is_enclosed(before: Str, after: Str) -> Bool {
  before.trim_end().bytes.last() is some('(' | ',')
    and after.trim_start().bytes.first() is some(')' | ',')
}

// An expression that came from a template. Its shape has one character in place of each slot.
pub fn filled_template(take text: Text, shape: Str) -> Fragment {
  if outside_brackets(shape) is some(outer) and stays_whole(outer) {
    Fragment { text, binding: if is_atom(outer) { :atom } else { :loose } }
  } else {
    atom("({text})")
  }
}

// Empties the outermost brackets, so that `f(x, y) + 1` becomes `f() + 1`. Returns none if they
// don't pair up, as when one is inside a string.
fn outside_brackets(shape: Str) -> Text? {
  var outer = "", depth = 0
  for c in shape.chars {
    if c is ')' | ']' | '}' { depth -= 1 }
    if depth < 0 { return none }
    if depth == 0 { outer.push_char(c) }
    if c is '(' | '[' | '{' { depth += 1 }
  }

  if depth == 0 { outer } else { none }
}

// Whether it can be an argument or a statement. A comma operator would end the one, and in Rust a
// block would end the other, as in `match x {} / y`.
fn stays_whole(outer: Str) -> Bool {
  after_blocks = outer.split('}').map(after => after.trim())[1..]
  not outer.has(',')
    and not outer.has(';')
    and after_blocks.all(after => after.is_empty() or after == "()" or after.starts_with("else"))
}

// Whether it's like `x`, `()`, `Math.trunc()` or `x.toLong()`, but not a cast such as `()x`.
// Python's `not()` and Fortran's `().ne.()` only look like calls.
fn is_atom(outer: Str) -> Bool {
  not outer.lower_ascii().starts_with("not(")
    and not outer.contains(".(")
    and outer.split('.').all(part => part.trim_suffix("()").bytes.all(byte => word_bytes.has(byte)))
}

// The rest of this file is about two languages, whose templates are recognized by their exact text.
// targets.stet and the defaults in target.stet take them from here. A description that changes one,
// even by a space, gets its parentheses back. So only edit one here if its operands are still safe
// without them.

// C's operators have a known precedence, and its helpers rely on that.
pub const c_definition =
  `static inline {type} {name}({parameters}) { return {condition} ? {then} : {otherwise}; }`

pub const c_both = `{a} && {b}`
pub const c_not_equal = `{a} != {b}`
pub const c_quotient = `{a} / {b}`
pub const c_remainder = `{a} % {b}`

// Rust's keyword and braces set each part apart, and its compiler warns of parentheses there.
pub const rust_if = `if {condition} { {then} } else { {otherwise} }`

// How the operands of a choice, a comparison, an "and", an "or" or a "not" are written.
pub fn operands_of_form(target: Target, form: Form, place: Place) -> Operands {
  is_bare = match place {
    // A choice is the whole of Rust's `if`, so one that has anything more is the caller's own.
    :expression => form == :choice and target.choices.choice == rust_if
    :helper(type_name) => form == :junction(:both) and is_plain_c(target, type_name)
  }

  if is_bare { :bare } else { :protected }
}

// How a helper's test and its two values are written.
pub fn operands_of_definition(target: Target, type_name: Str) -> Operands {
  is_bare = is_plain_c(target, type_name) or has_rust_if_as_body(target.helpers.definition)
  if is_bare { :bare } else { :protected }
}

// Unlike a choice, a definition always has more around its `if`, such as a signature, so the `if`
// is searched for. That's only safe if none of the three slots is also used outside it.
fn has_rust_if_as_body(definition: Str) -> Bool {
  definition.contains(rust_if)
    and [`{condition}`, `{then}`, `{otherwise}`].all(slot => definition.count(slot) == 1)
}

// Whether a helper's definition and operators are all C's own. Its literals and casts can be any,
// since they're only ever operands of those operators, and are protected there.
fn is_plain_c(target: Target, type_name: Str) -> Bool {
  target.helpers.definition == c_definition
    and target.helpers.both == c_both
    and target.helpers.not_equal == c_not_equal
    and target.types.get(type_name) is some(described)
    and described.quotient == c_quotient
    and described.remainder == c_remainder
}
