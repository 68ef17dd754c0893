// Checks the text that callers supply, where a slip could give code that compiles but is wrong.
import ./code { Parameters }
import ./forms { Form }
import ./parentheses { atom }
import ./target { Target }
import ./template { fill }

// Says what's wrong, if a template is missing or would drop part of the code, if two helpers
// could share a name, or if two types would be written in the same way.
pub fn flaw_in_syntax(target: Target) -> Text? {
  helpers = target.helpers
  var templates: List<(Str, List<Text>)> = [
    (target.cast, if target.types.size > 1 { ["x", "type"] } else { ["x"] }),
    (helpers.definition, ["name", "parameters", "condition", "then", "otherwise"]),
    (helpers.parameter, ["name"]),
    (helpers.both, ["a", "b"]),
    (helpers.not_equal, ["a", "b"]),
  ]

  var words = Map<Text, Text>()
  for name, described in target.types {
    if described.literal is some(literal) { templates.push((literal, ["x"])) }
    templates.push((described.quotient, ["a", "b"]))
    templates.push((described.remainder, ["a", "b"]))
    if words.get(as_word(name)) is some(other) {
      return "the helpers for {other} and {name} would have the same names"
    }

    words[as_word(name)] = name
  }

  if target.types.all((_, described) => described.literal is none) {
    return "no type has a `literal`, so no number can be written"
  }

  for (template, slots) in templates {
    if missing_slot(template, slots) is some(flaw) { return flaw }
  }

  if not helpers.prefix.is_empty() and not is_identifier(helpers.prefix) {
    return "a name can't begin with `{helpers.prefix}`"
  }

  shared_literal(target)
}

// Says what's wrong, if the description doesn't tell how to write all of these forms.
pub fn flaw_in_forms(target: Target, needed: [Form]) -> Text? {
  var lacking = List<Text>()
  for form in needed {
    if form.template(target, :expression) is some(template) {
      if missing_slot(template, form.slots()) is some(flaw) { return flaw }
    } else {
      lacking.push("how {form.title()} is written")
    }
  }

  if lacking.is_empty() { none } else { "it doesn't tell {lacking.join(", or ")}" }
}

// Whether it has `#define {name}(`. A macro takes its arguments as text, so `n + 5` would come
// apart.
pub fn is_macro(definition: Str) -> Bool {
  definition.split('#').list()[1..].any(directive => {
    directive.trim_chars(blanks).strip_prefix("define") is some(rest)
      and rest.trim_chars(blanks).starts_with(`{name}(`)
  })
}

const blanks = ascii_set(" \t")

fn missing_slot(template: Str, slots: [Text]) -> Text? {
  slot = try slots.first_where(slot => not template.contains("\{{slot}}"))
  "the template `{template}` lacks \{{slot}}"
}

// A literal's type decides which casts are left out, so a wrong one would let an operation
// overflow. A promoted type's literals are only ever cast, so theirs doesn't matter.
fn shared_literal(target: Target) -> Text? {
  var owners = Map<Text, Text>()
  for name, described in target.types {
    literal = described.literal else continue
    if target.promotions.has(name) { continue }
    form = literal.replace(`{type}`, name)
    if owners.get(form) is some(other) {
      return "{other} and {name} have the same `literal`, which can only have one type"
    }

    owners[form] = name
  }

  none
}

// Makes a type's name, such as `long long`, fit to be part of a function's.
pub fn as_word(type_name: Str) -> Text {
  var word = ""
  for byte in type_name.bytes {
    word.push_char(if word_bytes.has(byte) { Char(byte) } else { '_' })
  }

  word
}

// An input is an identifier, or a path such as `size.width`. Anything else, such as `a + b`, might
// not hold together as an operand.
pub fn is_input_name(name: Str) -> Bool { name.split('.').all(part => is_identifier(part)) }

fn is_identifier(name: Str) -> Bool {
  name.bytes.first() is some(first)
    and not first.is_digit()
    and name.bytes.all(byte => word_bytes.has(byte))
}

// They're `a` and `b`, with as many underscores as it takes to hide nothing that a helper uses.
pub fn parameter_names(target: Target) -> Parameters {
  in_use = words_in_use(target, has_helpers: true)
  var a = "a", b = "b"
  while in_use.has(a) or in_use.has(b) {
    a.add("_")
    b.add("_")
  }

  Parameters { a, b }
}

// The target's types, and the words that its templates put in the code, such as JavaScript's
// `Math`. A variable or a helper with such a name would hide the real thing.
pub fn words_in_use(target: Target, has_helpers: Bool, forms: [Form] = []) -> Set<Text> {
  helpers = target.helpers
  form_templates = forms.filter_map(form => form.template(target, :expression))
  var words = Set<Text>()
  for name, described in target.types {
    var templates: List<Str> = [
      `{type}`,
      target.cast,
      described.literal else "",
      described.quotient,
      described.remainder,
    ]
    if has_helpers {
      templates.extend([helpers.definition, helpers.parameter, helpers.both, helpers.not_equal])
    }

    for template in form_templates { templates.push(template) }

    var slots = blank_slots.map(slot => (slot, atom("0")))
    slots.push(("type", atom(name)))
    for template in templates {
      for word in fill(template, slots).text.split_in(other_bytes) { words.add(word) }
    }
  }

  words
}

const blank_slots: [Str] = ["x", "a", "b", "name", "parameters", "condition", "then", "otherwise"]
pub const word_bytes = ascii_set_where(c => c is 'a'..='z' | 'A'..='Z' | '0'..='9' | '_')
const other_bytes = ascii_set_where(byte => not word_bytes.has(byte))
