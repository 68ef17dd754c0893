// Refuses a description or a name where a slip could give code that compiles but is wrong.
//
// `emit` calls the three public functions in turn, and the first fault is the one that's reported.
// So this file is in the order of the refusals. The planner's come after `before_planning`'s.
import ./forms { Form }
import ./names { as_word, is_identifier, is_input_name }
import ./problem { Problem }
import ./syntax { Template }
import ./target { Target }
import ./declarations { Input }

// Refuses what's wrong whatever the formula is.
pub fn before_planning(target: Target) fails Problem {
  refuse(flaw_in_rules(target))
  refuse(shared_helper_names(target))
  if target.types.all((_, described) => described.literal is none) {
    fail :bad_target("no type has a `literal`, so no number can be written")
  }

  refuse(missing_slot(syntax.templates(target, has_helpers: true)))
  prefix = target.helpers.prefix
  if not prefix.is_empty() and not is_identifier(prefix) {
    fail :bad_target("a name can't begin with `{prefix}`")
  }

  refuse(shared_literal(target))
}

// Refuses a description that doesn't tell how to write all of the forms that the code needs.
pub fn before_printing(target: Target, needed: [Form]) fails Problem {
  refuse(missing_slot(syntax.form_templates(target, needed)))
  lacking = needed
    .filter(form => form.in_expression(target.choices) is none)
    .map(form => "how {form.title()} is written")
  if not lacking.is_empty() { fail :bad_target("it doesn't tell {lacking.join(", or ")}") }
}

// Refuses what depends on the helpers that the code turned out to call.
pub fn after_printing(target: Target, needed: [Form], helpers: [Text], inputs: [Input])
    fails Problem {
  has_helpers = not helpers.is_empty()
  var in_use = names.words_in_use(target, has_helpers, needed)
  if helpers.first_where(name => in_use.has(name)) is some(name) {
    fail :bad_target(
      "the helper {name} would hide a name that the code uses, unless it's given a `prefix`"
    )
  }

  in_use.extend(helpers)
  for given in inputs {
    if not is_input_name(given.name) { fail :bad_name(given.name) }
    if in_use.has(given.name.cut('.').0) { fail :name_in_use(given.name) }
  }

  if has_helpers and is_macro(target.helpers.definition) {
    fail :bad_target("a helper has to be a function, and its `definition` is a macro")
  }
}

fn refuse(flaw: Text?) fails Problem {
  if flaw is some(reason) { fail :bad_target(reason) }
}

// Says what's wrong with the rules, if one of them names no type, could never apply or gives an
// operator a rounding that can't be corrected.
fn flaw_in_rules(target: Target) -> Text? {
  if target.quotient == :nearest or target.remainder == :nearest {
    operator = if target.quotient == :nearest { "quotient" } else { "remainder" }
    return "its own {operator} can't round to the nearest, "
      + "since correcting a division takes a rounding that the signs alone decide"
  }

  var results = List<Text>()
  for from, to in target.promotions {
    if not target.types.has(from) { return "{from} is promoted, but isn't one of the types" }
    results.push(to)
  }

  for (left, right), common in target.mixing {
    if left == right { return "{left} is mixed with itself" }
    results.extend([left, right, common])
  }

  for name in results {
    if not target.types.has(name) { return "a rule uses {name}, which isn't one of the types" }
    if target.promotions.has(name) { return "a rule does arithmetic in {name}, which is promoted" }
  }

  none
}

// A helper's name ends with its type's word, so two types can't have the same one.
fn shared_helper_names(target: Target) -> Text? {
  var owners = Map<Text, Text>()
  for name, _ in target.types {
    word = as_word(name)
    if owners.get(word) is some(other) {
      return "the helpers for {other} and {name} would have the same names"
    }

    owners[word] = name
  }

  none
}

fn missing_slot(templates: [Template]) -> Text? {
  for template in templates {
    for slot in template.kind.slots {
      if not template.text.contains("\{{slot}}") {
        return "the template `{template.text}` lacks \{{slot}}"
      }
    }
  }

  none
}

// A literal's type decides which casts are left out, so a wrong one would let an operation
// overflow. A promoted type's literals are only ever cast, so theirs doesn't matter.
fn shared_literal(target: Target) -> Text? {
  var owners = Map<Text, Text>()
  for name, described in target.types {
    literal = described.literal else continue
    if target.promotions.has(name) { continue }
    template = literal.replace(`{type}`, name)
    if owners.get(template) is some(other) {
      return "{other} and {name} have the same `literal`, which can only have one type"
    }

    owners[template] = name
  }

  none
}

// Whether it has `#define {name}(`. A macro takes its arguments as text, so `n + 5` would come
// apart.
fn is_macro(definition: Str) -> Bool {
  definition.split('#').list()[1..].any(directive => {
    directive.trim_chars(blanks).strip_prefix("define") is some(rest)
      and rest.trim_chars(blanks).starts_with(`{name}(`)
  })
}

const blanks = ascii_set(" \t")
