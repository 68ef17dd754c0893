// The names in emitted code: what a name can look like, which ones a description already uses, and
// which are chosen for a helper's parameters.
import ./code { Parameters }
import ./forms { Form }
import ./parentheses { atom }
import ./syntax { Kind }
import ./target { Target }
import ./template { fill_text }

pub const word_bytes = ascii_set_where(c => c is 'a'..='z' | 'A'..='Z' | '0'..='9' | '_')
const other_bytes = ascii_set_where(byte => not word_bytes.has(byte))

// Makes a type's name, such as `long long`, fit to be part of a function's.
pub fn as_word(type_name: Str) -> Text {
  var word = ""
  for byte in type_name.bytes {
    word.push_char(if word_bytes.has(byte) { Char(byte) } else { '_' })
  }

  word
}

// An input is an identifier, or a path such as `size.width`. Anything else, such as `a + b`, might
// not hold together as an operand.
pub fn is_input_name(name: Str) -> Bool { name.split('.').all(part => is_identifier(part)) }

pub fn is_identifier(name: Str) -> Bool {
  name.bytes.first() is some(first)
    and not first.is_digit()
    and name.bytes.all(byte => word_bytes.has(byte))
}

// They're `a` and `b`, with as many underscores as it takes to hide nothing that a helper uses.
pub fn parameter_names(target: Target) -> Parameters {
  in_use = words_in_use(target, has_helpers: true)
  var a = "a", b = "b"
  while in_use.has(a) or in_use.has(b) {
    a.add("_")
    b.add("_")
  }

  Parameters { a, b }
}

// The target's types, and the words that its templates put in the code, such as JavaScript's
// `Math`. A variable or a helper with such a name would hide the real thing.
pub fn words_in_use(target: Target, has_helpers: Bool, forms: [Form] = []) -> Set<Text> {
  var words = Set<Text>()
  for name, _ in target.types { add_words(name, edit words) }

  // A slot's name isn't a word of the code, so each slot but `{type}` is filled with a number.
  var slots = [("type", atom(""))] + other_slots.map(slot => (slot[..], atom("0")))
  for template in syntax.templates(target, has_helpers) + syntax.form_templates(target, forms) {
    users: List<Text> = if template.owner is some(owner) { [owner] } else { target.types.keys() }
    for name in users {
      slots[0].1 = atom(name)
      add_words(fill_text(template.text, slots), edit words)
    }
  }

  words
}

const other_slots = Set.of(Kind.all.flat_map(kind => kind.slots)).filter(slot => slot != "type")

fn add_words(text: Str, edit words: Set<Text>) {
  for word in text.split_in(other_bytes) { words.add(word) }
}
