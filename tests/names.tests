// Checks that no name which emitted code declares is also a word of the target's description.
import random { Rng }
import ../core/names { word_bytes }
import ../formulas { Emitted, Target, emit }
import ./drawn { pick, random_formula, random_span, random_target }

// The words that come straight after this mark, anywhere in the code.
fn marked_words(emitted: Emitted, mark: Str) -> List<Text> {
  code = ([emitted.expression] + emitted.helpers.values()).join("\n")
  code.split_text(mark).list()[1..].map(rest => "{rest[..rest.bytes.skip(0, word_bytes)]}")
}

// The inputs, the helpers and their parameters, which the test's targets mark with `@`.
fn declared_names(emitted: Emitted) -> List<Text> {
  emitted.input_types.keys() + emitted.helpers.keys() + marked_words(emitted, "@")
}

// Makes one of the templates use this word, which is marked with `~`.
fn add_word(edit rng: Rng, edit target: Target, word: Str) {
  use = " ~{word}"
  match rng.below(8) {
    0 => target.cast += use
    1 => target.helpers.definition += use
    2 => target.helpers.parameter += use
    3 => target.helpers.both += use
    4 => target.helpers.not_equal += use
    5 => for _, edit described in target.types { described.quotient += use }
    6 => for _, edit described in target.types { described.remainder += use }
    else => for _, edit described in target.types {
      if edit described.literal is some(literal) { literal += use }
    }
  }
}

test "whichever declared name a template uses, the code no longer declares it, or is refused" {
  var rng = random.new(3), kept = 0
  for _ in 0..6000 {
    var target = random_target(edit rng)
    target.helpers.parameter = `@{name}`
    formula = random_formula(edit rng, 2)
    inputs = ["x", "y"].map(name => random_span(edit rng).as_input(name))
    var emitted = emit(formula, inputs, target) catch _ { continue }

    // The later rounds use the names that were chosen in place of the first ones.
    for _ in 0..3 {
      word = pick(edit rng, declared_names(emitted))
      add_word(edit rng, edit target, word)
      emitted = emit(formula, inputs, target) catch problem {
        // The caller can rename an input or a helper, but not a parameter.
        expect if emitted.helpers.has(word) {
          problem is :bad_target(_)
        } else {
          emitted.input_types.has(word) and problem == :name_in_use(word)
        }

        break
      }

      used = marked_words(emitted, "~")
      for name in declared_names(emitted) { expect not used.has(name) }
      if used.has(word) { kept += 1 }
    }
  }

  expect kept > 100  // Refusing every target that uses such a word mustn't pass.
}
