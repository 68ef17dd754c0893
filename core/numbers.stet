// Writes a constant as code of a given type.
import big { Integer }
import ./code { Code }
import ./execution { State, fits, gives, has_literals, risks_negative_zero }
import ./formula { Arithmetic }
import ./meaning { apply }
import ./proofs/arithmetic as lemmas
import ./range { Range }
import ./target as rules { Target }

// Returns code that has exactly this type and value, if arithmetic in the type can hold the value.
pub fn number(target: Target, type_name: Str, value: Integer) -> Code {
  claim if not target.promotions.has(type_name) and fits(target, type_name, value.value()) {
    every state: State { gives(result, type_name, value.value(), target, state) }
  }

  claim if value.value() == 0 {
    every state: State { not risks_negative_zero(result, target, state) }
  }

  if range.sign_of(value) >= 0 { return natural(target, type_name, value) }
  if rules.holds(target, type_name, Range.only(value.neg())) {
    return :negation(natural(target, type_name, value.neg()))
  }

  // The lowest value of a signed type is one further from zero than any of its literals.
  highest = natural(target, type_name, value.neg().sub_int(1))
  :arithmetic(:sub, :negation(highest), natural(target, type_name, Integer.from_int(1)))
}

// A type with no literals gets a cast of another's. Bare digits wouldn't do, since nothing says how
// many of them the target reads: gcc takes `(__int128)18446744073709551616` to be 0.
// allow(deep-input): A number has about half as many bits after every second call.
fn natural(target: Target, type_name: Str, value: Integer) -> Code {
  require range.sign_of(value) >= 0
  claim if not target.promotions.has(type_name) and fits(target, type_name, value.value()) {
    every state: State { gives(result, type_name, value.value(), target, state) }
  }

  claim if value.value() == 0 { result is :literal(_, _) | :cast(_, :literal(_, _)) }
  claim terminates
  decreases value.value()

  if target.types.get(type_name)?.literal is not none { return :literal(type_name, value) }
  if literal_type(target, value) is some(source) {
    return :cast(type_name, :literal(source, value))
  }

  (operator, a, b) = split(value)
  :arithmetic(operator, natural(target, type_name, a), natural(target, type_name, b))
}

// The first type that has a literal for this number.
fn literal_type(target: Target, value: Integer) -> Text? {
  claim if result is some(name) {
    has_literals(target, name) and fits(target, name, value.value())
  }

  only = Range.only(value)
  for name, described in target.types {
    if described.literal is not none and described.width.holds(only) { return name }
  }

  none
}

// Takes a number apart into the sum or the product of two smaller ones. A number that's below 2
// doesn't need that, since some type has literals and every type holds 0 and 1.
fn split(value: Integer) -> (Arithmetic, Integer, Integer) {
  require value.compare(Integer.from_int(2)) >= 0
  claim apply(:arithmetic(result.0), result.1.value(), result.2.value()) == value.value()
  claim 0 <= result.1.value() < value.value() and 0 <= result.2.value() < value.value()

  one = Integer.from_int(1)
  bits = value.magnitude.bit_length()
  if bits <= 2 { return (:add, value.sub(one), one) }

  base = one.shl((bits - 1) / 2)
  proof lemmas.power_grows((bits - 1) / 2, bits - 1)
  parts = value.div_rem_floor(base) else panic("a power of two isn't zero")
  if parts.remainder.is_zero() {
    (:mul, parts.quotient, base)
  } else {
    (:add, value.sub(parts.remainder), parts.remainder)
  }
}
