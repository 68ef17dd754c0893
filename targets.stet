// Descriptions of some common languages. To adjust one, write `Target { ..targets.c(), … }`.
//
// `c_definition` and `rust_if` are in core/parentheses.stet, since code has fewer parentheses where
// a description has just those templates.

pub module

import ./core/parentheses { c_definition, rust_if }
import ./formulas { ChoiceSyntax, HelperSyntax, IntType, Target, Width, by_rank }

// C99 or C++11 with <stdint.h>, where an int has 32 bits.
pub fn c() -> Target {
  Target {
    types: Map.of_pairs([
      ("int32_t", IntType { width: :signed(32), literal: `{x}` }),
      ("uint32_t", IntType { width: :unsigned(32), literal: `{x}U` }),
      ("int64_t", IntType { width: :signed(64), literal: `INT64_C({x})` }),
      ("uint64_t", IntType { width: :unsigned(64), literal: `UINT64_C({x})` }),
      ("int8_t", IntType { width: :signed(8) }),
      ("uint8_t", IntType { width: :unsigned(8) }),
      ("int16_t", IntType { width: :signed(16) }),
      ("uint16_t", IntType { width: :unsigned(16) }),
    ]),
    promotions: all_to("int32_t", ["int8_t", "uint8_t", "int16_t", "uint16_t"]),
    mixing: by_rank(["int32_t", "uint32_t", "int64_t", "uint64_t"]),
    quotient: :toward_zero,
    remainder: :toward_zero,
    cast: `({type}){x}`,
    helpers: HelperSyntax { definition: c_definition, parameter: `{type} {name}` },
    choices: c_style(ternary),
  }
}

// The helpers are static methods, so they go inside a class.
pub fn java() -> Target {
  Target {
    types: Map.of_pairs([
      ("int", IntType { width: :signed(32), literal: `{x}` }),
      ("long", IntType { width: :signed(64), literal: `{x}L` }),
      ("byte", IntType { width: :signed(8) }),
      ("short", IntType { width: :signed(16) }),
      ("char", IntType { width: :unsigned(16) }),
    ]),
    promotions: all_to("int", ["byte", "short", "char"]),
    mixing: by_rank(["int", "long"]),
    quotient: :toward_zero,
    remainder: :toward_zero,
    cast: `({type}){x}`,
    helpers: HelperSyntax {
      definition: `static {type} {name}({parameters}) { return {condition} ? {then} : {otherwise}; }`,
      parameter: `{type} {name}`,
    },
    choices: c_style(ternary),
  }
}

// It leaves out int and uint, whose widths depend on the machine. Go has no conditional expression,
// so a choice is a function literal that's called at once.
pub fn go() -> Target {
  Target {
    types: signed_and_unsigned("int", "uint", [32, 64, 16, 8], `{type}({x})`),
    quotient: :toward_zero,
    remainder: :toward_zero,
    cast: `{type}({x})`,
    helpers: HelperSyntax {
      definition: `func {name}({parameters}) {type} { if {condition} { return {then} }; return {otherwise} }`,
      parameter: `{name} {type}`,
    },
    choices: c_style(`func() {type} { if {condition} { return {then} }; return {otherwise} }()`),
  }
}

// It leaves out isize and usize, whose widths depend on the machine.
pub fn rust() -> Target {
  Target {
    types: signed_and_unsigned("i", "u", [32, 64, 128, 16, 8], `{x}{type}`),
    quotient: :toward_zero,
    remainder: :toward_zero,
    cast: `{x} as {type}`,
    helpers: HelperSyntax {
      definition: `fn {name}({parameters}) -> {type} { ` + rust_if + ` }`,
      parameter: `{name}: {type}`,
    },
    choices: c_style(rust_if),
  }
}

// A Number is only used for safe integers. Rounding can't carry the quotient of two of those onto a
// whole number, so Math.trunc gives the exact result.
pub fn javascript() -> Target {
  Target {
    types: Map.of_pairs([
      (
        "Number",
        IntType {
          width: :magnitude(53),
          literal: `{x}`,
          quotient: `Math.trunc({a} / {b})`,
          has_negative_zero: true,
        },
      ),
      ("BigInt", IntType { width: :unbounded, literal: `{x}n` }),
    ]),
    quotient: :toward_zero,
    remainder: :toward_zero,
    cast: `{type}({x})`,
    helpers: HelperSyntax {
      definition: `function {name}({parameters}) { return {condition} ? {then} : {otherwise}; }`,
      parameter: `{name}`,
      not_equal: `{a} !== {b}`,
    },
    choices: ChoiceSyntax { ..c_style(ternary), equal: `{a} === {b}`, not_equal: `{a} !== {b}` },
  }
}

pub fn python() -> Target {
  Target {
    types: Map.of_pairs([
      ("int", IntType { width: :unbounded, literal: `{x}`, quotient: `{a} // {b}` }),
    ]),
    quotient: :floor,
    remainder: :floor,
    cast: `{type}({x})`,
    helpers: HelperSyntax {
      definition: `def {name}({parameters}): return {then} if {condition} else {otherwise}`,
      parameter: `{name}`,
      both: `{a} and {b}`,
    },
    choices: ChoiceSyntax {
      ..c_style(`{then} if {condition} else {otherwise}`),
      both: `{a} and {b}`,
      either: `{a} or {b}`,
      opposite: `not {a}`,
    },
  }
}

const ternary = `{condition} ? {then} : {otherwise}`

// Conditions are written with C's operators.
fn c_style(choice: Str) -> ChoiceSyntax {
  ChoiceSyntax {
    choice,
    at_most: `{a} <= {b}`,
    at_least: `{a} >= {b}`,
    equal: `{a} == {b}`,
    not_equal: `{a} != {b}`,
    both: `{a} && {b}`,
    either: `{a} || {b}`,
    opposite: `!{a}`,
  }
}

fn all_to(promoted: Str, narrow_types: [Str]) -> Map<Text, Text> {
  Map<Text, Text>.of(narrow_types, name => (name, promoted))
}

fn signed_and_unsigned(
  signed: Str,
  unsigned: Str,
  sizes: [Size],
  literal: Str,
) -> Map<Text, IntType> {
  var types = Map<Text, IntType>()
  for bits in sizes {
    types["{signed}{bits}"] = IntType { width: :signed(bits), literal }
    types["{unsigned}{bits}"] = IntType { width: :unsigned(bits), literal }
  }

  types
}
