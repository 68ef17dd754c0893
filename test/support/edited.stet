// Descriptions that a caller might make, by changing a few parts of a supplied one.
import formulas { IntType, Target }
import targets

// These two types have no literals, and hold numbers that no other type's literals do.
pub fn wide_c() -> Target {
  var target = targets.c()
  target.types["__int128"] = IntType { width: :signed(128) }
  target.types["unsigned __int128"] = IntType { width: :unsigned(128) }
  target
}

// Its divisions are Euclidean, and its casts panic if they would lose a value.
pub fn rust_with_methods() -> Target {
  var target = Target {
    ..targets.rust(),
    quotient: :euclidean,
    remainder: :euclidean,
    cast: `{type}::try_from({x}).unwrap()`,
  }

  for _, edit described in target.types {
    described.quotient = `{a}.div_euclid({b})`
    described.remainder = `{a}.rem_euclid({b})`
  }

  target
}

// Its literals are bare digits, which can't be followed by a dot.
pub fn python_with_methods() -> Target {
  var target = targets.python()
  target.types["int"].quotient = `{a}.__floordiv__({b})`
  target.types["int"].remainder = `{a}.__mod__({b})`
  target
}

// In the next ones, each template is right when it's read by itself, with plain names in its slots,
// but would go wrong beside another without parentheses.

pub fn negating_c() -> Target {
  var target = targets.c()
  target.helpers.definition = `static inline {type} {name}({parameters}) { if (!{condition}) return {otherwise}; return {then}; }`
  target
}

pub fn negating_python() -> Target {
  var target = targets.python()
  target.helpers.definition =
    `def {name}({parameters}): return {otherwise} if not {condition} else {then}`
  target
}

pub fn truncating_python() -> Target {
  var target = Target { ..targets.python(), quotient: :toward_zero }
  target.types["int"].quotient = `{a} // {b} if {a} * {b} > 0 else -(-{a} // {b})`
  target
}

pub fn careful_python() -> Target {
  var target = targets.python()
  target.types["int"].quotient = `{a} // {b} if {b} else 0`
  target
}

pub fn euclidean_python() -> Target {
  var target = Target { ..targets.python(), quotient: :euclidean, remainder: :euclidean }
  target.types["int"].quotient = `{a} // {b} if {b} > 0 else -({a} // -{b})`
  target.types["int"].remainder = `{a} % abs({b})`
  target
}

pub fn python_with_or() -> Target {
  var target = targets.python()
  target.helpers.not_equal = `{a} < {b} or {a} > {b}`
  target
}

pub fn c_with_or() -> Target {
  var target = targets.c()
  target.helpers.both = `!(!{a} || !{b})`
  target
}

pub fn javascript_with_comma() -> Target {
  var target = targets.javascript()
  target.types["Number"].quotient = `console.assert({b} !== 0), Math.trunc({a} / {b})`
  target
}

pub fn python_with_not() -> Target {
  var target = targets.python()
  target.helpers.not_equal = `not({a} == {b})`
  target.helpers.definition =
    `def {name}({parameters}): return {condition} * {then} + (1 - {condition}) * {otherwise}`
  target
}

pub fn rust_with_block() -> Target {
  var target = targets.rust()
  for _, edit described in target.types {
    described.quotient = `match {b} { 0 => 0, _ => {a} } / {b}`
  }

  target
}

// It has a `#define`, but its helpers are still functions.
pub fn guarded_c() -> Target {
  var target = targets.c()
  target.helpers.definition = [
    `#ifndef {name}_DEFINED`,
    `#define {name}_DEFINED`,
    `static {type} {name}({parameters}) { return {condition} ? {then} : {otherwise}; }`,
    `#endif`,
  ].join("\n")
  target
}
