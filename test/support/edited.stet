// Supplied descriptions with a few templates changed. Each template is right when it's read by
// itself, with plain names in its slots, but would go wrong beside another without parentheses.
import formulas { Target }
import targets

pub fn negating_c() -> Target {
  var target = targets.c()
  target.helpers.definition = `static inline {type} {name}({parameters}) { if (!{condition}) return {otherwise}; return {then}; }`
  target
}

pub fn negating_python() -> Target {
  var target = targets.python()
  target.helpers.definition =
    `def {name}({parameters}): return {otherwise} if not {condition} else {then}`
  target
}

pub fn truncating_python() -> Target {
  var target = Target { ..targets.python(), quotient: :toward_zero }
  target.types["int"].quotient = `{a} // {b} if {a} * {b} > 0 else -(-{a} // {b})`
  target
}

pub fn careful_python() -> Target {
  var target = targets.python()
  target.types["int"].quotient = `{a} // {b} if {b} else 0`
  target
}

pub fn euclidean_python() -> Target {
  var target = Target { ..targets.python(), quotient: :euclidean, remainder: :euclidean }
  target.types["int"].quotient = `{a} // {b} if {b} > 0 else -({a} // -{b})`
  target.types["int"].remainder = `{a} % abs({b})`
  target
}

pub fn python_with_or() -> Target {
  var target = targets.python()
  target.helpers.not_equal = `{a} < {b} or {a} > {b}`
  target
}

pub fn c_with_or() -> Target {
  var target = targets.c()
  target.helpers.both = `!(!{a} || !{b})`
  target
}

pub fn javascript_with_comma() -> Target {
  var target = targets.javascript()
  target.types["Number"].quotient = `console.assert({b} !== 0), Math.trunc({a} / {b})`
  target
}

pub fn python_with_not() -> Target {
  var target = targets.python()
  target.helpers.not_equal = `not({a} == {b})`
  target.helpers.definition =
    `def {name}({parameters}): return {condition} * {then} + (1 - {condition}) * {otherwise}`
  target
}

pub fn rust_with_block() -> Target {
  var target = targets.rust()
  for _, edit described in target.types {
    described.quotient = `match {b} { 0 => 0, _ => {a} } / {b}`
  }

  target
}

// It has a `#define`, but its helpers are still functions.
pub fn guarded_c() -> Target {
  var target = targets.c()
  target.helpers.definition = [
    `#ifndef {name}_DEFINED`,
    `#define {name}_DEFINED`,
    `static {type} {name}({parameters}) { return {condition} ? {then} : {otherwise}; }`,
    `#endif`,
  ].join("\n")
  target
}
