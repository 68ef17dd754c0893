// Targets whose types are small enough to try every value.
import ../core/formula { Rounding }
import ../core/target { HelperSyntax, IntType, Target, Width, by_rank }

// The ways that a target's own operators can round.
pub const own_roundings: List<Rounding> = [:floor, :ceiling, :toward_zero, :euclidean]

fn types(widths: [(Text, Width)]) -> Map<Text, IntType> {
  Map.of(widths, ((name, width)) => (name, IntType { width, literal: `{x}{type}` }))
}

// It has no promotions, and never mixes types.
pub fn strict() -> Target {
  Target {
    types: types([
      ("i4", :signed(4)),
      ("u4", :unsigned(4)),
      ("i8", :signed(8)),
      ("u8", :unsigned(8)),
      ("i16", :signed(16)),
      ("u16", :unsigned(16)),
    ]),
    quotient: :toward_zero,
    remainder: :toward_zero,
    cast: `{type}({x})`,
    helpers: HelperSyntax {
      definition: `{type} {name}({parameters}) = {condition} ? {then} : {otherwise}`,
      parameter: `{type} {name}`,
    },
  }
}

// It has C's rules, with i8 as its int.
pub fn like_c() -> Target {
  Target {
    ..strict(),
    promotions: Map.of_pairs([("i4", "i8"), ("u4", "i8")]),
    mixing: by_rank(["i8", "u8", "i16", "u16"]),
  }
}

// The ways that a caller might write each template. reader.tests reads them all.
pub const literals: List<Text> = [`{x}`, `{x}{type}`, `{type} #{x}`, `{type}.of("{x}")`]

pub const casts: List<Text> = [
  `{type}({x})`,
  `({type}){x}`,
  `{x} as {type}`,
  `{x}::{type}`,
  `{x}.to_{type}()`,
  `CAST({x} AS {type})`,
  `convert({type}, {x})`,
  `cast<{type}>({x})`,
]

pub const quotients: List<Text> = [
  `{a} / {b}`,
  `{a} div {b}`,
  `{a}.div({b})`,
  `{a}.over.{b}`,
  `div_into({b}, {a})`,
  `Math.round({a} / {b})`,
  `({a}).over.({b})`,
  `check(), {a} / {b}`,
  `do { {a} } / {b}`,
]

pub const remainders: List<Text> = [
  `{a} % {b}`,
  `{a} rem {b}`,
  `{a}.rem({b})`,
  `rem_into({b}, {a})`,
]

pub const definitions: List<Text> = [
  `{type} {name}({parameters}) = {condition} ? {then} : {otherwise}`,
  `def {name}({parameters}): return {then} if {condition} else {otherwise}`,
  `FUNCTION {name}({parameters}) RETURNS {type} CASE WHEN {condition} THEN {then} ELSE {otherwise} END`,
  `def {name}({parameters}): return {otherwise} if not {condition} else {then}`,
  `{type} {name}({parameters}): if ({condition}) return ({then}); return {otherwise};`,
]

pub const parameters: List<Text> = [`{type} {name}`, `{name}: {type}`, `{name}`]

pub const conjunctions: List<Text> = [
  `{a} && {b}`,
  `({a}) and ({b})`,
  `all({a}; {b})`,
  `!(!{a} || !{b})`,
]

pub const inequalities: List<Text> = [
  `{a} != {b}`,
  `{a} <> {b}`,
  `not ({a} == {b})`,
  `not({a} == {b})`,
  `{a} < {b} or {a} > {b}`,
]

pub const choices: List<Text> = [
  `{condition} ? {then} : {otherwise}`,
  `{then} if {condition} else {otherwise}`,
  `if {condition} { {then} } else { {otherwise} }`,
  `CASE WHEN {condition} THEN {then} ELSE {otherwise} END`,
  `choose_{type}({condition}, {then}, {otherwise})`,
]

// A comparison, "and" and "or" are each an operator or a call.
pub fn infix_or_call(symbol: Str, name: Str) -> List<Text> {
  ["\{a} {symbol} \{b}", "{name}(\{a}, \{b})"]
}

pub const opposites: List<Text> = [`!{a}`, `not {a}`, `not({a})`, `opposite({a})`]
