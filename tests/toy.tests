// Targets whose types are small enough to try every value.
import ../core/target { HelperSyntax, IntType, Target, Width, by_rank }

fn types(widths: [(Text, Width)]) -> Map<Text, IntType> {
  Map.of(widths, ((name, width)) => (name, IntType { width, literal: `{x}{type}` }))
}

// It has no promotions, and never mixes types.
pub fn strict() -> Target {
  Target {
    types: types([
      ("i4", :signed(4)),
      ("u4", :unsigned(4)),
      ("i8", :signed(8)),
      ("u8", :unsigned(8)),
      ("i16", :signed(16)),
      ("u16", :unsigned(16)),
    ]),
    quotient: :toward_zero,
    remainder: :toward_zero,
    cast: `{type}({x})`,
    helpers: HelperSyntax {
      definition: `{type} {name}({parameters}) = {condition} ? {then} : {otherwise}`,
      parameter: `{type} {name}`,
    },
  }
}

// It has C's rules, with i8 as its int.
pub fn like_c() -> Target {
  Target {
    ..strict(),
    promotions: Map.of_pairs([("i4", "i8"), ("u4", "i8")]),
    mixing: by_rank(["i8", "u8", "i16", "u16"]),
  }
}
