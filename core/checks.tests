import ../tests/toy
import ./target { by_rank }

fn flaw_with_promotion(from: Text, to: Text) -> Text? {
  var target = toy.like_c()
  target.promotions[from] = to
  flaw_in_rules(target)
}

test "a rule that names no type, or could never apply, is a flaw" {
  expect flaw_in_rules(toy.like_c()) is none
  expect flaw_with_promotion("i3", "i8") == "i3 is promoted, but isn't one of the types"
  expect flaw_with_promotion("i4", "i9") == "a rule uses i9, which isn't one of the types"
  expect flaw_with_promotion("i4", "u4") == "a rule does arithmetic in u4, which is promoted"
  expect flaw_with_promotion("u8", "i16") == "a rule does arithmetic in u8, which is promoted"
  expect flaw_in_rules(Target { ..toy.strict(), mixing: by_rank(["i8", "i8"]) })
    == "i8 is mixed with itself"
}

test "a target's own operators can't round to the nearest" {
  why = "since correcting a division takes a rounding that the signs alone decide"
  expect flaw_in_rules(Target { ..toy.strict(), quotient: :nearest })
    == "its own quotient can't round to the nearest, {why}"
  expect flaw_in_rules(Target { ..toy.strict(), remainder: :nearest })
    == "its own remainder can't round to the nearest, {why}"
}
