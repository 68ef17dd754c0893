// Runs what's emitted for many targets and formulas, and compares it with the model.
import random
import ../formulas { IntType, Target, Width, choice, constant, emit, input }
import ./drawn {
  Kind, Span, pick, random_formula, random_span, random_target, random_target_with_choices,
}
import ./machine { Machine, fits }
import ./model
import ./toy
import ./trial { expect_exact }

fn with_only_floats(target: Target, width: Width) -> Target {
  float = IntType { width, literal: `{x}`, has_negative_zero: true }
  Target { ..target, types: Map.of_pairs([("float", float)]), promotions: Map(), mixing: Map() }
}

test "the machine gives -0 where floats do" {
  target = with_only_floats(toy.strict(), :magnitude(8))
  for text in ["-0", "0 * (-1)", "(-1) / 2", "(-2) % 2", "(-0) + (-0)", "(-0) - 0", "float(-0)"] {
    expect Machine(target, text).run().is_negative_zero
  }

  for text in ["0", "(-0) + 0", "1 - 1", "0 - 0", "-(-0)"] {
    expect not Machine(target, text).run().is_negative_zero
  }
}

test "every operation is exact at the ends of a type, however the target rounds" {
  target = Target {
    ..toy.strict(),
    quotient: each(toy.own_roundings),
    remainder: each(toy.own_roundings),
  }

  for operator in model.every_operator {
    for x in [Span(-8, 7), Span(-8, 0), Span(0, 7), Span(0, 15)] {
      for y in [Span(1, 7), Span(-8, -1), Span(13, 15)] {
        expect_exact(:binary(operator, input("x"), input("y")), x, y, target)
      }
    }
  }
}

test "random formulas are exact on random targets" {
  (kind, rounds) = each<(Kind, Int)>((:plain, 1500), (:with_choices, 1000))
  var rng = random.new(each(0..4)), emitted = 0
  for _ in 0..rounds {
    (target, formula) = (kind.target(edit rng), kind.formula(edit rng))
    (x, y) = (kind.span(edit rng), kind.span(edit rng))
    x_type = pick(edit rng, target.types.keys())
    wanted = pick(edit rng, target.types.keys())
    result_type: Str? = if rng.chance(0.2) { wanted[..] } else { none }
    expect_exact(formula, x, y, target, x_type, result_type) catch problem {
      expect problem is :too_wide(_, _) | :may_divide_by_zero(_, _) | :does_not_fit(_, _, _)
        or (kind == :with_choices and problem is :too_wide_to_compare(_, _))
      continue
    }

    emitted += 1
  }

  expect emitted > 300  // Refusing everything mustn't pass.
}

test "nothing is too wide or -0 in a target that only has unbounded floats" (seed: Int) {
  var rng = random.new(seed)
  for kind in Kind.all {
    target = with_only_floats(kind.target(edit rng), :unbounded)
    for _ in 0..20 {
      // A plain formula's spans seldom have zero in them.
      formula = kind.formula(edit rng)
      x = if kind == :plain { Span(-2, 2) } else { kind.span(edit rng) }
      expect_exact(formula, x, kind.span(edit rng), target) catch problem {
        expect problem is :may_divide_by_zero(_, _)
      }
    }
  }
}

test "a description that writes one type's cast or literal for another gives no wrong code" {
  var rng = random.new(5)
  for _ in 0..1000 {
    language = random_target(edit rng)
    computing = language.types.keys().filter(name => not language.promotions.has(name))
    (real, mistaken) = (pick(edit rng, computing), pick(edit rng, computing))
    var target = copy language
    if rng.chance(0.5) {
      target.cast = language.cast.replace(`{type}`, real)
    } else if real != mistaken {
      target.types[mistaken].literal = language.types[real].literal?.replace(`{type}`, real)
    }

    formula = random_formula(edit rng, 2)
    (x, y) = (random_span(edit rng), random_span(edit rng))
    expect_exact(formula, x, y, target, language: language) catch problem {
      expect problem is :bad_target(_) | :too_wide(_, _) | :may_divide_by_zero(_, _)
    }
  }
}

test "nothing is too wide for a target that has an unbounded type" (seed: Int) {
  var rng = random.new(seed), target = random_target(edit rng)
  target.types["big"] = IntType { width: :unbounded, literal: `{x}{type}` }
  formula = random_formula(edit rng, 4)
  x = random_span(edit rng)
  expect_exact(formula, x, random_span(edit rng), target) catch problem {
    expect problem is :may_divide_by_zero(_, _)
  }
}

test "for one target, a helper's name has the same source in every formula" {
  var rng = random.new(11), shared = 0
  for _ in 0..40 {
    target = random_target(edit rng)
    var sources = Map<Text, Text>()
    for _ in 0..200 {
      inputs = ["x", "y"].map(name => random_span(edit rng).as_input(name))
      emitted = emit(random_formula(edit rng, 2), inputs, target) catch _ { continue }
      for name, source in emitted.helpers {
        if sources.has(name) { shared += 1 }
        expect sources.get_or_insert(name, source) == source
      }
    }
  }

  expect shared > 300  // Names that never come up twice mustn't pass.
}

test "a sum, difference or product is refused only if no type holds the values that it really meets" {
  var rng = random.new(7), refused = 0
  for _ in 0..2000 {
    target = random_target(edit rng)
    operator = pick(edit rng, model.arithmetic)
    x = random_span(edit rng)
    y = random_span(edit rng)
    var met: List<i128> = [x.low, x.high, y.low, y.high]
    for a in x.low..=x.high {
      for b in y.low..=y.high {
        met.push(model.apply(operator, a, b) else panic("no division"))
      }
    }

    has_room = target.types.any((name, found) => {
      not target.promotions.has(name) and met.all(number => fits(found.width, number))
    })

    expect_exact(:binary(operator, input("x"), input("y")), x, y, target) catch problem {
      expect problem is :too_wide(_, _) and not has_room
      refused += 1
      continue
    }

    expect has_room
  }

  expect 200 < refused < 1800
}

test "a formula can be ten thousand operations deep" {
  var formula = input("x")
  for term in 1..=10_000 {
    formula = formula.add(input("x").mul(constant(term % 3 - 1)))
  }

  expect_exact(formula, Span(-2, 2), Span(0, 0), toy.like_c())
}

test "a tariff can have a thousand bands" {
  var rng = random.new(1), tariff = constant(0)
  for band in reverse 0..1000 {
    tariff = choice(input("x").at_most(constant(band)), input("x").mul(constant(band % 7)), tariff)
  }

  target = Target { ..toy.like_c(), choices: random_target_with_choices(edit rng).choices }
  expect_exact(tariff, Span(0, 1000), Span(0, 0), target)
}
