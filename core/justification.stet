// What it takes for a refusal to be justified. The claims are stated in these terms, and no code
// uses them.
import ./execution { fits_range }
import ./meaning { Piece, contains, mentions }
import ./problem { Problem }
import ./target { Target, has_no_room }

// Whether a refusal has a cause, and what it names is part of the whole, or else an input.
pub spec fn is_justified(problem: Problem, whole: Piece, target: Target) -> Bool {
  has_cause(problem, target)
    and (named_by(problem) is not some(named)
      or named is :formula(:input(_))
      or is_part_of(named, whole))
}

spec fn is_part_of(named: Piece, whole: Piece) -> Bool {
  match whole {
    :formula(formula) => contains(formula, named)
    :condition(condition) => mentions(condition, named)
  }
}

// Whether a refusal for width or for a zero divisor gives a range that really is too wide or has
// zero. A type that the caller gave is only refused for a range that it doesn't hold.
spec fn has_cause(problem: Problem, target: Target) -> Bool {
  match problem {
    :too_wide(_, needed) => has_no_room(target, needed)
    :too_wide_to_compare(named, needed) =>
      named is :comparison(_, _, _) and has_no_room(target, needed)
    :may_divide_by_zero(named, divisors) =>
      named is :binary(:division(_, _), _, _) and divisors.has(0)
    :unknown_type(_) | :does_not_fit(_, _, _) => is_unfit(problem, target)
    else => true
  }
}

spec fn named_by(problem: Problem) -> Piece? {
  match problem {
    :too_wide(named, _) | :may_divide_by_zero(named, _) => :formula(named)
    :too_wide_to_compare(named, _) => :condition(named)
    else => none
  }
}

// Whether it refuses a type that the target lacks, or that doesn't hold the range it reports.
pub spec fn is_unfit(problem: Problem, target: Target) -> Bool {
  match problem {
    :unknown_type(type_name) => not target.types.has(type_name)
    :does_not_fit(_, range, type_name) => not fits_range(target, type_name, range)
    else => false
  }
}
