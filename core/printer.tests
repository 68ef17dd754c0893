import ../tests/toy
import ./code { Division, Purpose, Signs }
import ./formula { Rounding }

fn every_purpose() -> List<Purpose> {
  var all: List<Purpose> = [:magnitude, :extreme(:min), :extreme(:max)]
  for part in Part.all {
    for rounding in Rounding.all {
      for dividends in Signs.all {
        for divisors in Signs.all {
          all.push(:division(Division { part, rounding, dividends, divisors }))
        }
      }
    }
  }

  all
}

// A name ends with the type's word, and a target with two types of one word is refused.
test "helpers with different purposes can't share a name, whatever their types are called" {
  starts = every_purpose().map(purpose => name_of(toy.strict(), Helper { purpose, type_name: "" }))
  for start in starts { expect starts.count(other => other.starts_with(start)) == 1 }
}
