// The values that a formula is known to differ from, as runs of numbers that follow each other.
import big { Integer }
import ./range { Range }

// The newest comes first, and takes in any that it touches. So the first run that has a number is
// the whole of that number's gap.
pub type Gaps = nothing | more(Frozen<Gap>)

pub data Gap { run: Range, earlier: Gaps }

pub spec fn Gaps.have(self, n: Int) -> Bool {
  self is :more(gap) and (gap.run.has(n) or gap.earlier.have(n))
}

pub fn Gaps.adding(self, value: Integer) -> Gaps {
  var run = Range.only(value)
  if @around(value.sub_int(1)) is some(below) { run = run.hull(below) }
  if @around(value.add_int(1)) is some(above) { run = run.hull(above) }
  :more(Frozen.of(Gap { run, earlier: self }))
}

// The gap that a number is in, if any.
pub fn Gaps.around(self, value: Integer) -> Range? {
  claim if result is some(run) {
    run.has(value.value()) and every n in run.low.value()..=run.high.value() { @have(n) }
  }

  :more(gap) = self else return none
  if gap.run.low.compare(value) <= 0 and value.compare(gap.run.high) <= 0 { return gap.run }
  gap.earlier.around(value)
}

// Moves each end of a range out of its gap. Returns none if nothing is left.
pub fn Gaps.trim(self, range: Range) -> Range? {
  claim every n in range.low.value()..=range.high.value() {
    if not @have(n) { result is some(left) and left.has(n) }
  }

  Range.between(
    if @around(range.low) is some(run) { run.high.add_int(1) } else { range.low },
    if @around(range.high) is some(run) { run.low.sub_int(1) } else { range.high },
  )
}
