// Adds up the sources for one version of a story, to set it against a rival's.

part proofs/evidence

import ./weight { Weight, full }

// The doubt that the sources leave, which is `digits / full` divided by 10 for each of `zeros`. A
// plain Weight would run out of digits at about 15 sources, and any two crowds would then tie.
pub type Evidence { digits: Weight = full, zeros: Int = 0 }
  claim @zeros >= 0
  // Unless there's no doubt left, it's written in just one way.
  claim @digits == 0 or full / 10 <= @digits < full or (@digits == full and @zeros == 0)

pub fn Evidence.new() -> Evidence { Evidence {} }

// How sure this would make someone if it had no rival.
pub spec fn Evidence.worth(self) -> Int { full - shifted(@digits, @zeros) }

spec fn shifted(number: Int, places: Int) -> Int {
  decreases places

  if places <= 0 { number } else { shifted(number / 10, places - 1) }
}

proof fn shifted_in_order(low: Int, more: Int, high: Int, fewer: Int) {
  require 0 <= low <= high, 0 <= fewer <= more
  decreases more
  claim shifted(low, more) <= shifted(high, fewer)

  if more > 0 {
    shifted_in_order(
      low / 10,
      more - 1,
      if fewer > 0 { high / 10 } else { high },
      max(fewer - 1, 0),
    )
  }
}

// Independent sources leave only the doubt that all of them leave.
pub fn Evidence.plus(self, source: Weight) -> Evidence {
  claim if self == Evidence() { result.worth() == source }
  claim result.exact() == @exact().plus(source)

  var product = @digits * (full - source), zeros = @zeros
  while 0 < product < full * full / 10 {
    invariant scaled(product, zeros) == scaled(@digits * (full - source), @zeros)

    // The first source's doubt is only scaled up, so none of it is lost to rounding.
    invariant if self == Evidence() {
      product % full == 0 and shifted(product / full, zeros) == full - source
    }

    product *= 10
    zeros += 1
  }

  Evidence { digits: product / full, zeros }
}

pub fn Evidence.beats(self, rival: Evidence) -> Bool {
  if @digits == 0 or rival.digits == 0 { return rival.digits != 0 }
  @zeros > rival.zeros or (@zeros == rival.zeros and @digits < rival.digits)
}

// How sure this evidence makes someone once a rival's is set against it. A tie leaves nothing, and
// a source of full weight can't be shaken.
pub fn Evidence.margin(self, rival: Evidence) -> Weight {
  claim result == 0 or result <= @worth()
  claim if rival == Evidence() { result == @worth() }
  claim weight.to_percent(result) == @exact().less(rival.exact()).percent()

  if not @beats(rival) { return 0 }
  var doubt = @digits * full / rival.digits
  proof shifted_in_order(@digits, @zeros, doubt, max(@zeros - rival.zeros, 0))
  proof stays_zero(@zeros)
  for place in rival.zeros..@zeros {
    invariant shifted(doubt, @zeros - place)
      == shifted(@digits * full / rival.digits, @zeros - rival.zeros)
    invariant if @digits == 0 { doubt == 0 }

    doubt /= 10
  }

  Weight.of(full - doubt) else panic("the stronger evidence leaves less doubt")
}

// What's left of this evidence once an alibi's is taken off it. It's worth what `margin` gives, but
// keeps its digits, since it has yet to meet its rivals.
pub fn Evidence.less(self, alibi: Evidence) -> Evidence {
  claim result.worth() <= @worth()
  claim result.exact() == @exact().less(alibi.exact())

  if not @beats(alibi) { return Evidence() }
  if @digits == 0 { return self }
  (digits, zeros) = (@digits * full / alibi.digits, @zeros - alibi.zeros)
  if digits < full { return Evidence { digits, zeros } }
  Evidence { digits: digits / 10, zeros: zeros - 1 }
}
