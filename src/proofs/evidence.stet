part of evidence

// Evidence as proofs see it, with no limit on its numbers.
pub spec data Exact { digits: Int, zeros: Int }

pub spec fn Evidence.exact(self) -> Exact { Exact { digits: @digits, zeros: @zeros } }

pub spec fn nothing() -> Exact { Exact { digits: full, zeros: 0 } }

pub spec fn Exact.is_valid(self) -> Bool {
  @zeros >= 0 and (@digits == 0 or full / 10 <= @digits < full or self == nothing())
}

pub spec fn Exact.percent(self) -> Int {
  (full - shifted(@digits, @zeros) + full / 200) / (full / 100)
}

pub spec fn Exact.is_at_most(self, other: Exact) -> Bool {
  other.digits == 0
    or (@digits != 0
      and (@zeros < other.zeros or (@zeros == other.zeros and @digits >= other.digits)))
}

spec fn scaled(product: Int, zeros: Int) -> Exact {
  decreases full * full - product
  claim result.zeros >= zeros and if product >= 0 { (result.digits == 0) == (product == 0) }
  claim if zeros >= 0 and 0 <= product < full * full { result.is_valid() }

  if 0 < product < full * full / 10 { return scaled(product * 10, zeros + 1) }
  Exact { digits: product / full, zeros }
}

pub spec fn Exact.plus(self, source: Weight) -> Exact {
  opaque

  claim if @is_valid() { result.is_valid() and @is_at_most(result) }

  scaled(@digits * (full - source), @zeros)
}

pub spec fn Exact.less(self, other: Exact) -> Exact {
  opaque

  claim if @is_valid() and other.is_valid() { result.is_valid() }
  claim if @is_valid() and other == nothing() { result == self }
  claim if @is_at_most(other) { result == nothing() }

  if @is_at_most(other) { return nothing() }
  if @digits == 0 { return self }
  (digits, zeros) = (@digits * full / other.digits, @zeros - other.zeros)
  if digits < full {
    Exact { digits, zeros }
  } else {
    Exact { digits: digits / 10, zeros: zeros - 1 }
  }
}

pub proof fn lone_source(source: Weight) {
  claim nothing().plus(source).percent() == weight.to_percent(source)
}

// Rounding never puts weaker evidence ahead of stronger, in any of these three.
pub proof fn percent_in_order(weak: Exact, strong: Exact) {
  require weak.is_valid(), strong.is_valid(), weak.is_at_most(strong)
  claim 0 <= weak.percent() <= strong.percent()

  shifted_in_order(weak.digits, weak.zeros, full, 0)
  if strong.digits == 0 {
    stays_zero(strong.zeros)
    stays_zero(weak.zeros)
  } else if weak.zeros < strong.zeros {
    shifted_in_order(strong.digits / 10, strong.zeros - 1, weak.digits, weak.zeros)
  }
}

pub proof fn plus_in_order(weak: Exact, low: Weight, strong: Exact, high: Weight) {
  require weak.is_valid(), strong.is_valid(), weak.is_at_most(strong), low <= high
  claim weak.plus(low).is_at_most(strong.plus(high))

  (more, less) = (weak.digits * (full - low), strong.digits * (full - high))
  if less > 0 { scaled_in_order(more, weak.zeros, less, strong.zeros) }
}

pub proof fn less_in_order(weak: Exact, high: Exact, strong: Exact, low: Exact) {
  require weak.is_valid(), strong.is_valid(), weak.is_at_most(strong)
  require low.is_valid(), high.is_valid(), low.is_at_most(high)
  claim weak.less(high).is_at_most(strong.less(low))

  more_to_take_from(weak, strong, low)
}

proof fn more_to_take_from(weak: Exact, strong: Exact, taken: Exact) {
  require weak.is_valid(), strong.is_valid(), taken.is_valid(), weak.is_at_most(strong)
  claim weak.less(taken).is_at_most(strong.less(taken))

  if not weak.is_at_most(taken) and strong.digits > 0 {
    (of_weak, of_strong) = (weak.digits * full / taken.digits, strong.digits * full / taken.digits)
    prove of_strong / 10 <= of_weak
  }
}

proof fn stays_zero(places: Int) {
  claim shifted(0, places) == 0

  if places > 0 { stays_zero(places - 1) }
}

proof fn scaled_in_order(more: Int, fewer_zeros: Int, less: Int, more_zeros: Int) {
  require 0 < less, fewer_zeros <= more_zeros
  require if fewer_zeros == more_zeros { less <= more } else { less <= more * 10 }
  decreases full * full - more
  claim scaled(more, fewer_zeros).is_at_most(scaled(less, more_zeros))

  if more < full * full / 10 {
    if fewer_zeros == more_zeros {
      scaled_in_order(more * 10, fewer_zeros + 1, less * 10, more_zeros + 1)
    } else {
      scaled_in_order(more * 10, fewer_zeros + 1, less, more_zeros)
    }
  }
}
