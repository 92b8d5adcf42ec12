// Adds up the sources for one version of a story, to set it against a rival's.

import ./weight { Weight, full }

// The doubt that the sources leave, which is `digits / full` divided by 10 for each of `zeros`. A
// plain Weight would run out of digits at about 15 sources, and any two crowds would then tie.
pub type Evidence { digits: Weight = full, zeros: Int = 0 }

pub fn Evidence.new() -> Evidence { Evidence {} }

// Independent sources leave only the doubt that all of them leave.
pub fn Evidence.plus(self, source: Weight) -> Evidence {
  var product = @digits * (full - source), zeros = @zeros
  while 0 < product < full * full / 10 {
    product *= 10
    zeros += 1
  }

  Evidence { digits: product / full, zeros }
}

pub fn Evidence.beats(self, rival: Evidence) -> Bool {
  if @digits == 0 or rival.digits == 0 { return rival.digits != 0 }
  @zeros > rival.zeros or (@zeros == rival.zeros and @digits < rival.digits)
}

// How sure this evidence makes someone once a rival's is set against it. A tie leaves nothing, and
// a source of full weight can't be shaken.
pub fn Evidence.margin(self, rival: Evidence) -> Weight {
  if not @beats(rival) { return 0 }
  var doubt = @digits * full / rival.digits
  for _ in rival.zeros..@zeros { doubt /= 10 }
  Weight.of(full - doubt) else panic("the stronger evidence leaves less doubt")
}
