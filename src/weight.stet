// How far something is believed. It's all whole numbers, so a replay is exact on every machine.

pub type Percent = Int where 0 <= it <= 100

// Weights are much finer than percents, so that a memory can fade a little on each of many ticks.
pub const full = 1_000_000_000
pub type Weight = Int where 0 <= it <= full

pub fn of_percent(percent: Percent) -> Weight { percent * (full / 100) }

// Rounds to the nearest.
pub fn to_percent(weight: Weight) -> Percent { (weight + full / 200) / (full / 100) }

// Two independent sources together leave only the doubt that both of them leave. This rounds down,
// so no amount of hearsay adds up to a full weight.
pub fn combined(a: Weight, b: Weight) -> Weight { full - ((full - a) * (full - b)).ceil_div(full) }

// What's left of the support for one version once a rival's is set against it. A tie leaves
// nothing, and full support can't be shaken.
pub fn margin(support: Weight, rival: Weight) -> Weight {
  if support <= rival { 0 } else { (support - rival) * full / (full - rival) }
}
