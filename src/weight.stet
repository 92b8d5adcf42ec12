// How far something is believed. It's all whole numbers, so a replay is exact on every machine.

pub type Percent = Int where 0 <= it <= 100

// Weights are much finer than percents, so that a memory can fade a little on each of many ticks.
pub const full = 1_000_000_000
pub type Weight = Int where 0 <= it <= full

// How convincing a route or a denial is to its holder. Weight comes first, and of two that trust
// holds to one weight, the stronger in memory is the more convincing, since it lasts.
pub data Conviction { weight: Weight, strength: Weight }

pub Conviction is Ordered

pub fn of_percent(percent: Percent) -> Weight { percent * (full / 100) }

// Rounds to the nearest.
pub fn to_percent(weight: Weight) -> Percent { (weight + full / 200) / (full / 100) }

// What's left of a weight once it has lost a share.
pub fn less_share(weight: Weight, share: Weight) -> Weight { weight * (full - share) / full }
