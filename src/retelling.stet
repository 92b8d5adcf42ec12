// How a story changes in the telling.

import random { Rng }
import ./story { Impact, Story }
import ./weight { Percent, Weight }

// Returns the story as a teller puts it this time. `strength` is how fresh it is in their memory.
pub fn retell(
  story: Story,
  strength: Weight,
  vagueness: Percent,
  embellishment: Percent,
  edit rng: Rng,
) -> Story {
  // **No framing.**
  claim result.is_retelling_of(story)

  // A memory that's nearly gone is twice as vague as a fresh one. The place is the first thing to
  // slip, and the doer's name is the last.
  blur = vagueness * (200 - weight.to_percent(strength))
  var told = story
  if rng.below(100_00) < blur { told.place = none }
  if rng.below(200_00) < blur { told.target = none }
  if rng.below(400_00) < blur { told.doer = none }
  if rng.below(100) < embellishment { told.impact = exaggerated(story.impact, edit rng) }
  told
}

// Makes a deed up to half as good or bad again, as far as the scale goes.
fn exaggerated(impact: Impact, edit rng: Rng) -> Impact {
  if impact == 0 { return 0 }
  size = min(impact.abs() + rng.between(1, impact.abs().ceil_div(2)), 100)
  if impact < 0 { -size } else { size }
}
