// Weighs the versions of a deed that someone has heard against one another.

import ./evidence { Evidence }
import ./story { DeedId, Impact, PersonId, Story }
import ./weight { Percent, Weight }

// What one source says, and how far it's believed. Nothing here says whether it's true.
pub data Voice { story: Story, weight: Weight }

// The person with the most evidence against them, or for them if the deed was good.
pub data Suspect {
  person: PersonId,
  // This is lower when other sources name somebody else, and 0 in a tie.
  certainty: Percent,
}

// What a villager makes of all that they know of one deed.
pub data Belief {
  deed: DeedId,
  // How sure they are that it happened at all.
  certainty: Percent,
  // Whether that's enough to overcome their doubt.
  is_believed: Bool,
  // This has just the details that they're convinced of.
  story: Story,
  // Their best guess at the doer, even if it's too weak to be in `story`.
  suspect: Suspect?,
}

data Lead<T> { value: T, certainty: Percent }

// The voices have to be from different sources.
pub fn weigh(deed: DeedId, voices: [Voice], doubt: Percent) -> Belief {
  require not voices.is_empty()
  claim result.deed == deed
  claim if result.story.doer is some(named) { voices.any(voice => voice.story.doer == named) }
  claim if voices.size == 1 { result.certainty == weight.to_percent(voices[0].weight) }

  suspect = lead(voices, story => story.doer)
  doer = accepted(suspect, doubt)

  // Someone who's wrong about the doer isn't relied on for the rest.
  credible = voices.filter(voice => doer is none or voice.story.fits(doer))
  certainty = weight.to_percent(support(voices))
  Belief {
    deed,
    certainty,
    is_believed: certainty > doubt,
    story: Story {
      doer,
      target: accepted(lead(credible, story => story.target), doubt),
      place: accepted(lead(credible, story => story.place), doubt),
      impact: mean_impact(credible),
    },
    suspect: suspect.map(found => Suspect { person: found.value, certainty: found.certainty }),
  }
}

fn support(voices: [Voice]) -> Weight {
  claim if voices.size == 1 { result == voices[0].weight }

  var total: Weight = 0
  for voice in voices { total = weight.combined(total, voice.weight) }

  total
}

// Finds the best supported value of one detail. A voice that leaves it out takes no side.
fn lead<T: Key + Plain>(voices: [Voice], detail: pure fn(Story) -> T?) -> Lead<T>? {
  claim if result is some(found) { voices.any(voice => detail(voice.story) == found.value) }

  var supports = Map<T, Evidence>()
  for voice in voices {
    invariant every key, _ in supports { voices.any(each => detail(each.story) == key) }

    value = detail(voice.story) else continue
    supports[value] = (supports.get(value) else Evidence()).plus(voice.weight)
  }

  var leader: T? = none, best = Evidence(), rival = Evidence()
  for value, total in supports {
    if leader is none or total.beats(best) {
      (leader, best, rival) = (value, total, best)
    } else if total.beats(rival) {
      rival = total
    }
  }

  Lead { value: try leader, certainty: weight.to_percent(best.margin(rival)) }
}

fn accepted<T: Plain>(found: Lead<T>?, doubt: Percent) -> T? {
  if found is some(best) and best.certainty > doubt { best.value } else { none }
}

// Each voice counts by its weight. If none has any, there's no reason to think well or ill of it.
fn mean_impact(voices: [Voice]) -> Impact {
  var sum: i128 = 0, total: i128 = 0
  for voice in voices {
    invariant -100 * total <= sum <= 100 * total

    sum += voice.story.impact * voice.weight
    total += voice.weight
  }

  if total == 0 { 0 } else { Int(sum / total) }
}
