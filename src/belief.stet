// Weighs the versions of a deed that someone has heard against one another.

import ./evidence { Evidence }
import ./story { DeedId, Impact, PersonId, Story, Topic }
import ./weight { Percent, Weight }

// What one route says, and how far it's believed. Nothing here says whether it's true.
pub data Voice { story: Story, weight: Weight, strength: Weight }

// Whether this is the more convincing. Of two that trust holds to one weight, the stronger lasts.
pub fn Voice.beats(self, other: Voice) -> Bool {
  (@weight, @strength) > (other.weight, other.strength)
}

// All that one source counts for: its most convincing route, and for each detail, the most
// convincing of those that give it, if any does.
pub data Testimony { best: Voice, doer: Voice, target: Voice, place: Voice }

pub fn Testimony.new(voice: Voice) -> Testimony {
  Testimony { best: voice, doer: voice, target: voice, place: voice }
}

// The route that this source counts as on a topic, or none if it has nothing to say of it.
pub spec fn Testimony.on(self, topic: Topic) -> Voice? {
  voice = match topic {
    :deed => @best
    :doer => @doer
    :target => @target
    :place => @place
  }

  if voice.story.gives(topic) { voice } else { none }
}

// Which counts on a topic, of the route that has counted so far and one that's heard later.
pub spec fn prevailing(held: Voice?, later: Voice, topic: Topic) -> Voice? {
  stands = held is some(earlier)
    and (earlier.weight > later.weight
      or (earlier.weight == later.weight and earlier.strength >= later.strength))
  if stands or not later.story.gives(topic) { held } else { later }
}

// Takes in another route from the same source. In a tie, the earlier stands.
pub fn Testimony.add(edit self, voice: Voice) {
  claim every topic: Topic { @on(topic) == prevailing((old self).on(topic), voice, topic) }

  if voice.beats(@best) { @best = voice }
  @doer = better(@doer, voice, story => story.doer is not none)
  @target = better(@target, voice, story => story.target is not none)
  @place = better(@place, voice, story => story.place is not none)
}

// A voice that leaves a detail out doesn't take it back.
fn better(held: Voice, voice: Voice, gives: pure fn(Story) -> Bool) -> Voice {
  if gives(voice.story) and (not gives(held.story) or voice.beats(held)) { voice } else { held }
}

// The person with the most evidence against them, or for them if the deed was good.
pub data Suspect {
  person: PersonId,
  // This is lower when other sources name somebody else, and 0 in a tie.
  certainty: Percent,
}

// What a villager makes of all that they know of one deed.
pub data Belief {
  deed: DeedId,
  // How sure they are that it happened at all.
  certainty: Percent,
  // Whether that's enough to overcome their doubt.
  is_believed: Bool,
  // This has just the details that they're convinced of.
  story: Story,
  // Their best guess at the doer, even if it's too weak to be in `story`.
  suspect: Suspect?,
}

data Lead<T> { value: T, certainty: Percent }

// Each testimony has to be from a different source.
pub fn weigh(deed: DeedId, sources: [Testimony], doubt: Percent) -> Belief {
  require not sources.is_empty()
  claim result.deed == deed
  claim if result.story.doer is some(named) {
    sources.any(source => source.doer.story.doer == named)
  }

  claim if sources.size == 1 {
    result.certainty == weight.to_percent(sources[0].best.weight)
  }

  suspect = lead(sources, source => source.doer, story => story.doer)
  doer = accepted(suspect, doubt)
  target = lead(
    sources,
    source => source.target,
    story => if is_credible(story, doer) { story.target } else { none },
  )
  place = lead(
    sources,
    source => source.place,
    story => if is_credible(story, doer) { story.place } else { none },
  )
  certainty = weight.to_percent(support(sources))
  Belief {
    deed,
    certainty,
    is_believed: certainty > doubt,
    story: Story {
      doer,
      target: accepted(target, doubt),
      place: accepted(place, doubt),
      impact: mean_impact(sources, doer),
    },
    suspect: suspect.map(found => Suspect { person: found.value, certainty: found.certainty }),
  }
}

// A version that's wrong about the doer isn't relied on for the rest.
fn is_credible(story: Story, doer: PersonId?) -> Bool { doer is none or story.fits(doer) }

fn support(sources: [Testimony]) -> Weight {
  claim if sources.size == 1 { result == sources[0].best.weight }

  var total: Weight = 0
  for source in sources { total = weight.combined(total, source.best.weight) }

  total
}

// Finds the best supported value of one detail. A voice that leaves it out takes no side.
fn lead<T: Key + Plain>(
  sources: [Testimony],
  voice_of: pure fn(Testimony) -> Voice,
  detail: pure fn(Story) -> T?,
) -> Lead<T>? {
  claim if result is some(found) {
    sources.any(source => detail(voice_of(source).story) == found.value)
  }

  var supports = Map<T, Evidence>()
  for source in sources {
    invariant every key, _ in supports { sources.any(each => detail(voice_of(each).story) == key) }

    voice = voice_of(source)
    value = detail(voice.story) else continue
    supports[value] = (supports.get(value) else Evidence()).plus(voice.weight)
  }

  var leader: T? = none, best = Evidence(), rival = Evidence()
  for value, total in supports {
    if leader is none or total.beats(best) {
      (leader, best, rival) = (value, total, best)
    } else if total.beats(rival) {
      rival = total
    }
  }

  Lead { value: try leader, certainty: weight.to_percent(best.margin(rival)) }
}

fn accepted<T: Plain>(found: Lead<T>?, doubt: Percent) -> T? {
  if found is some(best) and best.certainty > doubt { best.value } else { none }
}

// Each source counts as its best route. If none has any weight, there's no reason to think well or
// ill of it.
fn mean_impact(sources: [Testimony], doer: PersonId?) -> Impact {
  var sum: i128 = 0, total: i128 = 0
  for source in sources {
    invariant -100 * total <= sum <= 100 * total

    voice = source.best
    if not is_credible(voice.story, doer) { continue }
    sum += voice.story.impact * voice.weight
    total += voice.weight
  }

  if total == 0 { 0 } else { Int(sum / total) }
}
