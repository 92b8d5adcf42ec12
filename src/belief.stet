// Weighs the versions of a deed that someone has heard against one another.

part proofs/belief

import ./evidence { Evidence, Exact, less_in_order, nothing, percent_in_order }
import ./story { DeedId, Impact, PersonId, PlaceId, Story, Topic }
import ./weight { Conviction, Percent, Weight }

// What one route says, and how far it's believed. Nothing here says whether it's true.
pub data Voice { story: Story, weight: Weight, strength: Weight }

pub fn Voice.conviction(self) -> Conviction { Conviction { weight: @weight, strength: @strength } }

pub fn Voice.beats(self, other: Voice) -> Bool { @conviction() > other.conviction() }

// All that one source counts for: its most convincing route, and for each detail, the most
// convincing of those that give it, if any does.
pub data Testimony { best: Voice, doer: Voice, target: Voice, place: Voice }

pub fn Testimony.new(voice: Voice) -> Testimony {
  Testimony { best: voice, doer: voice, target: voice, place: voice }
}

// The route that this source counts as on a topic, or none if it has nothing to say of it.
pub spec fn Testimony.on(self, topic: Topic) -> Voice? {
  voice = match topic {
    :deed => @best
    :doer => @doer
    :target => @target
    :place => @place
  }

  if voice.story.gives(topic) { voice } else { none }
}

// Which counts on a topic, of the route that has counted so far and one that's heard later.
pub spec fn prevailing(held: Voice?, later: Voice, topic: Topic) -> Voice? {
  stands = held is some(earlier)
    and (earlier.weight > later.weight
      or (earlier.weight == later.weight and earlier.strength >= later.strength))
  if stands or not later.story.gives(topic) { held } else { later }
}

// Takes in another route from the same source. In a tie, the earlier stands.
pub fn Testimony.add(edit self, voice: Voice) {
  claim every topic: Topic { @on(topic) == prevailing((old self).on(topic), voice, topic) }

  if voice.beats(@best) { @best = voice }
  @doer = better(@doer, voice, story => story.doer is not none)
  @target = better(@target, voice, story => story.target is not none)
  @place = better(@place, voice, story => story.place is not none)
}

// A voice that leaves a detail out doesn't take it back.
fn better(held: Voice, voice: Voice, gives: pure fn(Story) -> Bool) -> Voice {
  if gives(voice.story) and (not gives(held.story) or voice.beats(held)) { voice } else { held }
}

// The person with the most evidence against them, or for them if the deed was good.
pub data Suspect {
  person: PersonId,
  // This is lower when other sources name somebody else, and 0 in a tie.
  certainty: Percent,
}

// What a villager makes of all that they know of one deed.
pub data Belief {
  deed: DeedId,
  // How sure they are that it happened at all.
  certainty: Percent,
  // Whether that's enough to overcome their doubt.
  is_believed: Bool,
  // This has just the details that they're convinced of.
  story: Story,
  // Their best guess at the doer, even if it's too weak to be in `story`.
  suspect: Suspect?,
}

// How sure they are that this person did it.
pub spec fn Belief.suspicion_of(self, person: PersonId) -> Int {
  if @suspect is some(suspect) and suspect.person == person { suspect.certainty } else { 0 }
}

// What one source says of one detail, or whom one voucher clears.
pub data Vote<T> { value: T, weight: Weight }

data Lead<T> { value: T, certainty: Percent }

// The route that each source counts as on a topic, leaving out those with nothing to say of it.
pub spec fn voices_on(sources: [Testimony], topic: Topic) -> [Voice] {
  sources.filter_map(source => source.on(topic))
}

// Whether two beliefs agree on a topic, given the routes that both count on it. A target or a place
// may differ only if one of those routes names a doer, and is ignored in one belief but not the
// other.
pub spec fn agree_on(a: Belief, b: Belief, topic: Topic, voices: [Voice]) -> Bool {
  ignore_alike = every voice in voices { a.ignores(voice) == b.ignores(voice) }
  match topic {
    :deed => a.certainty == b.certainty and a.is_believed == b.is_believed
    :doer => a.suspect == b.suspect and a.story.doer == b.story.doer
    :target => if ignore_alike { a.story.target == b.story.target }
    :place => if ignore_alike { a.story.place == b.story.place }
  }
}

spec fn Belief.ignores(self, voice: Voice) -> Bool {
  @story.doer is some(blamed) and voice.story.doer is some(named) and named != blamed
}

// Whether one of the voices says it, and is worth that much unless another says it too.
spec fn is_voiced(voices: [Voice], says: pure fn(Story) -> Bool, percent: Int) -> Bool {
  is_confirmed = voices.count(voice => says(voice.story)) > 1
  voices.any(
    voice => says(voice.story) and (is_confirmed or percent <= weight.to_percent(voice.weight))
  )
}

// Whether each name and place in the belief was given by a source, and one that only one source
// gave is no surer than that source makes it.
pub spec fn Belief.rests_on(
  self,
  doers: [Voice],
  targets: [Voice],
  places: [Voice],
  doubt: Percent,
) -> Bool {
  (if @suspect is some(suspect) {
    is_voiced(doers, story => story.doer == suspect.person, suspect.certainty)
  })
    and (if @story.doer is some(doer) {
      @suspect is some(suspect) and suspect.person == doer and suspect.certainty > doubt
    })
    and (if @story.target is some(target) {
      is_voiced(targets, story => story.target == target, doubt + 1)
    })
    and (if @story.place is some(place) {
      is_voiced(places, story => story.place == place, doubt + 1)
    })
}

// Whether it's only thought good or bad if one of these voices says so.
pub spec fn Belief.leans_with(self, voices: [Voice]) -> Bool {
  (if @story.impact < 0 { voices.any(voice => voice.story.impact < 0) })
    and (if @story.impact > 0 { voices.any(voice => voice.story.impact > 0) })
}

// Each testimony has to be from a different source, and so has each alibi for one person.
pub fn weigh(
  deed: DeedId,
  sources: [Testimony],
  alibis: [Vote<PersonId>],
  doubt: Percent,
) -> Belief {
  require not sources.is_empty()
  claim result.deed == deed
  claim if result.story.doer is some(named) {
    sources.any(source => source.doer.story.doer == named)
  }

  claim if sources.size == 1 {
    result.certainty == weight.to_percent(sources[0].best.weight)
  }

  claim result.rests_on(
    voices_on(sources, :doer),
    voices_on(sources, :target),
    voices_on(sources, :place),
    doubt,
  )
  claim result.leans_with(voices_on(sources, :deed))
  claim result.certainty == confirmed(voices_on(sources, :deed)).percent()

  suspect = lead(sources.filter_map(source => doer_vote(source.doer)), alibis)
  doer = accepted(suspect, doubt)
  target = lead(sources.filter_map(source => target_vote(source.target, doer)), [])
  place = lead(sources.filter_map(source => place_vote(source.place, doer)), [])
  proof votes_of_voices(sources, doer)
  proof if suspect is some(found) {
    doer_is_voiced(voices_on(sources, :doer), found.value, found.certainty)
  }

  proof if target is some(found) {
    target_is_voiced(voices_on(sources, :target), doer, found.value, found.certainty)
  }

  proof if place is some(found) {
    place_is_voiced(voices_on(sources, :place), doer, found.value, found.certainty)
  }

  certainty = weight.to_percent(support(sources).margin(Evidence()))
  Belief {
    deed,
    certainty,
    is_believed: certainty > doubt,
    story: Story {
      doer,
      target: accepted(target, doubt),
      place: accepted(place, doubt),
      impact: mean_impact(sources, doer),
    },
    suspect: suspect.map(found => Suspect { person: found.value, certainty: found.certainty }),
  }
}

// A voice that leaves a detail out takes no side.
fn doer_vote(voice: Voice) -> Vote<PersonId>? {
  Vote { value: try voice.story.doer, weight: voice.weight }
}

fn target_vote(voice: Voice, doer: PersonId?) -> Vote<PersonId>? {
  if not is_credible(voice.story, doer) { return none }
  Vote { value: try voice.story.target, weight: voice.weight }
}

fn place_vote(voice: Voice, doer: PersonId?) -> Vote<PlaceId>? {
  if not is_credible(voice.story, doer) { return none }
  Vote { value: try voice.story.place, weight: voice.weight }
}

// A version that's wrong about the doer isn't relied on for the rest.
fn is_credible(story: Story, doer: PersonId?) -> Bool { doer is none or story.fits(doer) }

// What independent voices come to together.
pub spec fn confirmed(voices: [Voice]) -> Exact {
  claim result.is_valid()

  last = voices.last() else return nothing()
  confirmed(voices[..voices.size - 1]).plus(last.weight)
}

// The deed's sources are added up just as a detail's are, so rounding can't put a detail ahead.
fn support(sources: [Testimony]) -> Evidence {
  claim result.exact() == confirmed(voices_on(sources, :deed))
  claim if sources.size == 1 { result.worth() == sources[0].best.weight }

  var total = Evidence()
  for at, source in sources {
    invariant total.exact() == confirmed(voices_on(sources[..at], :deed))

    total = total.plus(source.best.weight)
  }

  total
}

// Whether there's a vote for the value, which is worth that much unless there's another.
spec fn is_voted<T: Key + Plain>(votes: [Vote<T>], value: T, percent: Int) -> Bool {
  is_confirmed = votes.count(vote => vote.value == value) > 1
  votes.any(
    vote => vote.value == value and (is_confirmed or percent <= weight.to_percent(vote.weight))
  )
}

// The same, for the evidence that the votes come to.
spec fn is_backed<T: Key + Plain>(votes: [Vote<T>], value: T, total: Evidence) -> Bool {
  is_confirmed = votes.count(vote => vote.value == value) > 1
  votes.any(vote => vote.value == value and (is_confirmed or total.worth() <= vote.weight))
}

// What the votes for one value come to together.
pub spec fn summed<T: Key + Plain>(votes: [Vote<T>], value: T) -> Exact {
  claim result.is_valid()

  last = votes.last() else return nothing()
  rest = summed(votes[..votes.size - 1], value)
  if last.value == value { rest.plus(last.weight) } else { rest }
}

spec fn net<T: Key + Plain>(votes: [Vote<T>], against: [Vote<T>], value: T) -> Exact {
  summed(votes, value).less(summed(against, value))
}

// Whether `rival` is the most that any other value has left, and the lead is just what its own
// value has over that.
spec fn leads_by<T: Key + Plain>(
  found: Lead<T>,
  rival: Exact,
  votes: [Vote<T>],
  against: [Vote<T>],
) -> Bool {
  best = net(votes, against, found.value)
  (every other: T {
    other == found.value or net(votes, against, other).is_at_most(rival)
  })
    and (rival == nothing()
      or any other: T { other != found.value and net(votes, against, other) == rival })
    and rival.is_at_most(best)
    and found.certainty == best.less(rival).percent()
}

// Finds the best supported value of one detail, once the votes against each are taken off it.
fn lead<T: Key + Plain>(votes: [Vote<T>], against: [Vote<T>]) -> Lead<T>? {
  claim if result is some(found) { is_voted(votes, found.value, found.certainty) }
  claim (result is none) == votes.is_empty()
  claim if result is some(found) {
    any rival: Exact { leads_by(found, rival, votes, against) }
  }

  claim if votes is [only] and against.is_empty() {
    result is some(found)
      and found.value == only.value
      and found.certainty == weight.to_percent(only.weight)
  }

  // Most details have one source, and that needs no table.
  if votes is [only] and against.is_empty() {
    found = Lead { value: only.value, certainty: weight.to_percent(only.weight) }
    prove leads_by(found, nothing(), votes, against) by { evidence.lone_source(only.weight) }
    return found
  }

  supports = net_tally(votes, against)
  spec var second: T? = none
  var leader: T? = none, best = Evidence(), rival = Evidence()
  for value, total in supports {
    invariant if leader is some(found) {
      supports.get(found) == best and not _rest.has(found)
    } else {
      best == Evidence() and second is none
    }

    invariant if second is some(other) {
      supports.get(other) == rival and leader != other
    } else {
      rival == Evidence()
    }

    invariant not rival.beats(best)
    invariant every other, held in supports {
      _rest.has(other) or leader == other or (leader is not none and not held.beats(rival))
    }

    if leader is none or total.beats(best) {
      spec second = leader
      (leader, best, rival) = (value, total, best)
    } else if total.beats(rival) {
      spec second = value
      rival = total
    }
  }

  found = Lead { value: try leader, certainty: weight.to_percent(best.margin(rival)) }
  prove leads_by(found, rival.exact(), votes, against)
  found
}

spec fn total_in<T: Key + Plain>(totals: Map<T, Evidence>, value: T) -> Exact {
  if totals.get(value) is some(total) { total.exact() } else { nothing() }
}

// What each value has left, once the votes against it are taken off.
fn net_tally<T: Key + Plain>(votes: [Vote<T>], against: [Vote<T>]) -> Map<T, Evidence> {
  claim every key, total in result { is_backed(votes, key, total) }
  claim every vote in votes { result.has(vote.value) }
  claim every value: T { total_in(result, value) == net(votes, against, value) }

  var supports = tally(votes)
  spec gross = supports
  denied = tally(against)
  for value, alibi in denied {
    invariant every key: T { supports.has(key) == gross.has(key) }
    invariant every key, total in supports { is_backed(votes, key, total) }
    invariant every key: T {
      total_in(supports, key)
        == if _rest.has(key) { total_in(gross, key) } else { net(votes, against, key) }
    }

    if edit supports.get(value) is some(total) { total = total.less(alibi) }
  }

  supports
}

// Adds up the votes for each value.
fn tally<T: Key + Plain>(votes: [Vote<T>]) -> Map<T, Evidence> {
  claim every key, total in result { is_backed(votes, key, total) }
  claim every value: T { total_in(result, value) == summed(votes, value) }
  claim every vote in votes { result.has(vote.value) }

  var supports = Map<T, Evidence>()
  for done, vote in votes {
    invariant every value: T { total_in(supports, value) == summed(votes[..done], value) }
    invariant every key: T {
      supports.has(key) == (votes[..done].count(each => each.value == key) > 0)
    }

    invariant every key, total in supports {
      votes.any(
        each => each.value == key
          and (votes[..done].count(other => other.value == key) > 1 or total.worth() == each.weight)
      )
    }

    edit total = supports.get_or_insert(vote.value, Evidence())
    total = total.plus(vote.weight)
  }

  supports
}

fn accepted<T: Plain>(found: Lead<T>?, doubt: Percent) -> T? {
  if found is some(best) and best.certainty > doubt { best.value } else { none }
}

// Each source counts as its best route. If none has any weight, there's no reason to think well or
// ill of it.
fn mean_impact(sources: [Testimony], doer: PersonId?) -> Impact {
  claim if result < 0 { sources.any(source => source.best.story.impact < 0) }
  claim if result > 0 { sources.any(source => source.best.story.impact > 0) }

  var sum: i128 = 0, total: i128 = 0
  for source in sources {
    invariant -100 * total <= sum <= 100 * total

    voice = source.best
    if not is_credible(voice.story, doer) { continue }
    sum += voice.story.impact * voice.weight
    total += voice.weight
  }

  if total == 0 { 0 } else { Int(sum / total) }
}
