// Chooses what someone speaks of in their turn, if they aren't asked anything.

import random { Rng }
import ./account { first_of_source }
import ./belief { Belief }
import ./denial { HeldDenial }
import ./gossip_spec { is_tellable, is_worth, stands_by }
import ./manners { is_denial_for, is_story_for, may_say }
import ./meeting { Meeting }
import ./mind { Mind }
import ./minds { Minds }
import ./route { Route, Sources }
import ./story { DeedId, Impact, gravest }
import ./trail { Trail }
import ./weight { Weight }

// Even a deed that neither helps nor harms is worth a mention.
const least_interest = 10

// Luck is a share of a deed's interest, out of this much. Their product has to fit in an Int.
const luckiest = 10_000_000

pub type Choice = story(read Route) | denial(read HeldDenial)

// Something that could be told here, and the number that it drew.
data Bid<T> { on: T, draw: Int }

// Each denial, lie and deed draws a number up to its interest, and the highest that can be told
// here wins, or the earliest in a tie. If that's a deed, its routes then draw against one another.
// A seed's game depends on the order of these draws.
pub fn choose(mind: Mind, minds: Minds, meeting: Meeting, edit rng: Rng) -> Choice? {
  claim if result is some(:story(route)) { is_tellable(mind, route) }
  claim if result is some(:denial(held)) { mind.denials.holds(held.denial) }

  denial = draw_denials(mind, minds, meeting, edit rng)
  lie = draw_lies(mind, meeting, denial?.draw else -1, edit rng)
  deed = draw_deeds(mind, meeting, lie?.draw else denial?.draw else -1, edit rng)
  if deed is some(won) { return :story(draw_routes(mind, won.on, meeting, edit rng)) }
  if lie is some(won) { return :story(won.on) }
  :denial((try denial).on)
}

// A denial that can't be told here draws nothing, so it doesn't change what anyone else says.
fn draw_denials(
  mind: Mind,
  minds: Minds,
  meeting: Meeting,
  edit rng: Rng,
) -> Bid<read HeldDenial>? {
  claim if result is some(bid) { mind.denials.holds(bid.on.denial) }

  var best: Bid<read HeldDenial>? = none
  for _, filed in mind.denials.by_deed {
    for _, held in filed {
      worth = mind.weight_of_denial(held)
      if weight.to_percent(worth) <= mind.temperament.doubt { continue }
      if not meeting.people.any(person => is_denial_for(held, person, minds)) { continue }
      draw = rng.below(interest_in(gravest, worth) + 1)
      if draw > (best?.draw else -1) { best = Bid { on: held, draw } }
    }
  }

  best
}

fn draw_lies(mind: Mind, meeting: Meeting, to_beat: Int, edit rng: Rng) -> Bid<read Route>? {
  claim if result is some(bid) { is_tellable(mind, bid.on) }

  var best: Bid<read Route>? = none
  for _, lie in mind.lies {
    draw = rng.below(interest(mind, lie) + 1)
    if draw > (best?.draw else to_beat) and suits(mind, lie, meeting) {
      best = Bid { on: lie, draw }
    }
  }

  best
}

// Whether this is what someone makes of a deed that they have no lie about.
spec fn is_honest_belief(mind: Mind, held: Belief) -> Bool {
  not mind.lies.has(held.deed)
    and mind.belief(held.deed) returns _
    and mind.belief(held.deed) == held
}

// A deed's bid is on what the speaker makes of it, which choosing its route will need.
fn draw_deeds(mind: Mind, meeting: Meeting, to_beat: Int, edit rng: Rng) -> Bid<Belief>? {
  claim if result is some(bid) { is_honest_belief(mind, bid.on) }

  var best: Bid<Belief>? = none, highest = to_beat
  for deed, sources in mind.memories {
    if mind.lies.has(deed) { continue }
    luck = rng.below(luckiest)
    if bid_for(mind, deed, sources, meeting, luck, highest) is some(bid) {
      (best, highest) = (bid, bid.draw)
    }
  }

  best
}

// A deed draws its luck's share of the interest of its best route that can be told here, so having
// more routes doesn't help it. This is none if that doesn't beat the number.
fn bid_for(
  mind: Mind,
  deed: DeedId,
  sources: Sources,
  meeting: Meeting,
  luck: Int,
  to_beat: Int,
) -> Bid<Belief>? {
  proved require 0 <= luck < luckiest, not mind.lies.has(deed)
  claim if result is some(bid) { is_honest_belief(mind, bid.on) }

  // Weighing a deed visits all its routes, so it's done at most once, when one of them needs it.
  var weighed: Belief? = none, highest = to_beat
  for _, routes in sources {
    invariant if weighed is some(held) { is_honest_belief(mind, held) }

    first = first_of_source(mind, routes)
    for index in 0..routes.size() {
      route = routes.at(index)
      draw = interest(mind, route) * luck / luckiest
      if draw <= highest or not suits(mind, route, meeting) { continue }
      held = weighed else mind.belief(deed) else panic("a deed with a route is remembered")
      weighed = held
      if would_repeat(mind, held, route, index == first) { highest = draw }
    }
  }

  if highest == to_beat { return none }
  Bid { on: weighed else panic("a route that can be told has been weighed"), draw: highest }
}

// Each route of the deed that won draws a number up to its interest.
fn draw_routes(mind: Mind, held: Belief, meeting: Meeting, edit rng: Rng) -> read Route {
  proved require is_honest_belief(mind, held)
  claim is_tellable(mind, result)

  sources = mind.memories.get(held.deed) else panic("a deed that's believed is remembered")
  var best: Bid<read Route>? = none
  for _, routes in sources {
    invariant if best is some(bid) { is_tellable(mind, bid.on) }

    first = first_of_source(mind, routes)
    for index in 0..routes.size() {
      invariant if best is some(bid) { is_tellable(mind, bid.on) }

      route = routes.at(index)

      // The claims above take a much longer search without this.
      prove is_worth(mind, route.chain, worth => worth == mind.weight_of(route))
      draw = rng.below(interest(mind, route) + 1)
      if draw <= (best?.draw else -1) or not suits(mind, route, meeting) { continue }
      if would_repeat(mind, held, route, index == first) {
        prove stands_by(mind, route.chain) by { prove route.chain.deed == held.deed }
        best = Bid { on: route, draw }
      }
    }
  }

  (best else panic("the deed won with a route that can be told")).on
}

fn interest(mind: Mind, route: Route) -> Int {
  interest_in(route.chain.last().story.impact, mind.weight_of(route))
}

fn interest_in(impact: Impact, worth: Weight) -> Int { (least_interest + impact.abs()) * worth }

// Somebody here has to be worth telling.
fn suits(mind: Mind, route: Route, meeting: Meeting) -> Bool {
  holder = route.chain.last()
  meeting.people.any(person => is_story_for(route, person))
    and may_say(holder.person, mind, route.chain.deed, holder.story, meeting)
}

// Lies aside, people only repeat what they believe, and they don't own up. Believing the deed from
// others doesn't save a route that has no weight. A source's lesser routes are only kept for their
// details, so for one of those they have to believe every detail.
fn would_repeat(mind: Mind, held: Belief, route: Route, is_first_of_source: Bool) -> Bool {
  (speaker, story) = (route.chain.last().person, route.chain.last().story)
  not story.accuses(speaker)
    and mind.weight_of(route) > 0
    and held.is_believed
    and story.fits(held.story.doer)
    and (is_first_of_source or held.story.covers(story))
}
