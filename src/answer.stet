// Works out what someone says when they're asked about a deed.

import ./account { first_listed }
import ./gossip_spec { is_retold, is_straight, is_worth }
import ./manners { may_hear, may_say }
import ./meeting { Meeting }
import ./mind { Mind }
import ./route { Route }
import ./story { DeedId, PersonId, Story }
import ./story_gossip { hand_on }
import ./trail { Trail }

// Has someone answer a question, if they can, and returns the route that each hearer gets.
pub fn answer(
  speaker: PersonId,
  mind: Mind,
  deed: DeedId,
  meeting: Meeting,
  tick: Int,
) -> List<Route> {
  // **Chain** and **No framing.** An answer is a retelling like any other.
  claim every each in result { is_retold(each.chain, mind, meeting, tick) }

  // **One voice.** It leaves with what its one route is worth.
  claim every each in result {
    is_worth(mind, each.chain.as_told(), worth => worth == each.strength)
  }

  // **Straight answers.**
  claim every each in result { each.chain.deed == deed and is_straight(mind, each.chain) }

  Reply { route, story } = reply(speaker, mind, deed) else return []
  if not may_say(speaker, mind, deed, story, meeting) { return [] }
  hand_on(mind, route, story, meeting, tick, person => may_hear(person, route.chain, story))
}

// What someone would say, whoever was there, and the route or the lie whose chain it takes.
data Reply { route: read Route, story: Story }

// Lies aside, people only answer what they believe, and they don't own up.
fn reply(speaker: PersonId, mind: Mind, deed: DeedId) -> Reply? {
  if mind.lies.get(deed) is some(lie) { return Reply { route: lie, story: lie.chain.last().story } }

  held = try mind.belief(deed)
  route = try first_listed(mind, deed, held.story.doer)

  // A target or a place that they have from another route stays out, even though they believe it.
  // By this chain, it would be put in the mouth of a source who never said it, and could count
  // twice.
  story = route.chain.last().story.narrowed_to(held.story)
  if not held.is_believed or mind.weight_of(route) == 0 or story.accuses(speaker) { return none }
  Reply { route, story }
}
