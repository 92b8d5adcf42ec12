// Works out what someone says when they're asked about a deed.

import ./account { first_listed }
import ./chain { Chain, Link }
import ./gossip { Meeting, is_worth, may_hear, may_say }
import ./mind { Mind }
import ./route { Route }
import ./story { DeedId, PersonId, Story }
import ./trail { Trail }

// Whether the chain ends with the teller's lie just as it was declared. Or if they have none,
// whether they believe the deed, give the route some weight, keep its impact, name just whom they
// blame, and give its target and its place just if they believe them.
pub spec fn is_straight(teller: Mind, chain: Chain) -> Bool {
  (known, said) = (chain.as_told().last().story, chain.last().story)
  if teller.lies.get(chain.deed) is some(lie) {
    said == lie.chain.last().story
  } else {
    is_worth(teller, chain.as_told(), worth => worth > 0)
      and teller.belief(chain.deed) returns _
      and teller.belief(chain.deed) is some(held)
      and held.is_believed
      and said.impact == known.impact
      and said.doer == held.story.doer
      and (said.target is none or said.target == held.story.target)
      and (said.place is none or said.place == held.story.place)
      and (if known.target == held.story.target { said.target == known.target })
      and (if known.place == held.story.place { said.place == known.place })
  }
}

// Has someone answer a question, if they can, and returns the route that each hearer gets.
pub fn answer(
  speaker: PersonId,
  mind: Mind,
  deed: DeedId,
  meeting: Meeting,
  tick: Int,
) -> List<Route> {
  // **Chain** and **No framing.** An answer is a retelling like any other.
  claim every each in result {
    each.chain.links.size >= 2
      and mind.holds(each.chain.as_told())
      and not each.chain.as_told().passed_through(each.chain.last().person)
      and meeting.people.has(each.chain.last().person)
      and each.chain.last().tick == tick
      and each.chain.last().story.is_retelling_of(each.chain.as_told().last().story)
  }

  // **One voice.** It leaves with what its one route is worth.
  claim every each in result {
    is_worth(mind, each.chain.as_told(), worth => worth == each.strength)
  }

  // **Straight answers.**
  claim every each in result { each.chain.deed == deed and is_straight(mind, each.chain) }

  Reply { route, story } = reply(speaker, mind, deed) else return []
  if not may_say(speaker, mind, deed, story, meeting) { return [] }

  strength = mind.weight_of(route)
  var heard = List<Route>()
  for person in meeting.people {
    if may_hear(person, route.chain, story) {
      heard.push(Route { chain: route.chain.extended(Link { person, tick, story }), strength })
    }
  }

  heard
}

// What someone would say, whoever was there, and the route or the lie whose chain it takes.
data Reply { route: read Route, story: Story }

// Lies aside, people only answer what they believe, and they don't own up.
fn reply(speaker: PersonId, mind: Mind, deed: DeedId) -> Reply? {
  if mind.lies.get(deed) is some(lie) { return Reply { route: lie, story: lie.chain.last().story } }

  held = try mind.belief(deed)
  route = try first_listed(mind, deed, held.story.doer)

  // A target or a place that they have from another route stays out, even though they believe it.
  // By this chain, it would be put in the mouth of a source who never said it, and could count
  // twice.
  story = route.chain.last().story.narrowed_to(held.story)
  if not held.is_believed or mind.weight_of(route) == 0 or story.accuses(speaker) { return none }
  Reply { route, story }
}
