// A tick's steps for stories. denial_gossip.stet has the same steps for denials.

import random { Rng }
import ./chain { Chain, Link }
import ./gossip_spec { has_taken_in, is_retold, is_tellable, is_worth, stands_by }
import ./manners { is_story_for }
import ./meeting { Meeting, Telling }
import ./mind { Mind }
import ./minds { Minds, has_chain, no_worse_off, nothing_learned, recalls, same_denials }
import ./retelling { retell }
import ./route { Route }
import ./story { PersonId, Story }
import ./trail { Trail }

// Has someone tell a story, and returns the route that each hearer gets.
pub fn tell_story(
  mind: Mind,
  route: Route,
  meeting: Meeting,
  tick: Int,
  edit rng: Rng,
) -> List<Route> {
  proved require is_tellable(mind, route)
  claim every each in result { is_retold(each.chain, mind, meeting, tick) }

  // **One voice.** A story leaves with what its route is worth, whatever else its teller has heard.
  claim every each in result {
    is_worth(mind, each.chain.as_told(), worth => worth == each.strength)
  }

  claim every each in result { stands_by(mind, each.chain.as_told()) }

  story = retell(
    route.chain.last().story,
    route.strength,
    mind.temperament.vagueness,
    mind.temperament.embellishment,
    edit rng,
  )

  hand_on(mind, route, story, meeting, tick, person => is_story_for(route, person))
}

// Returns the route that each hearer gets, when its holder puts it this way.
pub fn hand_on(
  mind: Mind,
  route: Route,
  story: Story,
  meeting: Meeting,
  tick: Int,
  is_hearer: pure fn(PersonId) -> Bool,
) -> List<Route> {
  // The speaker's other sources are left out, or a hearer who met those too would count them twice.
  strength = mind.weight_of(route)
  var heard = List<Route>()
  for person in meeting.people {
    if is_hearer(person) {
      heard.push(Route { chain: route.chain.extended(Link { person, tick, story }), strength })
    }
  }

  heard
}

pub spec fn nothing_lost(before: Minds, after: Minds) -> Bool {
  every person: PersonId, route: Route {
    if before.get(person) is some(earlier) and earlier.recalls(route) {
      after.get(person) is some(later)
        and later.recalls(route)
        and later.temperament == earlier.temperament
    }
  }
}

// Has each teller note whom they told.
pub fn note_stories_told(edit minds: Minds, heard: [Route]) {
  claim nothing_learned(old minds, minds)
  claim nothing_lost(old minds, minds)
  claim same_denials(old minds, minds)

  for route in heard {
    invariant nothing_learned(old minds, minds)
    invariant nothing_lost(old minds, minds)

    edit mind = minds.get(route.chain.told_by()) else panic("the meetings were checked")
    mind.note_told(route.chain)
  }
}

pub spec fn all_faded(before: Minds, after: Minds) -> Bool {
  every person: PersonId, route: Route {
    if before.get(person) is some(earlier)
        and earlier.recalls(route)
        and earlier.a_tick_later(route) is some(left) {
      after.get(person) is some(later) and later.recalls(left)
    }
  }
}

pub fn fade_stories(edit minds: Minds) {
  claim nothing_learned(old minds, minds)
  claim all_faded(old minds, minds)
  claim same_denials(old minds, minds)

  for _, edit mind in minds { mind.fade() }
}

// Has each hearer take in their story.
pub fn deliver_stories(edit minds: Minds, take heard: List<Route>) -> List<Telling> {
  claim every person: PersonId, chain: Chain {
    if has_chain(minds, person, chain) and not has_chain(old minds, person, chain) {
      chain.last().person == person and (old heard).any(route => route.chain == chain)
    }
  }

  claim every person: PersonId, kept: Route {
    if recalls(minds, person, kept) and not recalls(old minds, person, kept) {
      (old heard).any(route => route.chain == kept.chain and route.strength >= kept.strength)
    }
  }

  claim no_worse_off(old minds, minds)
  claim same_denials(old minds, minds)

  claim result.size == (old heard).size
  claim every at, route in old heard { result[at].gave(route.chain) and has_taken_in(minds, route) }

  var tellings = List<Telling>()
  for at, route in take heard {
    invariant tellings.size == at
    invariant every done in 0..at { tellings[done].gave((old heard)[done].chain) }
    invariant every done in 0..at { has_taken_in(minds, (old heard)[done]) }

    (deed, source, teller) = (route.chain.deed, route.chain.source(), route.chain.told_by())
    link = route.chain.last()
    edit mind = minds.get(link.person) else panic("the meetings were checked")
    novelty = mind.learn(route)
    tellings.push(Telling { teller, hearer: link.person, deed, source, story: link.story, novelty })
  }

  tellings
}
