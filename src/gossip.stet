// Chooses what people tell one another when they meet.

part proofs/gossip

import random { Rng }
import ./answer { answer }
import ./chain { Chain, Link }
import ./choice { choose }
import ./denial { Denial, HeldDenial }
import ./denial_gossip
import ./gossip_spec {
  has_taken_in, is_fairly_handed, is_meant, is_passed_on, is_relayed, is_tellable, is_within_worth,
  is_worth, only_fades, stands_by, was_heard, was_unasked,
}
import ./manners { is_story_for }
import ./meeting { Meeting, Talk, Telling }
import ./mind { Mind, recalled_is_as_good }
import ./minds {
  Minds, chains_reach_holders, denials_reach_holders, has_chain, has_denial, no_denial_learned,
  no_worse_off, nothing_learned, recalls, same_denials, same_stories,
}
import ./retelling { retell }
import ./route { Route }
import ./story { PersonId }
import ./trail { Trail }

// Runs one tick. Memories fade before they take in what's said, so that it arrives fresh. Denials
// arrive before stories, so a lie that's confessed in the same tick is already discounted.
pub fn spread(edit minds: Minds, meetings: [Meeting], tick: Int, seed: u64) -> Talk {
  proved require chains_reach_holders(minds), denials_reach_holders(minds)
  claim minds.keys() == (old minds).keys()
  claim every person: PersonId, chain: Chain {
    if has_chain(minds, person, chain) and not has_chain(old minds, person, chain) {
      chain.last().person == person
        and is_passed_on(chain, old minds, meetings, tick)
        and result.stories.any(telling => telling.gave(chain))
    }
  }

  claim every person: PersonId, route: Route {
    if recalls(minds, person, route) and not recalls(old minds, person, route) {
      is_within_worth(route, old minds)
    }
  }

  claim every telling in result.stories { was_heard(telling, old minds, minds, meetings, tick) }
  claim only_fades(old minds, minds)
  claim every person: PersonId, denial: Denial {
    if has_denial(minds, person, denial) and not has_denial(old minds, person, denial) {
      denial.last().person == person
        and is_relayed(denial, old minds, meetings, tick)
        and result.denials.any(telling => telling.gave(denial))
    }
  }

  claim every telling in result.denials { was_unasked(telling, meetings) }

  Heard { stories: heard, denials: denied } = converse(minds, meetings, tick, seed)
  note_told(edit minds, heard)
  fade(edit minds)
  proof learns_no_denial(old minds, minds)

  spec faded = minds
  denials = denial_gossip.deliver(edit minds, denied)
  proof learns_no_story(faded, minds)
  proof fading_stands(old minds, faded, minds)

  spec warned = minds
  stories = deliver(edit minds, heard)
  proof learns_no_denial(warned, minds)

  spec told = minds
  denial_gossip.forget_idle(edit minds, denied)
  proof learns_no_story(told, minds)
  Talk { stories, denials }
}

// The stories and denials that were told, as each hearer gets them.
data Heard { stories: List<Route>, denials: List<HeldDenial> }

fn converse(minds: Minds, meetings: [Meeting], tick: Int, seed: u64) -> Heard {
  proved require chains_reach_holders(minds), denials_reach_holders(minds)
  claim every held in result.denials { is_relayed(held.denial, minds, meetings, tick) }
  claim every route in result.stories { is_passed_on(route.chain, minds, meetings, tick) }
  claim every route in result.stories { is_fairly_handed(route, minds) }
  claim every route in result.stories { is_meant(route.chain, minds, meetings) }

  var heard = List<Route>(), denied = List<HeldDenial>(), rng = random.stream(seed, tick)
  for meeting in meetings {
    invariant every held in denied { is_relayed(held.denial, minds, meetings, tick) }
    invariant every route in heard { is_passed_on(route.chain, minds, meetings, tick) }
    invariant every route in heard { is_fairly_handed(route, minds) }
    invariant every route in heard { is_meant(route.chain, minds, meetings) }

    for speaker in meeting.people {
      mind = minds.get(speaker) else panic("the meetings were checked")
      if meeting.asks(speaker) is some(deed) {
        heard.append(answer(speaker, mind, deed, meeting, tick))
        continue
      }

      if rng.below(100) >= mind.temperament.chatter { continue }

      choice = choose(mind, minds, meeting, edit rng) else continue
      match choice {
        :story(route) => heard.append(speak(mind, route, meeting, tick, edit rng))
        :denial(held) => denied.append(denial_gossip.tell(mind, held, minds, meeting, tick))
      }
    }
  }

  Heard { stories: heard, denials: denied }
}

spec fn nothing_lost(before: Minds, after: Minds) -> Bool {
  every person: PersonId, route: Route {
    if before.get(person) is some(earlier) and earlier.recalls(route) {
      after.get(person) is some(later)
        and later.recalls(route)
        and later.temperament == earlier.temperament
    }
  }
}

fn note_told(edit minds: Minds, heard: [Route]) {
  claim nothing_learned(old minds, minds)
  claim nothing_lost(old minds, minds)
  claim same_denials(old minds, minds)

  for route in heard {
    invariant nothing_learned(old minds, minds)
    invariant nothing_lost(old minds, minds)

    edit mind = minds.get(route.chain.told_by()) else panic("the meetings were checked")
    mind.note_told(route.chain)
  }
}

spec fn all_faded(before: Minds, after: Minds) -> Bool {
  every person: PersonId, route: Route {
    if before.get(person) is some(earlier)
        and earlier.recalls(route)
        and earlier.a_tick_later(route) is some(left) {
      after.get(person) is some(later) and later.recalls(left)
    }
  }
}

fn fade(edit minds: Minds) {
  claim nothing_learned(old minds, minds)
  claim all_faded(old minds, minds)
  claim same_denials(old minds, minds)

  for _, edit mind in minds { mind.fade() }
}

fn deliver(edit minds: Minds, take heard: List<Route>) -> List<Telling> {
  claim every person: PersonId, chain: Chain {
    if has_chain(minds, person, chain) and not has_chain(old minds, person, chain) {
      chain.last().person == person and (old heard).any(route => route.chain == chain)
    }
  }

  claim every person: PersonId, kept: Route {
    if recalls(minds, person, kept) and not recalls(old minds, person, kept) {
      (old heard).any(route => route.chain == kept.chain and route.strength >= kept.strength)
    }
  }

  claim no_worse_off(old minds, minds)
  claim same_denials(old minds, minds)

  claim result.size == (old heard).size
  claim every at, route in old heard { result[at].gave(route.chain) and has_taken_in(minds, route) }

  var tellings = List<Telling>()
  for at, route in take heard {
    invariant tellings.size == at
    invariant every done in 0..at { tellings[done].gave((old heard)[done].chain) }
    invariant every done in 0..at { has_taken_in(minds, (old heard)[done]) }

    (deed, source, teller) = (route.chain.deed, route.chain.source(), route.chain.told_by())
    link = route.chain.last()
    edit mind = minds.get(link.person) else panic("the meetings were checked")
    novelty = mind.learn(route)
    tellings.push(Telling { teller, hearer: link.person, deed, source, story: link.story, novelty })
  }

  tellings
}

// Has someone tell a story, and returns the route that each hearer gets.
fn speak(mind: Mind, route: Route, meeting: Meeting, tick: Int, edit rng: Rng) -> List<Route> {
  proved require is_tellable(mind, route)
  claim every each in result {
    each.chain.links.size >= 2
      and mind.holds(each.chain.as_told())
      and not each.chain.as_told().passed_through(each.chain.last().person)
      and meeting.people.has(each.chain.last().person)
      and each.chain.last().tick == tick
      and each.chain.last().story.is_retelling_of(each.chain.as_told().last().story)
  }

  // **One voice.** A story leaves with what its route is worth, whatever else its teller has heard.
  claim every each in result {
    is_worth(mind, each.chain.as_told(), worth => worth == each.strength)
  }

  claim every each in result { stands_by(mind, each.chain.as_told()) }

  story = retell(
    route.chain.last().story,
    route.strength,
    mind.temperament.vagueness,
    mind.temperament.embellishment,
    edit rng,
  )

  // The speaker's other sources are left out, or a hearer who met those too would count them twice.
  strength = mind.weight_of(route)
  var heard = List<Route>()
  for person in meeting.people {
    if is_story_for(route, person) {
      heard.push(Route { chain: route.chain.extended(Link { person, tick, story }), strength })
    }
  }

  heard
}
