// Runs a tick: people speak, memories fade, and what was said arrives.

part proofs/gossip

import random
import ./answer { answer }
import ./chain { Chain }
import ./choice { choose }
import ./denial { Denial, HeldDenial }
import ./denial_gossip {
  deliver_denials, fade_denials, forget_idle_denials, note_denials_told, tell_denial,
}
import ./gossip_spec {
  is_fairly_handed, is_meant, is_passed_on, is_relayed, is_within_worth, only_fades, was_heard,
  was_unasked,
}
import ./meeting { Meeting, Talk }
import ./mind { recalled_is_as_good }
import ./minds {
  Minds, chains_reach_holders, denials_reach_holders, has_chain, has_denial, no_denial_learned,
  nothing_learned, recalls, same_denials, same_stories,
}
import ./route { Route }
import ./story { PersonId }
import ./story_gossip { all_faded, deliver_stories, fade_stories, note_stories_told, tell_story }
import ./trail { Trail }

// Runs one tick. Memories fade before they take in what's said, so that it arrives fresh. Denials
// arrive before stories, so a lie that's confessed in the same tick is already discounted.
pub fn spread(edit minds: Minds, meetings: [Meeting], tick: Int, seed: u64) -> Talk {
  proved require chains_reach_holders(minds), denials_reach_holders(minds)
  claim minds.keys() == (old minds).keys()
  claim every person: PersonId, chain: Chain {
    if has_chain(minds, person, chain) and not has_chain(old minds, person, chain) {
      chain.last().person == person
        and is_passed_on(chain, old minds, meetings, tick)
        and result.stories.any(telling => telling.gave(chain))
    }
  }

  claim every person: PersonId, route: Route {
    if recalls(minds, person, route) and not recalls(old minds, person, route) {
      is_within_worth(route, old minds)
    }
  }

  claim every telling in result.stories { was_heard(telling, old minds, minds, meetings, tick) }
  claim only_fades(old minds, minds)
  claim every person: PersonId, denial: Denial {
    if has_denial(minds, person, denial) and not has_denial(old minds, person, denial) {
      denial.last().person == person
        and is_relayed(denial, old minds, meetings, tick)
        and result.denials.any(telling => telling.gave(denial))
    }
  }

  claim every telling in result.denials { was_unasked(telling, meetings) }

  Heard { stories: heard, denials: denied } = converse(minds, meetings, tick, seed)
  note_stories_told(edit minds, heard)
  fade_stories(edit minds)
  proof learns_no_denial(old minds, minds)

  spec faded = minds
  note_denials_told(edit minds, denied)
  fade_denials(edit minds)
  denials = deliver_denials(edit minds, denied)
  proof learns_no_story(faded, minds)
  proof fading_stands(old minds, faded, minds)

  spec warned = minds
  stories = deliver_stories(edit minds, heard)
  proof learns_no_denial(warned, minds)

  spec told = minds
  forget_idle_denials(edit minds, denied)
  proof learns_no_story(told, minds)
  Talk { stories, denials }
}

// The stories and denials that were told, as each hearer gets them.
data Heard { stories: List<Route>, denials: List<HeldDenial> }

fn converse(minds: Minds, meetings: [Meeting], tick: Int, seed: u64) -> Heard {
  proved require chains_reach_holders(minds), denials_reach_holders(minds)
  claim every held in result.denials { is_relayed(held.denial, minds, meetings, tick) }
  claim every route in result.stories { is_passed_on(route.chain, minds, meetings, tick) }
  claim every route in result.stories { is_fairly_handed(route, minds) }
  claim every route in result.stories { is_meant(route.chain, minds, meetings) }

  var heard = List<Route>(), denied = List<HeldDenial>(), rng = random.stream(seed, tick)
  for meeting in meetings {
    invariant every held in denied { is_relayed(held.denial, minds, meetings, tick) }
    invariant every route in heard { is_passed_on(route.chain, minds, meetings, tick) }
    invariant every route in heard { is_fairly_handed(route, minds) }
    invariant every route in heard { is_meant(route.chain, minds, meetings) }

    for speaker in meeting.people {
      mind = minds.get(speaker) else panic("the meetings were checked")
      if meeting.asks(speaker) is some(deed) {
        heard.append(answer(speaker, mind, deed, meeting, tick))
        continue
      }

      if rng.below(100) >= mind.temperament.chatter { continue }

      choice = choose(mind, minds, meeting, edit rng) else continue
      match choice {
        :story(route) => heard.append(tell_story(mind, route, meeting, tick, edit rng))
        :denial(held) => denied.append(tell_denial(mind, held, minds, meeting, tick))
      }
    }
  }

  Heard { stories: heard, denials: denied }
}
