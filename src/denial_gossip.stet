// A tick's steps for denials. story_gossip.stet has the same steps for stories.

import ./denial { Denial, DenialLink, HeldDenial }
import ./manners { is_denial_for }
import ./meeting { DenialTelling, Meeting }
import ./mind { Mind }
import ./minds { Minds, has_denial, no_denial_learned, no_worse_off, same_stories }
import ./story { PersonId }
import ./trail { Trail }

// Returns the denial as each hearer gets it.
pub fn tell_denial(
  speaker: Mind,
  held: HeldDenial,
  minds: Minds,
  meeting: Meeting,
  tick: Int,
) -> List<HeldDenial> {
  claim every each in result {
    each.denial.chain.size >= 2
      and each.denial.as_told() == held.denial
      and each.strength == speaker.weight_of_denial(held)
      and each.denial.last().tick == tick
      and meeting.people.has(each.denial.last().person)
      and is_denial_for(held, each.denial.last().person, minds)
  }

  strength = speaker.weight_of_denial(held)
  var heard = List<HeldDenial>()
  for person in meeting.people {
    if is_denial_for(held, person, minds) {
      heard.push(HeldDenial { denial: held.denial.extended(DenialLink { person, tick }), strength })
    }
  }

  heard
}

// Has each teller note whom they told.
pub fn note_denials_told(edit minds: Minds, heard: [HeldDenial]) {
  claim same_stories(old minds, minds) and no_denial_learned(old minds, minds)

  for held in heard {
    invariant same_stories(old minds, minds) and no_denial_learned(old minds, minds)

    edit mind = minds.get(held.denial.told_by()) else panic("the meetings were checked")
    mind.note_denial_told(held.denial)
  }
}

pub fn fade_denials(edit minds: Minds) {
  claim same_stories(old minds, minds) and no_denial_learned(old minds, minds)

  for _, edit mind in minds { mind.fade_denials() }
}

// Has each hearer take in their denial.
pub fn deliver_denials(edit minds: Minds, heard: [HeldDenial]) -> List<DenialTelling> {
  claim same_stories(old minds, minds)
  claim only_from(heard, old minds, minds)
  claim result.size == heard.size and every at, held in heard { result[at].gave(held.denial) }

  var tellings = List<DenialTelling>()
  for held in heard { tellings.push(deliver_denial(edit minds, held)) }

  tellings
}

// Whether each denial that someone has gained is one of these, and was meant for them.
spec fn only_from(heard: [HeldDenial], before: Minds, after: Minds) -> Bool {
  every person: PersonId, denial: Denial {
    if has_denial(after, person, denial) and not has_denial(before, person, denial) {
      denial.last().person == person and heard.any(held => held.denial == denial)
    }
  }
}

fn deliver_denial(edit minds: Minds, held: HeldDenial) -> DenialTelling {
  claim same_stories(old minds, minds) and only_from([held], old minds, minds)
  claim result.gave(held.denial)

  denial = held.denial
  hearer = denial.last().person
  edit listener = minds.get(hearer) else panic("the meetings were checked")
  is_new = listener.denials.get(denial.deed, denial.key()) is none
  listener.learn_denial(held)
  DenialTelling {
    teller: denial.told_by(),
    hearer,
    deed: denial.deed,
    source: denial.source(),
    kind: denial.kind,
    about: denial.about,
    is_new,
  }
}

// A hearer's last story of the deed may have faded in this very tick.
pub fn forget_idle_denials(edit minds: Minds, heard: [HeldDenial]) {
  claim same_stories(old minds, minds) and no_denial_learned(old minds, minds)
  claim no_worse_off(old minds, minds)

  for held in heard {
    invariant same_stories(old minds, minds) and no_denial_learned(old minds, minds)
    invariant no_worse_off(old minds, minds)

    edit mind = minds.get(held.denial.last().person) else panic("the meetings were checked")
    mind.forget_idle_denials(held.denial.deed)
  }
}
