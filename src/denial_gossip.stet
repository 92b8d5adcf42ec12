// Chooses which denials people tell, and hands them to their hearers.

import random { Rng }
import ./denial { Denial, DenialKind, DenialLink, HeldDenial }
import ./gossip { Meeting, interest_in }
import ./mind { Mind, Minds }
import ./story { DeedId, PersonId, gravest }
import ./weight

// A denial that was told during a tick, for the game to act out if the player is near.
pub data DenialTelling {
  teller: PersonId,
  hearer: PersonId,
  deed: DeedId,
  // The voucher, or the liar who confessed.
  source: PersonId,
  kind: DenialKind,
  // The person whom an alibi clears, or the liar who confessed.
  about: PersonId,
  // This is false if the hearer already had it from this source.
  is_new: Bool,
}

// The denial that a speaker would tell, and the number that a story has to beat.
pub data Choice { held: read HeldDenial, draw: Int }

// Each denial that can be told here draws a number up to its interest, and the highest wins. The
// others draw nothing, so they don't change what anyone else says.
pub fn choose(speaker: Mind, minds: Minds, meeting: Meeting, edit rng: Rng) -> Choice? {
  var best: Choice? = none
  for _, filed in speaker.denials.by_deed {
    for _, held in filed {
      worth = speaker.weight_of_denial(held)
      if weight.to_percent(worth) <= speaker.temperament.doubt { continue }
      if not meeting.people.any(person => is_for(held, person, minds)) { continue }
      draw = rng.below(interest_in(gravest, worth) + 1)
      if draw > (best?.draw else -1) { best = Choice { held, draw } }
    }
  }

  best
}

// A denial never goes back to someone that it came through, or twice to one hearer. Nor does it go
// to someone with no story of the deed.
fn is_for(held: HeldDenial, person: PersonId, minds: Minds) -> Bool {
  not held.told.has(person)
    and not held.denial.passed_through(person)
    and minds.get(person) is some(hearer)
    and hearer.remembers(held.denial.deed)
}

// Returns the denial as each hearer gets it.
pub fn tell(
  speaker: Mind,
  held: HeldDenial,
  minds: Minds,
  meeting: Meeting,
  tick: Int,
) -> List<HeldDenial> {
  strength = speaker.weight_of_denial(held)
  var heard = List<HeldDenial>()
  for person in meeting.people {
    if is_for(held, person, minds) {
      heard.push(HeldDenial { denial: held.denial.extended(DenialLink { person, tick }), strength })
    }
  }

  heard
}

// Fades everyone's denials, and then hands over those that were told, so that they arrive fresh.
pub fn deliver(edit minds: Minds, heard: [HeldDenial]) -> List<DenialTelling> {
  for held in heard {
    edit mind = minds.get(teller_of(held.denial)) else panic("the meetings were checked")
    mind.note_denial_told(held.denial)
  }

  for _, edit mind in minds { mind.fade_denials() }

  var tellings = List<DenialTelling>()
  for held in heard { tellings.push(hand_over(edit minds, held)) }
  tellings
}

fn hand_over(edit minds: Minds, held: HeldDenial) -> DenialTelling {
  denial = held.denial
  hearer = denial.last().person
  edit listener = minds.get(hearer) else panic("the meetings were checked")
  is_new = listener.denials.get(denial.deed, denial.key()) is none
  listener.learn_denial(held)
  DenialTelling {
    teller: teller_of(denial),
    hearer,
    deed: denial.deed,
    source: denial.source(),
    kind: denial.kind,
    about: denial.about,
    is_new,
  }
}

fn teller_of(denial: Denial) -> PersonId { denial.teller() else panic("hearsay has a teller") }

// A hearer's last story of the deed may have faded in this very tick.
pub fn forget_idle(edit minds: Minds, heard: [HeldDenial]) {
  for held in heard {
    edit mind = minds.get(held.denial.last().person) else panic("the meetings were checked")
    mind.forget_idle_denials(held.denial.deed)
  }
}
