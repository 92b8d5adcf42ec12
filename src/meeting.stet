// What the game gives a tick, and what it gets back.

import ./chain { Chain }
import ./denial { Denial, DenialKind }
import ./mind { Novelty }
import ./story { DeedId, PersonId, Story }
import ./trail { Trail }

// People who are together for one tick. Each may tell one story or denial, and the others hear it.
pub data Meeting { people: List<PersonId>, question: Question? = none }

// Asks someone at a meeting about a deed. Their answer takes their turn, even if they say nothing.
pub data Question { deed: DeedId, asked: PersonId }

// The deed that this person is asked about here, if they're asked.
pub fn Meeting.asks(self, person: PersonId) -> DeedId? {
  if @question is some(question) and question.asked == person { question.deed } else { none }
}

// A story that was told during a tick, for the game to act out if the player is near.
pub data Telling {
  teller: PersonId,
  hearer: PersonId,
  deed: DeedId,
  source: PersonId,
  story: Story,
  novelty: Novelty,
}

// Whether this is the telling that gave its hearer that chain.
pub spec fn Telling.gave(self, chain: Chain) -> Bool {
  @teller == chain.teller()
    and @hearer == chain.last().person
    and @deed == chain.deed
    and @source == chain.source()
    and @story == chain.last().story
}

// A denial that was told during a tick, for the game to act out if the player is near.
pub data DenialTelling {
  teller: PersonId,
  hearer: PersonId,
  deed: DeedId,
  // The voucher, or the liar who confessed.
  source: PersonId,
  kind: DenialKind,
  // The person whom an alibi clears, or the liar who confessed.
  about: PersonId,
  // This is false if the hearer already had it from this source.
  is_new: Bool,
}

// Whether this is the telling that gave its hearer that denial.
pub spec fn DenialTelling.gave(self, denial: Denial) -> Bool {
  @teller == denial.teller()
    and @hearer == denial.last().person
    and @deed == denial.deed
    and @source == denial.source()
    and @kind == denial.kind
    and @about == denial.about
}

// All that was said during a tick.
pub data Talk { stories: List<Telling>, denials: List<DenialTelling> }
