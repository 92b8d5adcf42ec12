// The record of what really happened. It can be added to, but nothing in it can be changed.

import bytes { Bytes }
import ./chain { Chain, Origin }
import ./denial { Denial }
import ./story { DeedId, PersonId, Story }

// A deed as the game reported it.
pub data Deed {
  // The game's own word for what was done, such as "theft".
  action: Text,
  // How many ticks had passed when it was reported.
  tick: Int,
  // This is none if a liar made the whole deed up.
  truth: Story?,
  witnesses: List<PersonId>,
}

pub type Chronicle {
  pub readonly deeds: List<Deed> = [],
  // Everyone who has ever been declared to lie about a deed, even if they've since stopped.
  pub readonly liars: Set<(DeedId, PersonId)> = Set(),
}
  // **Record.**
  claim every method { (old @deeds).is_prefix_of(@deeds) }

pub Chronicle is Bytes

pub fn Chronicle.new() -> Chronicle { Chronicle {} }

pub fn Chronicle.deed(self, id: DeedId) -> read Deed? { @deeds.get(Int(id)) }

// Whether the chain starts with one of its deed's witnesses or declared liars, as it says it does.
// A witness gets the story when it happens, and can only be wrong about the doer.
pub fn Chronicle.allows_chain(self, chain: Chain) -> Bool {
  // **Chain.** The village's claims rest on this function, and so does the check of a save.
  claim if result {
    @liars.has((chain.deed, chain.links[0].person))
      or @deeds[Int(chain.deed)].witnesses.has(chain.links[0].person)
  }

  first = chain.links[0]
  @deed(chain.deed) is some(deed) and match chain.origin {
    :witness => deed.witnesses.has(first.person)
      and first.tick == deed.tick
      and deed.truth is some(truth)
      and first.story == Story { ..truth, doer: first.story.doer }
    :liar => @liars.has((chain.deed, first.person)) and first.tick >= deed.tick
  }
}

// An alibi is a lie only if the record says that its subject did the deed.
pub fn Chronicle.origin_of_alibi(self, deed: DeedId, subject: PersonId) -> Origin {
  if @deed(deed)?.truth?.doer == subject { :liar } else { :witness }
}

// Whether the denial's source could have given it, with the origin that it has.
pub fn Chronicle.allows_denial(self, denial: Denial) -> Bool {
  first = denial.chain[0]
  @deed(denial.deed) is some(deed) and first.tick >= deed.tick and match denial.kind {
    :alibi =>
      denial.about != first.person and denial.origin == @origin_of_alibi(denial.deed, denial.about)
    :confession => denial.about == first.person
      and denial.origin == :witness
      and @liars.has((denial.deed, first.person))
  }
}

pub fn Chronicle.add(edit self, take deed: Deed) -> DeedId {
  @deeds.push(deed)
  DeedId(@deeds.size - 1)
}

pub fn Chronicle.add_liar(edit self, deed: DeedId, liar: PersonId) { @liars.add((deed, liar)) }
