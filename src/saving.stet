// What goes in a saved game.

import bytes { Bytes }
import ./chain { Chain }
import ./chronicle { Chronicle }
import ./mind { Mind, Minds, Reports, has_chain }
import ./story { PersonId }

pub data SavedVillage { minds: Minds, chronicle: Chronicle, now: Int, seed: u64 }

pub SavedVillage is Bytes { is_saved = true }

// Whether every chain runs from a witness or a declared liar to the person who holds it. A damaged
// file could say otherwise.
pub fn SavedVillage.is_sound(self) -> Bool {
  claim if result {
    every person: PersonId, chain: Chain {
      if has_chain(@minds, person, chain) { @is_sound_chain(person, chain) }
    }
  }

  every person, held in @minds { @is_sound_mind(person, held) }
}

fn SavedVillage.is_sound_mind(self, person: PersonId, held: Mind) -> Bool {
  claim if result {
    every chain: Chain {
      if held.holds(chain) { @is_sound_chain(person, chain) }
    }
  }

  held.lies.all((_, lie) => @is_sound_chain(person, lie.chain))
    and held.memories.all((_, reports) => @are_sound_reports(person, reports))
}

fn SavedVillage.are_sound_reports(self, holder: PersonId, reports: Reports) -> Bool {
  claim if result {
    every source: PersonId {
      if reports.get(source) is some(routes) {
        routes.all(report => @is_sound_chain(holder, report.chain))
      }
    }
  }

  reports.all((_, routes) => routes.all(report => @is_sound_chain(holder, report.chain)))
}

fn SavedVillage.is_sound_chain(self, holder: PersonId, chain: Chain) -> Bool {
  chain.last().person == holder and @chronicle.vouches_for(chain)
}
