// What's true of every village that a game can make. The village is proved to keep to these rules,
// so `load` can refuse a save that breaks one, and never refuse a real one.

part proofs/soundness

import bytes
import ./chain { Chain, Link }
import ./chronicle { Chronicle, Deed }
import ./denial { DeedDenials, Denial, Denials }
import ./mind { Mind }
import ./minds { Minds, has_chain, has_denial, has_lied }
import ./route { Sources }
import ./saving { SavedVillage }
import ./story { DeedId, PersonId, Story }
import ./trail { Trail }

pub spec fn names_villagers(story: Story, minds: Minds) -> Bool {
  (if story.doer is some(doer) { minds.has(doer) })
    and (if story.target is some(target) { minds.has(target) })
}

// Whether each chain runs unbroken, through villagers, from a witness or a declared liar to the
// person who holds it.
pub spec fn has_sound_chains(minds: Minds, chronicle: Chronicle, now: Int) -> Bool {
  every person: PersonId, chain: Chain {
    if has_chain(minds, person, chain) {
      chain.last().person == person and is_sound_chain(chain, minds, chronicle, now)
    }
  }
}

pub spec fn is_sound_chain(chain: Chain, minds: Minds, chronicle: Chronicle, now: Int) -> Bool {
  chronicle.allows_chain(chain)
    and chain.is_unbroken()
    and chain.last().tick <= now
    and names_villagers(chain.links[0].story, minds)
    and every link in chain.links { minds.has(link.person) }
}

// Whether each denial runs unbroken, through villagers, from someone who could have given it to the
// person who holds it.
pub spec fn has_sound_denials(minds: Minds, chronicle: Chronicle, now: Int) -> Bool {
  every person: PersonId, denial: Denial {
    if has_denial(minds, person, denial) {
      denial.last().person == person and is_sound_denial(denial, minds, chronicle, now)
    }
  }
}

pub spec fn is_sound_denial(denial: Denial, minds: Minds, chronicle: Chronicle, now: Int) -> Bool {
  chronicle.allows_denial(denial)
    and denial.moves_on()
    and denial.last().tick <= now
    and minds.has(denial.about)
    and every link in denial.chain { minds.has(link.person) }
}

// Whether the record is only of villagers and of the past, with no witness to an invented deed.
pub spec fn has_sound_record(minds: Minds, chronicle: Chronicle, now: Int) -> Bool {
  now >= 0
    and (every deed in chronicle.deeds { is_sound_deed(deed, minds, now) })
    and every (deed, liar) in chronicle.liars {
      chronicle.deed(deed) is not none and minds.has(liar)
    }
}

// Whether everyone knows just which deeds the record says that they've lied about.
pub spec fn liars_know(minds: Minds, chronicle: Chronicle) -> Bool {
  every person: PersonId, deed: DeedId {
    has_lied(minds, person, deed) == chronicle.liars.has((deed, person))
  }
}

pub spec fn is_sound_deed(deed: Deed, minds: Minds, now: Int) -> Bool {
  0 <= deed.tick <= now
    and (every witness in deed.witnesses { minds.has(witness) })
    and if deed.truth is some(truth) {
      names_villagers(truth, minds)
    } else {
      deed.witnesses.is_empty()
    }
}

// Checks those rules of a save, which may have no checksum.
pub fn is_sound(saved: SavedVillage) -> Bool {
  claim result
    == (has_sound_record(saved.minds, saved.chronicle, saved.now)
      and liars_know(saved.minds, saved.chronicle)
      and has_sound_chains(saved.minds, saved.chronicle, saved.now)
      and has_sound_denials(saved.minds, saved.chronicle, saved.now))

  check_record(saved)
    and check_liars(saved)
    and (every person, mind in saved.minds { check_mind(saved, person, mind) })
    and every person, mind in saved.minds { check_denials(saved, person, mind.denials) }
}

fn check_record(saved: SavedVillage) -> Bool {
  claim result == has_sound_record(saved.minds, saved.chronicle, saved.now)

  saved.now >= 0
    and saved.chronicle.deeds.all(deed => check_deed(saved, deed))
    and saved.chronicle.liars.all(
      ((deed, liar)) => saved.chronicle.deed(deed) is not none and saved.minds.has(liar)
    )
}

fn check_liars(saved: SavedVillage) -> Bool {
  claim result == liars_know(saved.minds, saved.chronicle)

  liars = saved.chronicle.liars
  liars.all(((deed, liar)) => saved.minds.get(liar) is some(mind) and mind.lied_about.has(deed))
    and saved.minds.all((person, mind) => mind.lied_about.all(deed => liars.has((deed, person))))
}

fn check_deed(saved: SavedVillage, deed: Deed) -> Bool {
  claim result == is_sound_deed(deed, saved.minds, saved.now)

  if deed.tick < 0 or deed.tick > saved.now { return false }
  truth = deed.truth else return deed.witnesses.is_empty()
  check_names(saved, truth) and deed.witnesses.all(witness => saved.minds.has(witness))
}

fn check_names(saved: SavedVillage, story: Story) -> Bool {
  if story.doer is some(doer) and not saved.minds.has(doer) { return false }
  if story.target is some(target) { saved.minds.has(target) } else { true }
}

fn check_mind(saved: SavedVillage, holder: PersonId, mind: Mind) -> Bool {
  claim result == every chain: Chain {
    if mind.holds(chain) { check_chain(saved, holder, chain) }
  }

  mind.lies.all((_, lie) => check_chain(saved, holder, lie.chain))
    and mind.memories.all((_, sources) => check_sources(saved, holder, sources))
}

fn check_sources(saved: SavedVillage, holder: PersonId, sources: Sources) -> Bool {
  claim result
    == every _, routes in sources { routes.all(route => check_chain(saved, holder, route.chain)) }

  sources.all((_, routes) => routes.all(route => check_chain(saved, holder, route.chain)))
}

fn check_chain(saved: SavedVillage, holder: PersonId, chain: Chain) -> Bool {
  claim result
    == (chain.last().person == holder
      and is_sound_chain(chain, saved.minds, saved.chronicle, saved.now))

  check_trail(saved, holder, chain)
    and saved.chronicle.allows_chain(chain)
    and check_names(saved, chain.links[0].story)
    and check_retellings(chain.links)
}

// Checks what a story's chain and a denial's both have to keep to.
fn check_trail<T: Trail>(saved: SavedVillage, holder: PersonId, trail: T) -> Bool {
  claim result
    == (trail.last().who() == holder
      and trail.last().when() <= saved.now
      and (every step in trail.steps() { saved.minds.has(step.who()) })
      and trail.moves_on())

  trail.last().who() == holder
    and trail.last().when() <= saved.now
    and trail.steps().all(step => saved.minds.has(step.who()))
    and check_moves_on(trail)
}

fn check_moves_on<T: Trail>(trail: T) -> Bool {
  claim result == trail.moves_on()

  steps = trail.steps()
  for at in 1..steps.size {
    if steps[at - 1].when() >= steps[at].when() { return false }
    if any earlier in 0..at { steps[earlier].who() == steps[at].who() } { return false }
  }

  true
}

fn check_retellings(links: [Link]) -> Bool {
  claim result == every later in 0..links.size {
    every earlier in 0..later { links[later].story.is_retelling_of(links[earlier].story) }
  }

  for at in 1..links.size {
    if not can_become(links[at - 1].story, links[at].story) { return false }
  }

  true
}

fn can_become(known: Story, said: Story) -> Bool {
  claim result == said.is_retelling_of(known)

  known.covers(said)
    and said.impact.sign() == known.impact.sign()
    and said.impact.abs() >= known.impact.abs()
}

fn check_denials(saved: SavedVillage, holder: PersonId, denials: Denials) -> Bool {
  claim result == every denial: Denial {
    if denials.holds(denial) { check_denial(saved, holder, denial) }
  }

  denials.by_deed.all((_, filed) => check_deed_denials(saved, holder, filed))
}

fn check_deed_denials(saved: SavedVillage, holder: PersonId, filed: DeedDenials) -> Bool {
  claim result == every _, held in filed { check_denial(saved, holder, held.denial) }

  filed.all((_, held) => check_denial(saved, holder, held.denial))
}

fn check_denial(saved: SavedVillage, holder: PersonId, denial: Denial) -> Bool {
  claim result
    == (denial.last().person == holder
      and is_sound_denial(denial, saved.minds, saved.chronicle, saved.now))

  check_trail(saved, holder, denial)
    and saved.chronicle.allows_denial(denial)
    and saved.minds.has(denial.about)
}
