part of soundness

// A sound chain is still sound once it has been passed on.
pub proof fn chain_stays_sound(chain: Chain, minds: Minds, chronicle: Chronicle, now: Int) {
  spec told = chain.as_told()

  require chain.links.size >= 2, is_sound_chain(told, minds, chronicle, now)
  require minds.has(chain.last().person), not told.passed_through(chain.last().person)
  require told.last().tick < chain.last().tick <= now
  require chain.last().story.is_retelling_of(told.last().story)

  claim is_sound_chain(chain, minds, chronicle, now)
}

// So is a sound denial.
pub proof fn denial_stays_sound(denial: Denial, minds: Minds, chronicle: Chronicle, now: Int) {
  spec told = denial.as_told()

  require denial.chain.size >= 2, is_sound_denial(told, minds, chronicle, now)
  require minds.has(denial.last().person), not told.passed_through(denial.last().person)
  require told.last().tick < denial.last().tick <= now

  claim is_sound_denial(denial, minds, chronicle, now)
}

// A village is still sound once it has been saved and read back.
pub proof fn copy_is_sound(saved: SavedVillage, loaded: SavedVillage) {
  require bytes.is_copy(some(loaded), saved)
  require has_sound_record(saved.minds, saved.chronicle, saved.now)
  require liars_know(saved.minds, saved.chronicle)
  require has_sound_chains(saved.minds, saved.chronicle, saved.now)
  require has_sound_denials(saved.minds, saved.chronicle, saved.now)
  claim has_sound_record(loaded.minds, loaded.chronicle, loaded.now)
  claim liars_know(loaded.minds, loaded.chronicle)
  claim has_sound_chains(loaded.minds, loaded.chronicle, loaded.now)
  claim has_sound_denials(loaded.minds, loaded.chronicle, loaded.now)

  prove loaded.now == saved.now
  prove loaded.chronicle.deeds == saved.chronicle.deeds
  prove loaded.chronicle.liars == saved.chronicle.liars
  prove loaded.minds.keys() == saved.minds.keys()
  prove every person: PersonId { loaded.minds.has(person) == saved.minds.has(person) }
  prove every person: PersonId, chain: Chain {
    if has_chain(loaded.minds, person, chain) { has_chain(saved.minds, person, chain) }
  } by {
    if loaded.minds.get(person) is some(after) and saved.minds.get(person) is some(before) {
      copy_holds_chain(before, after, chain)
    }
  }

  prove every person: PersonId, denial: Denial {
    if has_denial(loaded.minds, person, denial) { has_denial(saved.minds, person, denial) }
  } by {
    if loaded.minds.get(person) is some(after) and saved.minds.get(person) is some(before) {
      copy_holds_denial(before.denials, after.denials, denial)
    }
  }
}

proof fn copy_holds_chain(saved: Mind, loaded: Mind, chain: Chain) {
  require bytes.is_copy(some(loaded), saved), loaded.holds(chain)
  claim saved.holds(chain)

  if loaded.lies.get(chain.deed) is some(lie) {
    prove saved.lies.get(chain.deed) is some(was) and was.chain == lie.chain
  }

  if loaded.memories.get(chain.deed) is some(sources) {
    prove saved.memories.has(chain.deed)
    if sources.get(chain.source()) is some(routes) {
      prove saved.memories[chain.deed].has(chain.source())
      were = saved.memories[chain.deed][chain.source()]
      prove were.later.size == routes.later.size
      prove were.first.chain == routes.first.chain
      prove every at in 0..were.later.size { were.later[at].chain == routes.later[at].chain }
    }
  }
}

proof fn copy_holds_denial(saved: Denials, loaded: Denials, denial: Denial) {
  require bytes.is_copy(some(loaded), saved), loaded.holds(denial)
  claim saved.holds(denial)

  prove saved.by_deed[denial.deed].has(denial.key())
}
