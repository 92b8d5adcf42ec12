// Everyone's minds, and the terms that claims about the whole village use.

import ./chain { Chain }
import ./denial { Denial }
import ./mind { Mind }
import ./route { Route }
import ./story { DeedId, PersonId }
import ./trail { Trail }

pub type Minds = Map<PersonId, Mind>

pub spec fn has_chain(minds: Minds, person: PersonId, chain: Chain) -> Bool {
  minds.get(person) is some(mind) and mind.holds(chain)
}

pub spec fn has_lied(minds: Minds, person: PersonId, deed: DeedId) -> Bool {
  minds.get(person) is some(mind) and mind.lied_about.has(deed)
}

// Whether each chain ends with the person who holds it.
pub spec fn chains_reach_holders(minds: Minds) -> Bool {
  every person: PersonId, chain: Chain {
    if has_chain(minds, person, chain) { chain.last().person == person }
  }
}

pub spec fn recalls(minds: Minds, person: PersonId, route: Route) -> Bool {
  minds.get(person) is some(mind) and mind.recalls(route)
}

// Whether nobody has a story that they didn't have before, or remembers one more strongly.
pub spec fn nothing_learned(before: Minds, after: Minds) -> Bool {
  (every person: PersonId, chain: Chain {
    if has_chain(after, person, chain) { has_chain(before, person, chain) }
  })
    and every person: PersonId, route: Route {
      if recalls(after, person, route) { recalls(before, person, route) }
    }
}

// Whether everyone has each route that they had, or one as good.
pub spec fn no_worse_off(before: Minds, after: Minds) -> Bool {
  every person: PersonId, kept: Route {
    if before.get(person) is some(mind) and mind.has_as_good_as(kept) {
      after.get(person) is some(later) and later.has_as_good_as(kept)
    }
  }
}

pub spec fn has_denial(minds: Minds, person: PersonId, denial: Denial) -> Bool {
  minds.get(person) is some(mind) and mind.denials.holds(denial)
}

// Whether each denial's chain ends with the person who holds it.
pub spec fn denials_reach_holders(minds: Minds) -> Bool {
  every person: PersonId, denial: Denial {
    if has_denial(minds, person, denial) { denial.last().person == person }
  }
}

// Whether everyone has just the stories, the lies and the temperament that they had.
pub spec fn same_stories(before: Minds, after: Minds) -> Bool {
  after.keys() == before.keys() and every person, mind in before {
    after.get(person) is some(later)
      and identical(later.memories, mind.memories)
      and identical(later.lies, mind.lies)
      and later.temperament == mind.temperament
  }
}

// Whether everyone has just the denials that they had.
pub spec fn same_denials(before: Minds, after: Minds) -> Bool {
  after.keys() == before.keys() and every person, mind in before {
    after.get(person) is some(later) and identical(later.denials, mind.denials)
  }
}

pub spec fn no_denial_learned(before: Minds, after: Minds) -> Bool {
  every person: PersonId, denial: Denial {
    if has_denial(after, person, denial) { has_denial(before, person, denial) }
  }
}
