// What one person remembers, and how far they trust the others.

part mind/weighing, mind/learning, mind/fading, mind/lies, mind/denials
part laws, proofs/denials, proofs/mind

import bytes { Bytes }
import ./belief {
  Belief, Testimony, Voice, Vote, agree_on, confirmed, only_clears, prevailing, summed, voices_on,
}
import ./chain { Chain }
import ./denial { Denial, DenialKey, Denials, HeldDenial }
import ./evidence { percent_in_order, plus_in_order }
import ./route { Route, Routes, Sources, fade_sources, faded, have_faded }
import ./story { DeedId, PersonId, Story, Topic, gravest }
import ./temperament { Temperament, fading }
import ./trail { Trail }
import ./weight { Conviction, Percent, Weight }

pub type Mind {
  pub readonly temperament: Temperament,
  trust: Map<PersonId, Percent> = Map(),
  pub readonly memories: Map<DeedId, Sources> = Map(),
  // What they say of a deed in place of what they know. They neither believe these nor forget them.
  pub readonly lies: Map<DeedId, Route> = Map(),
  // The deeds that they've ever lied about, as the record has it.
  pub readonly lied_about: Set<DeedId> = Set(),
  pub readonly denials: Denials = Denials(),
}
  // **One voice.** Each route is filed under its own deed and source.
  claim every deed, sources in @memories {
    every source, routes in sources {
      routes.all(route => route.chain.deed == deed and route.chain.source() == source)
    }
  }
  claim every deed, lie in @lies { lie.chain.deed == deed }
  // **Chain.** There are only two ways to come by a story.
  claim every method except [learn, start_lying] {
    every chain: Chain {
      if @holds(chain) { (old self).holds(chain) }
    }
  }
  // **One voice.** Nothing else makes a memory stronger.
  claim every method except [learn] {
    every route: Route {
      if @recalls(route) { (old self).recalls(route) }
    }
  }

pub Mind is Bytes { is_saved = true }

// Whether this person remembers a route of the deed, from this source, that passes the test.
pub spec fn Mind.has_route(
  self,
  deed: DeedId,
  source: PersonId,
  test: pure fn(Route) -> Bool,
) -> Bool {
  @routes(deed, source) is some(routes) and routes.any(test)
}

// Whether this person has a story by this very chain, as a memory or as a lie.
pub spec fn Mind.holds(self, chain: Chain) -> Bool {
  @has_route(chain.deed, chain.source(), route => route.chain == chain)
    or (@lies.get(chain.deed) is some(lie) and lie.chain == chain)
}

// Whether this person remembers the route's chain, at least as strongly.
pub spec fn Mind.recalls(self, route: Route) -> Bool {
  @has_route(
    route.chain.deed,
    route.chain.source(),
    kept => kept.chain == route.chain and kept.strength >= route.strength,
  )
}

pub fn Mind.new(temperament: Temperament) -> Mind { Mind { temperament } }

pub fn Mind.set_trust(edit self, person: PersonId, trust: Percent) { @trust[person] = trust }

pub fn Mind.trust_in(self, person: PersonId) -> Percent {
  @trust.get(person) else @temperament.trust
}

// Whether this person remembers any story of the deed. Their own lie isn't one.
pub fn Mind.remembers(self, deed: DeedId) -> Bool {
  @memories.get(deed) is some(sources) and not sources.is_empty()
}

pub fn Mind.routes(self, deed: DeedId, source: PersonId) -> read Routes? {
  (try @memories.get(deed)).get(source)
}

// Notes that this person has passed a story on, given the chain that its hearer gets.
pub fn Mind.note_told(edit self, heard: Chain) {
  claim every route: Route {
    if (old self).recalls(route) { @recalls(route) }
  }

  hearer = heard.last().person
  if edit @lies.get(heard.deed) is some(lie) {
    lie.told.add(hearer)
    return
  }

  edit sources = @memories.get(heard.deed) else panic("a teller knows the deed")
  edit routes = sources.get(heard.source()) else panic("a teller knows the source")
  for index in 0..routes.size() {
    edit route = routes.at(index)
    if route.chain.leads_to(heard) {
      route.told.add(hearer)
      return
    }
  }

  panic("a teller holds the route")
}
