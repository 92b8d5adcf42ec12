// How someone's stories fade.

part of mind

// What this person has left of a route after one tick, if anything.
pub spec fn Mind.a_tick_later(self, route: Route) -> Route? { faded(route, @temperament.memory) }

// Lets one tick pass. What has faded away is forgotten completely, along with who told it.
pub fn Mind.fade(edit self) {
  claim every route: Route {
    if (old self).recalls(route) and (old self).a_tick_later(route) is some(left) { @recalls(left) }
  }

  for _, edit sources in @memories { fade_sources(edit sources, @temperament.memory) }
  @memories.retain((_, sources) => not sources.is_empty())

  // The claims on Mind's methods take a much longer search without this.
  prove every deed, sources in @memories {
    (old @memories).get(deed) is some(were) and have_faded(were, sources)
  }

  prove every deed, sources in @memories {
    every source, routes in sources {
      routes.all(route => route.chain.deed == deed and route.chain.source() == source)
    }
  } by {
    stays_filed(deed, (old @memories)[deed], sources)
  }

  proof nothing_gained(old self, self)
}
