// The order of someone's accounts of a deed. Listing them, answering from them and finding a
// source's first all go by `Rank`, so they agree.

import ./chain { Chain }
import ./mind { Mind }
import ./route { Route, Routes, Sources }
import ./story { DeedId, PersonId }
import ./trail { Trail }
import ./weight { Conviction, Percent }

// One source's story of a deed, as it reached a villager by one route.
pub data Account {
  chain: Chain,
  // How far the villager would believe it if they had heard nothing else.
  weight: Percent,
}

// Where a route comes in the order, with the greatest first. Routes of equal rank are from one
// source, and come as they were heard.
data Rank {
  // Different sources are only compared by the percent that's shown.
  percent: Percent,
  // This is 0 for the source that was heard first, -1 for the next, and so on.
  seniority: Int,
  // One source's routes are compared exactly.
  conviction: Conviction,
}

Rank is Ordered

data Ranked { route: read Route, rank: Rank }

fn rank_of(mind: Mind, route: Route, earlier_sources: Size) -> Rank {
  conviction = mind.voice(route).conviction()
  Rank { percent: weight.to_percent(conviction.weight), seniority: -earlier_sources, conviction }
}

pub spec fn are_listed(routes: Routes, mind: Mind, accounts: [Account]) -> Bool {
  routes.all(
    route => accounts.any(
      account => account.chain == route.chain
        and account.weight == weight.to_percent(mind.weight_of(route))
    )
  )
}

// Returns an account for each route, in order.
pub fn list_accounts(mind: Mind, sources: Sources) -> List<Account> {
  claim result.size == sources.values().sum(routes => routes.size())
  claim every _, routes in sources { are_listed(routes, mind, result) }
  claim every account in result {
    any _, routes in sources { routes.any(route => route.chain == account.chain) }
  }

  claim every at in 1..result.size { result[at - 1].weight >= result[at].weight }

  var ranked = List<Ranked>(), earlier_sources: Size = 0
  for _, routes in sources {
    invariant every other, done in sources { _rest.has(other) or are_ranked(done, mind, ranked) }
    invariant every each in ranked {
      any _, held in sources { held.any(route => route.chain == each.route.chain) }
    }

    ranked.append(ranked_routes(mind, routes, earlier_sources))
    earlier_sources += 1
  }

  ranked.sort_with((a, b) => a.rank > b.rank)
  ranked.map(each => Account { chain: each.route.chain, weight: each.rank.percent })
}

spec fn are_ranked(routes: Routes, mind: Mind, ranked: [Ranked]) -> Bool {
  routes.all(
    route => ranked.any(
      each => each.route.chain == route.chain
        and each.rank.percent == weight.to_percent(mind.weight_of(route))
    )
  )
}

fn ranked_routes(mind: Mind, routes: Routes, earlier_sources: Size) -> List<Ranked> {
  claim result.size == routes.size()
  claim are_ranked(routes, mind, result)
  claim every each in result { routes.any(route => route.chain == each.route.chain) }

  List.filled_by(routes.size(), index => {
    route = routes.at(index)
    Ranked { route, rank: rank_of(mind, route, earlier_sources) }
  })
}

// The first route in the order that names this doer, or the first of all if there's none to blame.
pub fn first_listed(mind: Mind, deed: DeedId, blamed: PersonId?) -> read Route? {
  claim if result is some(chosen) {
    chosen.chain.deed == deed
      and mind.has_route(deed, chosen.chain.source(), route => identical(route, chosen))
      and (blamed is none or chosen.chain.last().story.doer == blamed)
  }

  var first: Ranked? = none, earlier_sources: Size = 0
  for _, routes in try mind.memories.get(deed) {
    for index in 0..routes.size() {
      route = routes.at(index)
      if blamed is not none and route.chain.last().story.doer != blamed { continue }
      rank = rank_of(mind, route, earlier_sources)
      if first is some(ahead) and ahead.rank >= rank { continue }
      first = Ranked { route, rank }
    }

    earlier_sources += 1
  }

  (try first).route
}

// The index of the first in the order, of one source's routes. It's the most convincing of them.
pub fn first_of_source(mind: Mind, routes: Routes) -> Int {
  if routes.size() == 1 { return 0 }

  var first = 0, highest = rank_of(mind, routes.at(0), 0)
  for index in 1..routes.size() {
    rank = rank_of(mind, routes.at(index), 0)
    if rank > highest { (first, highest) = (index, rank) }
  }

  first
}
