// Spreads eyewitness accounts among villagers who forget, embellish and doubt. The game reports
// deeds, witnesses and meetings, and asks what each villager believes.

import ./src/chain { Chain, Link }
import ./src/chronicle { Chronicle, Deed }
import ./src/mind { Mind, Report }
import ./src/story { DeedId, PersonId, Sighting, Story }
import ./src/weight { Percent }

// A panic would cost the game its village.
must only panic explicitly

// Why a call was refused. A call that's refused changes nothing.
pub type Problem =
  | unknown_person(PersonId)
  | unknown_deed(DeedId)
  | already_added(PersonId)
  | listed_twice(PersonId)

Problem is Shown {
  fn text(self) -> Text {
    match self {
      :unknown_person(person) => "person {Int(person)} hasn't been added to the village"
      :unknown_deed(deed) => "there's no deed {Int(deed)}"
      :already_added(person) => "person {Int(person)} is already in the village"
      :listed_twice(person) => "person {Int(person)} is listed twice"
    }
  }
}

// One source's story of a deed, as it reached a villager.
pub data Account {
  chain: Chain,
  // How far the villager would believe it if they had heard nothing else.
  weight: Percent,
}

// The people, what each of them has heard, and the record of what really happened.
pub type Village {
  minds: Map<PersonId, Mind> = Map(),
  chronicle: Chronicle = Chronicle(),
  now: Int = 0,
}

// Makes an empty village.
export fn Village.new() -> Village { Village {} }

// Adds someone who knows nothing yet. The player has to be added too.
export fn Village.add_person(edit self, person: PersonId) fails Problem {
  if @minds.has(person) { fail :already_added(person) }
  @minds[person] = Mind {}
}

// Records something that really happened. Only its witnesses learn of it, so list the doer and the
// target too if they should know.
export fn Village.report_deed(edit self, action: Str, truth: Story, sightings: [Sighting]) -> DeedId
    fails Problem {
  witnesses = sightings.map(sighting => sighting.witness)
  @check_names(truth)
  @check_group(witnesses)
  for sighting in sightings { @check_names(truth.as_seen(sighting.face)) }

  deed = @chronicle.add(Deed { action, tick: @now, truth, witnesses })
  for sighting in sightings {
    link = Link { person: sighting.witness, tick: @now, story: truth.as_seen(sighting.face) }
    edit mind = @minds.get(sighting.witness) else panic("the witnesses were checked")
    mind.remember(Report {
      chain: Chain { deed, links: [link] },
      strength: weight.of_percent(sighting.clarity),
    })
  }

  deed
}

// Returns the record of a deed, whatever has been said about it since.
export fn Village.what_happened(self, deed: DeedId) -> Deed fails Problem {
  @chronicle.deed(deed) else fail :unknown_deed(deed)
}

// Returns what a villager has seen or heard of a deed, with one account for each source. The most
// convincing comes first.
export fn Village.accounts(self, villager: PersonId, deed: DeedId) -> List<Account> fails Problem {
  mind = @mind(villager)
  @check_deed(deed)
  reports = mind.memories.get(deed) else return []
  var accounts = reports.map((_, report) => Account {
    chain: report.chain,
    weight: weight.to_percent(report.strength),
  })

  accounts.sort_by(account => -account.weight)
  accounts
}

fn Village.mind(self, person: PersonId) -> read Mind fails Problem {
  @minds.get(person) else fail :unknown_person(person)
}

fn Village.check_deed(self, deed: DeedId) fails Problem {
  if @chronicle.deed(deed) is none { fail :unknown_deed(deed) }
}

fn Village.check_person(self, person: PersonId) fails Problem {
  if not @minds.has(person) { fail :unknown_person(person) }
}

fn Village.check_names(self, story: Story) fails Problem {
  if story.doer is some(doer) { @check_person(doer) }
  if story.target is some(target) { @check_person(target) }
}

fn Village.check_group(self, people: [PersonId]) fails Problem {
  var seen = Set<PersonId>()
  for person in people {
    @check_person(person)
    if seen.has(person) { fail :listed_twice(person) }
    seen.add(person)
  }
}
