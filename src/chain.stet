// The route by which a story reached someone.

import ./story { DeedId, PersonId, Story }

// One person in a chain, with when they got the story and the version that they got.
pub data Link { person: PersonId, tick: Int, story: Story }

// How a story began. The game can see this, but the villagers can't.
pub type Origin = witness | liar

// The first link is the story's source, each later one heard it from the one before, and the last
// is the person who holds it.
pub data Chain { deed: DeedId, origin: Origin, links: List<Link> } where links.size >= 1

pub fn Chain.source(self) -> PersonId { @links[0].person }

pub fn Chain.last(self) -> Link { @links[@links.size - 1] }

// Who the holder heard it from, unless they're its source.
pub fn Chain.teller(self) -> PersonId? { @links.get(@links.size - 2)?.person }

pub fn Chain.passed_through(self, person: PersonId) -> Bool {
  @links.any(link => link.person == person)
}

// Whether a story could have gone this way: to a new person at a later tick each time, and never
// gaining a name or a place, or swapping good and bad.
pub spec fn Chain.is_unbroken(self) -> Bool {
  every later in 0..@links.size {
    every earlier in 0..later {
      @links[earlier].person != @links[later].person
        and @links[earlier].tick < @links[later].tick
        and @links[later].story.is_retelling_of(@links[earlier].story)
    }
  }
}

// The chain as its last teller held it.
pub spec fn Chain.as_told(self) -> Chain {
  if @links.size == 1 { self } else { Chain { ..self, links: @links[..@links.size - 1] } }
}

// Whether the other chain is this one with a link added.
pub fn Chain.leads_to(self, other: Chain) -> Bool { @links == other.links[..other.links.size - 1] }

pub fn Chain.extended(self, link: Link) -> Chain { Chain { ..self, links: @links + [link] } }
