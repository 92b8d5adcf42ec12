// The route by which a story reached someone.

import ./story { DeedId, PersonId, Story }
import ./trail { Step, Trail }

// One person in a chain, with when they got the story and the version that they got.
pub data Link { person: PersonId, tick: Int, story: Story }

// How a story began. The game can see this, but the villagers can't.
pub type Origin = witness | liar

// The first link is the story's source, each later one heard it from the one before, and the last
// is the person who holds it.
pub data Chain { deed: DeedId, origin: Origin, links: List<Link> } where links.size >= 1

pub Link is Step {
  fn who(self) -> PersonId { @person }
  fn when(self) -> Int { @tick }
}

pub Chain is Trail {
  Item = Link
  fn steps(self) -> [Link] { @links }
}

pub fn Chain.source(self) -> PersonId { @links[0].person }

// Whether a story could have gone this way: to a new person at a later tick each time, and never
// gaining a name or a place, or swapping good and bad.
pub spec fn Chain.is_unbroken(self) -> Bool {
  @moves_on() and every later in 0..@links.size {
    every earlier in 0..later { @links[later].story.is_retelling_of(@links[earlier].story) }
  }
}

// The chain as its last teller held it.
pub spec fn Chain.as_told(self) -> Chain {
  if @links.size == 1 { self } else { Chain { ..self, links: @links[..@links.size - 1] } }
}

// Whether the other chain is this one with a link added.
pub fn Chain.leads_to(self, other: Chain) -> Bool { @links == other.links[..other.links.size - 1] }

pub fn Chain.extended(self, link: Link) -> Chain { Chain { ..self, links: @links + [link] } }
