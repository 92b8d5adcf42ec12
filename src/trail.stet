// What a story's chain and a denial's have in common: the people that it has passed through. The
// two stay separate types, since the crate and the saves have both. Each keeps its own `source`,
// which is part of the rules that saved/ records for reading a save.

import ./story { PersonId }

// One person on a trail, and when it reached them.
pub trait Step {
  who(self) -> PersonId
  when(self) -> Int
}

// The first step is the source, each later one heard it from the one before, and the last is the
// person who holds it.
pub trait Trail {
  type Item: Step + Plain
  steps(self) -> [Self.Item]
    claim result.size >= 1
}

pub fn Trail.last(self) -> Self.Item { @steps()[@steps().size - 1] }

// Who the holder heard it from, unless they're its source.
pub fn Trail.teller(self) -> PersonId? { (try @steps().get(@steps().size - 2)).who() }

// The same, of something that has just been told.
pub fn Trail.told_by(self) -> PersonId { @teller() else panic("hearsay has a teller") }

pub fn Trail.passed_through(self, person: PersonId) -> Bool {
  @steps().any(step => step.who() == person)
}

// Whether it went to a new person at a later tick each time.
pub spec fn Trail.moves_on(self) -> Bool {
  steps = @steps()
  every later in 0..steps.size {
    every earlier in 0..later {
      steps[earlier].who() != steps[later].who() and steps[earlier].when() < steps[later].when()
    }
  }
}
