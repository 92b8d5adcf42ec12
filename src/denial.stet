// What can be said against a story, and the denials that one person holds.

import bytes { Bytes }
import ./chain { Origin }
import ./story { DeedId, PersonId }
import ./trail { Step, Trail }
import ./weight { Weight }

pub type DenialKind =
  // Someone vouches that another person didn't do the deed.
  | alibi
  // A liar admits to lying about it.
  | confession

// One person in a denial's chain, with when they got it.
pub data DenialLink { person: PersonId, tick: Int }

// A denial, with the route by which it reached someone. It doesn't change on the way.
pub data Denial {
  deed: DeedId,
  kind: DenialKind,
  // The person whom an alibi clears, or the liar who confessed.
  about: PersonId,
  // Only a false alibi is a liar's. The game can see this, but its hearers can't.
  origin: Origin,
  // The first link is whoever gave it, and the last is the person who holds it.
  chain: List<DenialLink>,
} where chain.size >= 1

pub DenialLink is Step {
  fn who(self) -> PersonId { @person }
  fn when(self) -> Int { @tick }
}

pub Denial is Trail {
  Item = DenialLink
  fn steps(self) -> [DenialLink] { @chain }
}

pub fn Denial.source(self) -> PersonId { @chain[0].person }

pub fn Denial.is_own(self) -> Bool { @chain.size == 1 }

pub fn Denial.extended(self, link: DenialLink) -> Denial {
  Denial { ..self, chain: @chain + [link] }
}

// The denial as its last teller held it.
pub spec fn Denial.as_told(self) -> Denial {
  if @chain.size == 1 { self } else { Denial { ..self, chain: @chain[..@chain.size - 1] } }
}

// Two denials of a deed that agree in these are the same one, whatever their routes.
pub data DenialKey { kind: DenialKind, about: PersonId, source: PersonId }

pub fn Denial.key(self) -> DenialKey { DenialKey { kind: @kind, about: @about, source: @source() } }

pub data HeldDenial {
  denial: Denial,
  // What it was worth to its teller, less what has faded since.
  strength: Weight,
  // Those whom the holder has passed it on to.
  told: Set<PersonId> = Set(),
}

pub type DeedDenials = Map<DenialKey, HeldDenial>

pub type Denials { pub readonly by_deed: Map<DeedId, DeedDenials> = Map() }
  // **One denial.** Each is filed under its own deed and key, so there's room for just one route.
  claim every deed, filed in @by_deed {
    every key, held in filed { held.denial.deed == deed and held.denial.key() == key }
  }
  // **Word of mouth.** There's only one way to come by a denial.
  claim every method except [put] { @is_within(old self) }

pub Denials is Bytes

pub fn Denials.new() -> Denials { Denials {} }

pub fn Denials.get(self, deed: DeedId, key: DenialKey) -> read HeldDenial? {
  (try @by_deed.get(deed)).get(key)
}

// Whether it's held by this very chain.
pub spec fn Denials.holds(self, denial: Denial) -> Bool {
  @get(denial.deed, denial.key()) is some(held) and held.denial == denial
}

pub spec fn Denials.is_within(self, other: Denials) -> Bool {
  every denial: Denial {
    if @holds(denial) { other.holds(denial) }
  }
}

// Files a denial, in place of any other route of it.
pub fn Denials.put(edit self, take held: HeldDenial) {
  (deed, key) = (held.denial.deed, held.denial.key())
  @by_deed.get_or_insert(deed, Map()).put(key, held)
}

// Notes that a denial was passed on, given what its hearer gets.
pub fn Denials.note_told(edit self, heard: Denial) {
  edit filed = @by_deed.get(heard.deed) else panic("a teller has a denial of the deed")
  edit held = filed.get(heard.key()) else panic("a teller holds the denial")
  held.told.add(heard.last().person)
}

// Takes this much off each denial, and forgets those that have nothing left.
pub fn Denials.fade(edit self, loss: Weight) {
  for _, edit filed in @by_deed { fade_each(edit filed, loss) }
  @by_deed.retain((_, filed) => not filed.is_empty())
}

fn fade_each(edit filed: DeedDenials, loss: Weight) {
  claim every key, held in filed {
    (old filed).get(key) is some(was) and was.denial == held.denial
  }

  for _, edit held in filed { held.strength = max(held.strength - loss, 0) }
  filed.retain((_, held) => held.strength > 0)
}

// Forgets the denials of a deed, except the holder's own confession.
pub fn Denials.forget(edit self, deed: DeedId) {
  if edit @by_deed.get(deed) is some(filed) {
    filed.retain((_, held) => held.denial.kind == :confession and held.denial.is_own())
  }
}
