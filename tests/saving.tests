import bytes
import /src/chain { Chain, Link, Origin }
import /src/chronicle { Chronicle, Deed }
import /src/denial { Denial, DenialLink, HeldDenial }
import /src/mind { Mind }
import /src/route { Route }
import /src/saving { SavedVillage }
import /src/story { DeedId, PersonId, PlaceId, Sighting, Story }
import /src/temperament { Temperament }
import /src/trail { Trail }
import /village { Village }
import ./helpers {
  framing, nameless, ann, bram, cleo, dov, edda, meet, relay, seen_by, steady, stranger, theft,
  wren,
}

// Each of these is a real save, in one of the formats that src/saving.stet lists. Never write one
// again.
const format_1: [u8] = embed "format-1.save"
const format_2: [u8] = embed "format-2.save"
const format_3: [u8] = embed "format-3.save"
const format_4: [u8] = embed "format-4.save"
const format_5: [u8] = embed "format-5.save"

// Those were written with just these six people, who had the longest memory.
const unfading = Temperament { ..steady, memory: Int.max_value() }

fn six_people(temperament: Temperament) -> Village {
  var village = Village(1)
  for person in [wren, ann, bram, cleo, dov, edda] { village.add_person(person, temperament) }
  village
}

fn busy_village(temperament: Temperament = Temperament { chatter: 100 }) -> Village {
  var village = six_people(temperament)
  village.set_trust(cleo, bram, 90)
  deed = village.report_deed("theft", theft, seen_by([ann]))
  village.declare_lie(dov, deed, Story { ..theft, doer: edda })
  relay(edit village, [ann, bram, cleo, dov])
  village
}

const rescue = Story { ..theft, impact: 60 }

// Cleo has two routes from Ann, and there's an invented deed and each kind of face.
fn tangled_village() -> Village {
  var village = six_people(unfading)
  deed = village.report_deed("theft", theft, [
    Sighting { witness: ann },
    Sighting { witness: dov, clarity: 70, face: :hidden },
    Sighting { witness: edda, face: :mistaken_for(dov) },
  ])

  relay(edit village, [ann, bram, cleo])
  village.declare_lie(ann, deed, Story { ..theft, doer: none })
  relay(edit village, [ann, cleo])
  _ = village.invent_deed(wren, "rescue", rescue)
  relay(edit village, [wren, bram])
  village
}

// A true alibi, a false one and a confession have each been told.
fn denying_village() -> Village {
  var village = tangled_village()
  village.vouch(bram, DeedId(0), dov)
  village.vouch(cleo, DeedId(0), wren)
  village.confess(ann, DeedId(0))
  for _ in 0..3 { _ = meet(edit village, [ann, bram, cleo]) }
  village
}

fn contents_of(village: Village) -> SavedVillage {
  saving.decode(village.save()) else panic("it was just saved")
}

test "a loaded village goes on exactly as the original does" {
  var original = each(busy_village(), denying_village()), loaded = Village.load(original.save())
  expect loaded == original
  for _ in 0..5 {
    expect meet(edit loaded, [ann, bram, cleo, dov]) == meet(edit original, [ann, bram, cleo, dov])
  }

  expect loaded.save() == original.save()
}

test "a save in format 1 loads with nothing lost" {
  expect Village.load(format_1) == busy_village(unfading)
}

test "a save in format 2 loads with all its routes" {
  village = Village.load(format_2)
  expect village == tangled_village() and village.accounts(cleo, DeedId(0)).size == 2
}

test "a save in format 3 loads" { expect Village.load(format_3) == tangled_village() }

// Ann's sight of the theft, as it reached the last of these people at the last of these ticks.
fn anns_chain(steps: [(PersonId, Int)]) -> Chain {
  links = steps.map(((person, tick)) => Link { person, tick, story: theft })
  Chain { deed: DeedId(0), origin: :witness, links }
}

// The same, for the rescue that Wren invented.
fn wrens_chain(steps: [(PersonId, Int)]) -> Chain {
  links = steps.map(((person, tick)) => Link { person, tick, story: rescue })
  Chain { deed: DeedId(1), origin: :liar, links }
}

// All that format-4.save holds. It's one way that `denying_village` can go, but people chose what
// to say in it, so it's written out and not played. A memory here loses 1 in each tick.
fn format_4_contents() -> SavedVillage {
  var chronicle = Chronicle()
  _ = chronicle.add(Deed { action: "theft", tick: 0, truth: theft, witnesses: [ann, dov, edda] })
  _ = chronicle.add(Deed { action: "rescue", tick: 3, truth: none, witnesses: [] })
  chronicle.add_liar(DeedId(0), ann)
  chronicle.add_liar(DeedId(1), wren)

  var minds = Map.of([wren, ann, bram, cleo, dov, edda], person => (person, Mind(unfading)))
  minds[ann].note_lied(DeedId(0))
  minds[wren].start_lying(wrens_chain([(wren, 3)]))
  minds[wren].note_told(wrens_chain([(wren, 3), (bram, 4)]))
  for route in format_4_stories() { _ = minds[route.chain.last().person].learn(route) }
  for kept in format_4_denials() { minds[kept.denial.last().person].learn_denial(kept) }
  SavedVillage { minds, chronicle, now: 7, seed: 1 }
}

fn format_4_stories() -> List<Route> {
  sight = anns_chain([(ann, 0)])
  rows: List<(Chain, Int, List<PersonId>)> = [
    (sight, 999_999_993, [bram, cleo]),
    (anns_chain([(ann, 0), (bram, 1)]), 999_999_994, [cleo]),
    (anns_chain([(ann, 0), (cleo, 7)]), 999_999_994, []),
    (Chain { ..sight, links: [Link { person: dov, tick: 0, story: nameless }] }, 699_999_993, []),
    (Chain { ..sight, links: [Link { person: edda, tick: 0, story: framing }] }, 999_999_993, []),
    (wrens_chain([(wren, 3), (bram, 4)]), 999_999_997, [ann, cleo]),
    (wrens_chain([(wren, 3), (bram, 4), (ann, 6)]), 799_999_998, []),
    (wrens_chain([(wren, 3), (bram, 4), (cleo, 6)]), 799_999_998, []),
  ]

  rows.map(((chain, strength, told)) => Route { chain, strength, told: Set.of(told) })
}

fn format_4_denials() -> List<HeldDenial> {
  confessed = Denial { ..confession, about: ann }
  (for_dov, for_wren) =
    (Denial { ..alibi, about: dov }, Denial { ..alibi, about: wren, origin: :liar })
  rows: List<(Denial, List<(PersonId, Int)>, Int, List<PersonId>)> = [
    (confessed, [(ann, 4)], 999_999_997, [bram, cleo]),
    (confessed, [(ann, 4), (bram, 5)], 999_999_998, [cleo]),
    (confessed, [(ann, 4), (cleo, 5)], 999_999_998, [bram]),
    (for_dov, [(bram, 4)], 999_999_997, [ann, cleo]),
    (for_dov, [(bram, 4), (ann, 5)], 999_999_998, [cleo]),
    (for_dov, [(bram, 4), (cleo, 5)], 999_999_998, [ann]),
    (for_wren, [(cleo, 4)], 999_999_997, []),
  ]

  rows.map(((denial, steps, strength, told)) => HeldDenial {
    denial: Denial { ..denial, chain: by_way_of(steps) },
    strength,
    told: Set.of(told),
  })
}

test "a save in format 4 loads with its denials, and all else that it holds" {
  village = Village.load(format_4)
  expect village.denials(cleo, DeedId(0)).size == 3
  expect contents_of(village) == format_4_contents()
}

test "a save in format 5 loads, and is what's written today" {
  expect Village.load(format_5) == Village.load(format_4)
  expect Village.load(format_4).save() == format_5
}

test "a save that's cut short is refused" {
  saved = busy_village().save()
  for size in 0..saved.size { expect Village.load(saved[..size]) fails :bad_save }
}

test "a save with a broken chain is refused" {
  var contents = contents_of(busy_village())
  loses_record = each(true, false)
  if loses_record {
    contents.chronicle = Chronicle()
  } else {
    contents.minds[wren] = contents.minds[bram]
  }

  expect Village.load(bytes.encode(contents)) fails :bad_save
}

// Whether `busy_village` loads once Wren has been given these links of its theft.
fn loads_with(links: [Link], origin: Origin = :witness) -> Bool {
  var contents = contents_of(busy_village())
  chain = Chain { deed: DeedId(0), origin, links }
  _ = contents.minds[wren].learn(Route { chain, strength: 1 })
  loads(contents)
}

// The answer is the same with a checksum that matches, and with none.
fn loads(contents: SavedVillage) -> Bool {
  _ = Village.load(each(contents.encode(), bytes.encode(contents))) catch :bad_save { return false }
  true
}

const seen = Link { person: ann, tick: 0, story: theft }
const passed = Link { person: bram, tick: 1, story: Story { ..theft, target: none, impact: -50 } }
const held = Link { person: wren, tick: 3, story: Story { ..passed.story, place: none } }

test "a save is refused if no story could have passed through a chain's middle" {
  expect loads_with([seen, passed, held])
  expect not loads_with([
    seen,
    each(
      Link { ..passed, person: stranger },
      Link { ..passed, person: ann },
      Link { ..passed, person: wren },
      Link { ..passed, tick: 0 },
      Link { ..passed, tick: 3 },
      Link { ..passed, story: Story { ..passed.story, doer: dov } },
      Link { ..passed, story: Story { ..passed.story, doer: none } },
      Link { ..passed, story: Story { ..passed.story, target: dov } },
      Link { ..passed, story: Story { ..passed.story, place: PlaceId(2) } },
      Link { ..passed, story: Story { ..passed.story, impact: -39 } },
      Link { ..passed, story: Story { ..passed.story, impact: 50 } },
    ),
    held,
  ])
}

test "a save is refused if a chain's ends don't fit the record or the time" {
  expect not loads_with(
    each(
      [Link { ..seen, person: cleo }, held],
      [Link { ..seen, tick: 1 }, held],
      [Link { ..seen, story: Story { ..theft, impact: -30 } }, held],
      [seen, Link { ..held, tick: 4 }],
    )
  )

  lie = Link { ..seen, person: dov }
  expect loads_with([lie, held], :liar)
  expect not loads_with([Link { ..lie, tick: -1 }, held], :liar)
  expect not loads_with([Link { ..lie, story: Story { ..theft, target: stranger } }, held], :liar)
}

test "a save is refused if its record has a stranger, the future or a witness to nothing" {
  var contents = contents_of(busy_village())
  real = Deed { action: "theft", tick: 3, truth: theft, witnesses: [ann] }
  added = each(
    real,
    Deed { ..real, tick: 4 },
    Deed { ..real, tick: -1 },
    Deed { ..real, truth: none },
    Deed { ..real, truth: Story { ..theft, doer: stranger } },
    Deed { ..real, witnesses: [stranger] },
  )

  _ = contents.chronicle.add(added)
  expect loads(contents) == (added == real)
}

test "a save is refused if it has a liar who's a stranger, or a lie about no deed" {
  var contents = contents_of(busy_village())
  (deed, liar) = each((DeedId(0), stranger), (DeedId(1), ann))
  contents.chronicle.add_liar(deed, liar)
  expect not loads(contents)
}

test "a save is refused if someone and the record disagree on whether they've lied" {
  var contents = contents_of(busy_village())
  (is_recorded, is_known) = (each(false, true), each(false, true))
  if is_recorded { contents.chronicle.add_liar(DeedId(0), ann) }
  if is_known { contents.minds[ann].note_lied(DeedId(0)) }
  expect loads(contents) == (is_recorded == is_known)
}

fn by_way_of(steps: [(PersonId, Int)]) -> List<DenialLink> {
  steps.map(((person, tick)) => DenialLink { person, tick })
}

const alibi = Denial {
  deed: DeedId(0),
  kind: :alibi,
  about: edda,
  origin: :witness,
  chain: by_way_of([(dov, 0), (bram, 1), (cleo, 3)]),
}

const confession = Denial { ..alibi, kind: :confession, about: dov }

test "a save is refused if nobody could have given a denial, or passed it on that way" {
  possible = [alibi, confession, Denial { ..alibi, about: wren, origin: :liar }]
  impossible = [
    Denial { ..alibi, deed: DeedId(1) },
    Denial { ..alibi, about: dov },
    Denial { ..alibi, about: stranger },
    Denial { ..alibi, about: wren },
    Denial { ..alibi, origin: :liar },
    Denial { ..confession, about: edda },
    Denial { ..confession, origin: :liar },
    Denial { ..confession, about: cleo, chain: by_way_of([(cleo, 3)]) },
    Denial { ..alibi, chain: by_way_of([(dov, 0), (bram, 1)]) },
    Denial { ..alibi, chain: by_way_of([(dov, -1), (cleo, 3)]) },
    Denial { ..alibi, chain: by_way_of([(dov, 0), (cleo, 4)]) },
    Denial { ..alibi, chain: by_way_of([(dov, 3), (cleo, 3)]) },
    Denial { ..alibi, chain: by_way_of([(dov, 0), (stranger, 1), (cleo, 3)]) },
    Denial { ..alibi, chain: by_way_of([(cleo, 0), (bram, 1), (cleo, 3)]) },
  ]

  denial = each(possible[..] + impossible)
  var contents = contents_of(busy_village())
  contents.minds[cleo].give(denial)
  expect loads(contents) == possible.has(denial)
}

test "a save with any byte changed, added or taken out is refused" {
  saved = tangled_village().save()
  for at in 0..saved.size {
    (start, byte, rest) = (saved[..at], saved[at], saved[at + 1..])
    expect Village.load(concat([start, rest])) fails :bad_save
    expect Village.load(concat([start, [byte, byte], rest])) fails :bad_save
    for flip in [u8(1), 16, 255] {
      expect Village.load(concat([start, [byte ^ flip], rest])) fails :bad_save
    }
  }
}

test "damage to a save's mark doesn't pass it off as one with no checksum" {
  var saved = tangled_village().save()
  (at, flip) = (each(0..4), each(1..256))
  saved[at] ^= u8(flip)
  expect Village.load(saved) fails :bad_save
}

test "a damaged save with no checksum is refused, or else can be played on" {
  saved = bytes.encode(contents_of(each(busy_village(), denying_village())))
  for at in 0..saved.size {
    for flip in [u8(1), 16, 255] {
      var damaged = copy saved
      damaged[at] ^= flip
      var village = Village.load(damaged) catch :bad_save { continue }

      // The damage may have changed somebody's number.
      _ = meet(edit village, [ann, bram, cleo, dov]) catch :unknown_person(_) { continue }
      expect village.reputation(ann).size == 5
    }
  }
}
