# Word Gets Around the Village

A library for a Rust game, which spreads eyewitness accounts among villagers who forget, embellish
and doubt. The game keeps movement and dialogue, and reports deeds, witnesses and meetings. The
library chooses what people tell one another, so the player's reputation depends on who has heard
what.

## Try it
You need Stet, cargo and a C compiler. This builds the crate, and plays a small game about a stolen
hen. Another number gives another day's gossip.

    stet release village.stet --lib rust -o dist/rust
    cargo run --manifest-path hosts/rust/Cargo.toml -- 1

The game is hosts/rust/src/main.rs. For your own, add `stet_village = { path = "…/dist/rust" }` to
Cargo.toml:

```rust
use stet_village::*;

fn main() -> Result<(), Box<dyn std::error::Error>> {
    let [player, ann, bram, cleo] = [0, 1, 2, 3].map(PersonId); // Use your own numbers.
    let ordinary = Temperament::with_defaults();
    let mut village = Village::new(1)?;
    village.add_person(player, &Temperament { chatter: 0, ..ordinary })?;
    for villager in [ann, bram, cleo] {
        village.add_person(villager, &Temperament { chatter: 100, ..ordinary })?;
    }

    let story = Story { doer: Some(player), target: None, place: None, impact: -40 };
    let theft = village.report_deed("theft", &story, &[Sighting::with_defaults(ann)])?;
    village.tick(&[Meeting { people: vec![ann, bram] }])?;

    println!("{:?}", village.attitude(bram, player)?.stance); // Wary
    println!("{:?}", village.attitude(cleo, player)?.stance); // Neutral
    for link in &village.accounts(bram, theft)?[0].chain.links {
        println!("{:?} at tick {}", link.person, link.tick); // Ann at 0, and then Bram at 1
    }
    Ok(())
}
```

| The game says | With |
|-|-|
| Who lives here, and who trusts whom | `add_person`, `set_trust` |
| What happened, and who saw it how well | `report_deed` |
| Who is lying | `declare_lie`, `invent_deed`, `stop_lying` |
| Who is together now | `tick`, which returns what they said |

| The game asks | With |
|-|-|
| What someone thinks happened | `belief`, `beliefs` |
| Who told them, and what was said at each step | `accounts` |
| How they feel about somebody, or how everyone does | `attitude`, `reputation` |
| What really happened | `what_happened` |
| For the whole village as bytes, and back | `save`, `load` |

`cargo doc` describes each call and field, including the six numbers in a `Temperament`.

## How a rumor works
- **Telling.** At a meeting, each person may tell one story that they believe, and the others hear
  it. Grave and convincing stories tend to come first. A teller may drop the place, the target or
  the doer, and may make the deed up to half as big again.
- **Trust.** A story is worth what it was to its teller, times the hearer's trust in that teller.
  It's never worth more than their trust in its source, or than 95%. Changing trust reweighs what
  they've already heard, so exposing a liar works at once.
- **Confirmation.** Two sources at 80% make 96%. One source by two routes makes the better of the
  two.
- **Details.** Leaving out a detail doesn't take it back. For each of the doer, the target and the
  place, a source counts as its most convincing route that gives that detail. If its routes differ,
  the more convincing stands, with no rival. Any route that's believed may be passed on.
- **Conflict.** Rival versions count against each other. With 80% for Ann and 50% for Bram, a
  villager is (80 − 50) / (100 − 50) = 60% sure that it was Ann. They accept only what beats their
  `doubt`.
- **Forgetting.** Each memory fades steadily until it's gone, and graver deeds fade more slowly.
- **Attitude.** Each deed that they put down to someone adds its impact times their certainty, and
  counts double for its target. They're wary from −10 and hostile from −50, and friendly from 10 and
  devoted from 50.

NOTES.md has the smaller rules.

## Finding the chain behind a detail
`accounts` lists every route that a villager remembers, with the most convincing first, so a source
may appear more than once. A source's first account is what it counts for on the deed and its
impact. For a detail, look at its first account whose last link gives that detail.

Say that Cleo heard the name through Bram, and then Ann told her only that someone did it. She's 80%
sure that it happened, and 64% sure that it was the player:

| Weight | Chain | The last link's doer |
|-:|-|-|
| 80 | Ann, Cleo | Nobody |
| 64 | Ann, Bram, Cleo | The player |

A weaker route that gives a different name or place is listed too, though it doesn't count. One that
adds nothing to a better route may have been dropped.

## What's proved
- **Chain.** Every story that someone holds starts with a listed witness or a declared liar of that
  deed, and ends with them. It gains a link only in a tick, when someone who held it is at a meeting
  with the hearer. Beliefs and accounts are only ever of stories that the villager holds.
- **One voice.** Taking in a route strengthens no other, and changes no other source's. For the deed
  and for each detail, a source is given the weight of its best route that speaks of it. Someone
  with one source is as sure of the deed as its best route makes them, and if it's another person,
  no surer than their trust in that person. A speaker never makes a story stronger than the route
  that they tell, though handing that strength to the hearer unchanged is only tested.
- **Nothing taken back.** After a villager takes in a route, it and each earlier route from its
  source are matched by one that they still hold, which is as convincing and has all the same names
  and places. Turning those weights into how sure they are of a detail is only tested.
- **Record.** No call changes or removes a recorded deed, and a tick adds no deed and no liar.
- **Earned reputation.** Each reason for an attitude is a story that names that person, and that
  this villager remembers. With no reasons, the attitude is neutral.
- **No framing.** A retelling never adds or changes a name or a place, or swaps good and bad.
- **Refusals.** A call that fails with a `Problem` changes nothing.

## What's only tested, or checked as it runs
That stories spread at all, which ones are chosen, the arithmetic of several sources, fading and
scores, that `accounts` lists every route in order, that a seed or a saved game replays exactly, and
that the first version's saves still load, are tested. Random games also run beside a plain model of
the chains, weights, certainties and details.

`load` checks a save's checksum, its record and every link of every chain. Saves from the first two versions have
no checksum, so there it can't notice damage that leaves a plausible village. A few internal lookups are checked as the
library runs, and a bug there would return an error and could close the village.

## Speed
A tick takes time in proportion to all that's remembered. In hosts/rust/examples/town.rs, each
person remembers over 200 deeds and everyone meets in every tick:

| People | A tick | One person's beliefs | A whole reputation |
|-:|-:|-:|-:|
| 100 | 6 ms | 0.4 ms | 30 ms |
| 1,000 | 110 ms | 0.4 ms | 330 ms |

So tick once a game hour or so, and not once a frame. Everyone at a meeting hears every speaker, so
report a market as many small meetings.
