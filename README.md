# Word Gets Around the Village

This is a library for a role-playing game in Rust, in which people shouldn't all know at once what
the player did. It spreads what witnesses saw among villagers who forget, embellish and doubt. The
game keeps movement and dialogue, and reports deeds, witnesses and meetings. The library chooses
what people tell one another, and works out what each of them believes, so the player's reputation
depends on who has heard what.

## Try it
You need Stet, cargo and a C compiler. These commands build the crate and play a small game, in
which a man is framed for stealing a hen, is cleared, and asks who did it. Another number at the end
gives another day's gossip.

    stet release village.stet --lib rust -o dist/rust
    cargo run --manifest-path hosts/rust/Cargo.toml -- 1

That game is hosts/rust/src/main.rs. To write your own, start from the program below, and add
`stet_village = { path = "…/dist/rust" }` to the dependencies in your Cargo.toml.

```rust
use stet_village::*;

fn main() -> Result<(), Box<dyn std::error::Error>> {
    let [player, ann, bram, cleo] = [0, 1, 2, 3].map(PersonId); // Use your own numbers.
    let ordinary = Temperament::with_defaults();
    let mut village = Village::new(1)?;
    village.add_person(player, &Temperament { chatter: 0, ..ordinary })?;
    for villager in [ann, bram, cleo] {
        village.add_person(villager, &Temperament { chatter: 100, ..ordinary })?;
    }

    // Ann sees the player steal, and then meets Bram.
    let story = Story { doer: Some(player), target: None, place: None, impact: -40 };
    let theft = village.report_deed("theft", &story, &[Sighting::with_defaults(ann)])?;
    village.tick(&[Meeting { people: vec![ann, bram], question: None }])?;
    println!("Bram is {:?}", village.attitude(bram, player)?.stance);
    println!("Cleo is {:?}", village.attitude(cleo, player)?.stance);

    // Cleo asks Bram about it.
    let question = Some(Question { deed: theft, asked: bram });
    village.tick(&[Meeting { people: vec![cleo, bram], question }])?;
    for link in &village.accounts(cleo, theft)?[0].chain.links {
        println!("It reached person {} at tick {}", link.person.0, link.tick);
    }
    Ok(())
}
```

It prints this:

```text
Bram is Wary
Cleo is Neutral
It reached person 1 at tick 0
It reached person 2 at tick 1
It reached person 3 at tick 2
```

## The words that are used here
- A **deed** is something that was done, or that a liar made up. A **tick** is one step of time.
- A **story** is one version of a deed. Its **details** are the doer, the target and the place, any
  of which may be missing. Its **impact** says how bad or good the deed was, from −100 to 100.
- A story's **source** is the person that it began with, who is a witness or a declared liar.
- A **chain** lists the people that a story has passed through, from its source to whoever holds it,
  with when each of them got it and what they were told.
- A **route** is a story as someone remembers it from one chain. If Cleo hears what Ann saw from Ann
  herself and also through Bram, she has two routes from one source.
- A route's **weight** is how far its holder would believe it if they had heard nothing else.
- An **account** is what the game is shown of one route, which is its chain and its weight.
- A **denial** is an alibi or a confession. It has a source and a chain, as a story does.

## The calls
| The game says | With |
|-|-|
| Who lives here, and who trusts whom | `add_person`, `set_trust` |
| What happened, and who saw it how well | `report_deed` |
| Who is lying | `declare_lie`, `invent_deed`, `stop_lying` |
| Who gives an alibi, or admits to lying | `vouch`, `confess` |
| Who is together now | `tick`, which returns the `stories` and the `denials` that they told |
| Who is asked about a deed | A meeting's `question` |

| The game asks | With |
|-|-|
| What someone thinks happened | `belief`, `beliefs` |
| Who told them, and what was said at each step | `accounts` |
| Which denials have reached them, and through whom | `denials` |
| How they feel about somebody, or how everyone does | `attitude`, `reputation` |
| What really happened | `what_happened` |
| For the whole village as bytes, and back | `save`, `load` |

`cargo doc` describes each call and field, including the six numbers in a `Temperament`.

## How a rumor works
- **Telling.** At a meeting, each person may tell one story that they believe, and the others hear
  it. Grave and convincing stories tend to come first. A deed has the chance that the most
  interesting of its accounts that can be told there would have alone, so a fire that forty people
  saw doesn't crowd out a theft. A teller may drop the place, the target or the doer, and may make
  the deed up to half as big again.
- **Trust.** A story is worth what it was to its teller, times the hearer's trust in that teller.
  It's never worth more than their trust in its source, or than 95%. Their trust in those between
  doesn't matter. Changing trust reweighs what they've already heard, so exposing a liar works at
  once, and a story that was distrusted can come to be believed.
- **Confirmation.** Two sources at 80% make 96%. One source by two routes makes the better of the
  two.
- **Details.** Leaving out a detail doesn't take it back, unless the telling changes who's blamed.
  For each of the doer, the target and the place, a source counts as its most convincing route that
  gives that detail. If its routes differ, the more convincing stands, with no rival. Any route
  that's believed may be passed on.
- **Conflict.** Rival versions count against each other. With 80% for Ann and 50% for Bram, a
  villager is (80 − 50) / (100 − 50) = 60% sure that it was Ann. They accept only what beats their
  `doubt`.
- **Liars.** Once someone has been declared to lie about a deed, no story of it that began as
  anyone's lie has any weight with them. That includes those that they'd already heard, and lasts
  after they stop or confess. They weigh witnesses' stories as anyone does, and tell their own lie
  at full weight.
- **Forgetting.** Each memory fades steadily until it's gone, and graver deeds fade more slowly.
- **Attitude.** Each deed that they put down to someone adds its impact times their certainty, and
  counts double for its target. They're wary from −10 and hostile from −50, and friendly from 10 and
  devoted from 50.

## How a name is cleared
- **Alibi.** `vouch(greta, theft, dov)` has Greta say that Dov didn't do it. Its holders take it off
  his support as they would a rival's, down to zero, and only then compare names. So 80% for Dov
  under an alibi of 64% leaves 44%. Different vouchers add up as sources do.
- **False alibi.** If the record says that he did it, the alibi's origin is a liar. Greta doesn't
  count it, but tells no story of the deed with him as the doer while she holds it.
- **Confession.** `confess(finn, theft)` stops Finn's lie. For its holders, every route of his lies
  about that deed loses the confession's share of its weight, so 80% under 80% leaves 16%. That's
  the weight that's shown, compared and passed on. What he witnessed, and his alibis, keep theirs.
- **The true story.** What a liar witnessed is kept beside their lie, whichever is heard first, and
  counts again once the lie is discounted. Say that Ann sees a hooded thief, and lies that it was
  Dov. Cleo hears both, and the confession. She's 80% sure of the theft, and Ann is still one
  source.
- **Travel.** A denial starts at 100% with its source alone, and giving it again starts it afresh.
  It's weighed by trust as a story is, and counts as its best route. It's as interesting and as
  lasting as the gravest story, and is never blurred.
- **Telling.** It takes the speaker's turn, and is told only while its weight beats their doubt,
  though it counts at any weight. It goes only to those who already remember a story of the deed,
  and may be said in front of anyone.
- **Forgetting.** Whoever forgets their last story of a deed forgets its denials, except their own
  confession.

## Asking about a deed
A meeting may have one question, which is put to someone who's there.

- **The turn.** The answer is that person's turn, whatever their chatter and whomever they've told
  before. So the player can report what they saw by being asked. The others talk as usual.
- **The answer.** It's one telling, in the tick's `stories`, with nothing blurred or embellished. It
  takes its chain, weight and impact from the first of their `accounts` that names the doer whom
  they blame, or from the first of all if they blame nobody. It counts as having told the hearers
  that account. A liar answers with their lie as it was declared. A denial is never an answer.
- **Its details.** It names whomever they blame. It has the target and the place that they believe,
  if that account gives them. One that they have only from another account is left out, since no
  chain may gain a name or a place.
- **Silence.** They say nothing if they don't believe the deed, or if the answer would accuse
  someone to their face, own up to harm or give away their false alibi. Nobody hears it who's in its
  chain, or whom it names as the doer. If it can't be given, no other account takes its place.
- **Refusal.** The whole tick is refused if the deed is unknown, or the person isn't at that
  meeting.

## Limits
- **A liar sees through a rival's lie too.** If Finn frames Dov and Hob frames Bram for the same
  deed, neither is taken in by the other, though they had no way to know.
- **A player with no chatter can't pass on an alibi or a confession.** `vouch` and `confess` accept
  one, but such a player only speaks when asked, and a denial is never an answer. So they can lie,
  and never take it back.
- **Blame can return as a denial fades.** A denial takes less off a story as it weakens. If the
  story outlasts it, a cleared name may be blamed again with nothing more said.
- **A nameless lie can turn a good deed bad.** A story that names nobody still counts toward the
  impact that's believed, and so can count against whoever is thought to have done it.
- **Trusting a confessed liar less can make the lie count for more,** since their confession is
  trusted less too. The lie is left at 16% by a trust of 80, and at 25% by a trust of 50.
- **A nameless answer uses up its account.** Someone who's torn answers that somebody did it. If
  they later settle on a name, they won't tell that account to the same hearer unless they're asked.
- **A thief can be talked out of their own deed.** Enough sources can talk any witness round, even
  from a clear sight, and a doer who's listed as a witness is no exception.
- **A better route can be forgotten sooner than the one that it replaced.** A faint story from a
  close friend may outweigh a fresh one from a stranger, and it's then the faint one that's kept.
- **Where trust is 100, a rumor can outlive everyone's memory.** A story doesn't fade in the tick
  that it's told, so it loses nothing for as long as each hearer passes it straight on.

NOTES.md has the smaller rules.

## Finding the chain behind a detail
`accounts` lists every route that a villager remembers, with the most convincing first, so a source
may appear more than once. A source's first account is what it counts for on the deed and its
impact. For a detail, look at its first account whose last link gives that detail.

Accounts that show the same percent are in the order that their sources were first heard, even if a
later one is a little weightier. A source that was forgotten counts from when it's heard again. One
source's are in the order of their exact weights, then of their strength in memory, and then as they
were heard.

Say that Cleo heard the name through Bram, and then Ann told her only that someone did it. She's 80%
sure that it happened, and 64% sure that it was the player:

| Weight | Chain | The last link's doer |
|-:|-|-|
| 80 | Ann, Cleo | Nobody |
| 64 | Ann, Bram, Cleo | The player |

A weaker route that gives a different name or place is listed too, though it doesn't count. One that
adds nothing to a better route may have been dropped, but never a witness's for a lie.

## What's only tested
Three of the rules in NOTES.md have no proof:

- **Replay.** The same seed and calls give the same game, even across a save.
- **Old saves.** A real save in each earlier format loads. src/saving.stet lists the formats.
- **One chance.** More accounts don't make a deed likelier to be told, and each is told in time.

The proofs in the next section also leave these to the tests:

- **Who says what.** A silent village would meet the proofs. Tests check who speaks or answers, what
  they choose and who hears it. That includes never accusing someone to their face, how often
  details slip, how far a story grows, and that an answer is one telling from the right account.
- **The figures.** Tests check the exact weights, what several sources come to, what a rival or a
  denial takes off, how fast memories fade, whether a deed is believed, how good or bad it's thought
  to be, and where each stance begins. They also check that no detail is surer than its deed.
- **Denials in a tick.** Tests check that a tick has each hearer take in each denial at its teller's
  weight, that denials otherwise just fade and are forgotten, and the weight that `denials` shows.
- **The rest.** Tests check the order of accounts within one percent, that trust, temperaments and
  lies stay as they were set, that a save with other kinds of damage is refused, and that a tick's
  time keeps in proportion to what's remembered.

Much of this is checked by playing random games beside a plain model, in tests/model.tests.

## What's proved
These hold for any number of people, sources and routes, in every call that returns.

- **Chain.** Every story that someone holds starts with just what a listed witness saw or a declared
  liar said, goes to a new villager at a later tick each time, and ends with its holder. A chain
  only grows when its holder meets the hearer, and the tick reports that telling.
- **Tellings.** Each story told is a route that its teller held, and its hearer then has that route
  or one as good. Unless it's their declared lie, people only tell of a deed that they believe, by a
  route that has some weight, and only name a doer whom they blame.
- **Straight answers.** Someone who's asked tells no denial at that meeting, and speaks of no other
  deed. A liar's answer is their lie as it was declared. Anyone else's names just whom they blame,
  if anyone, and has one account's impact and just those of its other details that they believe.
- **One voice.** A hearer is handed just the weight that the one route had for its teller. Hearsay
  never weighs more than the hearer's trust in its source. A source counts for the deed, and for
  each detail, by no route but its best. Whatever only one source gave is no surer than that route.
- **Nothing taken back.** So long as it doesn't change who's blamed, taking in a story changes
  nothing that's believed of a detail that it leaves out. After a tick, everyone still has each
  route less what has faded, or one as good. No other call weakens a memory.
- **Lies erase nothing.** Taking in a lie leaves every account that began with a witness in place.
- **Liars aren't fooled.** No lie that someone hears about a deed has any weight with them once
  they've been declared to lie about it, even in a village that was loaded from an old save.
- **Record.** No call changes or removes a recorded deed, and a tick adds no deed and no liar.
- **Earned reputation.** An attitude's score is the sum that's given above, over just the deeds that
  this villager puts down to that person and remembers a story of. With none, it's neutral.
- **No framing.** No name or place is added or changed along a chain, and good and bad are never
  swapped. A belief has only names and places that some source gave, and is only good or bad if some
  source's story is.
- **Word of mouth.** Only `vouch` and `confess` start a denial. Its chain only grows when its holder
  meets someone new to that chain who remembers the deed, and the tick reports that. Nobody has a
  belief in a deed without a story of it.
- **One denial.** A villager holds at most one route of each denial. Taking in another leaves it
  worth just what the better of the two is, and changes no other denial.
- **No backfire.** Taking in an alibi never makes anyone surer that its subject did it, or changes
  how sure they are that it happened. Taking in a confession never makes them surer that it
  happened.
- **Whole answers.** `reputation` lists everyone else, `beliefs` each deed that's remembered,
  `accounts` each route with its weight, and `denials` just those that are held. The last two put
  the highest percent first.
- **Settings.** A new person knows nothing, and has the temperament that the game gave. `set_trust`
  sets just that one trust, and `stop_lying` or `confess` ends that lie.
- **Refusals.** A call that fails with a `Problem` changes nothing. Apart from `load`, a call only
  fails with one for a stranger, an unknown deed, someone who's added or listed twice, vouching for
  oneself or with no story of the deed, confessing with no lie ever declared about it, or asking
  someone who isn't at the meeting.
- **Saves.** `load` accepts whatever `save` returns, and gives back the same contents. It refuses
  that save if any one byte after the first four has changed.

The claims are beside the calls in village.stet, and in src/laws.stet and src/soundness.stet. To
check them and run the tests, use `stet prove` and `stet test --scripts`.

## What's checked as it runs
`load` checks a save's checksum, which catches accidents but not a forger. It also checks that every
chain could have been travelled, that every story and denial began in a way that fits the record,
and that the record fits the villagers. A save in format 1 or 2 has no checksum, so damage that
keeps those rules can pass in one, as about one changed byte in ten does. Saving it again gives it a
checksum.

A few internal lookups are checked too, and a bug there would return an error and could close the
village. So could a forged save whose clock is about to overflow.

## Speed
A tick takes time in proportion to all that's remembered, and a speaker looks through their memory
again at each meeting that they attend. In hosts/rust/examples/town.rs, each person remembers over
200 deeds and everyone meets in every tick:

| People | A tick | One person's beliefs | A whole reputation |
|-:|-:|-:|-:|
| 100 | 6 ms | 0.4 ms | 30 ms |
| 1,000 | 110 ms | 0.4 ms | 330 ms |

So tick once a game hour or so, and not once a frame. Everyone at a meeting hears every speaker, so
report a market as many small meetings.
