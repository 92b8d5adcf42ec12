# Word Gets Around the Village

A library for a Rust game, which spreads eyewitness accounts among villagers who forget, embellish
and doubt. The game keeps movement and dialogue, and reports deeds, witnesses and meetings. The
library chooses what people tell one another, so the player's reputation depends on who has heard
what.

## Try it
You need Stet, cargo and a C compiler. This builds the crate, and plays a small game about a stolen
hen, and how the man who was framed for it is cleared and asks who did it. Another number gives
another day's gossip.

    stet release village.stet --lib rust -o dist/rust
    cargo run --manifest-path hosts/rust/Cargo.toml -- 1

The game is hosts/rust/src/main.rs. For your own, add `stet_village = { path = "…/dist/rust" }` to
Cargo.toml:

```rust
use stet_village::*;

fn main() -> Result<(), Box<dyn std::error::Error>> {
    let [player, ann, bram, cleo] = [0, 1, 2, 3].map(PersonId); // Use your own numbers.
    let ordinary = Temperament::with_defaults();
    let mut village = Village::new(1)?;
    village.add_person(player, &Temperament { chatter: 0, ..ordinary })?;
    for villager in [ann, bram, cleo] {
        village.add_person(villager, &Temperament { chatter: 100, ..ordinary })?;
    }

    let story = Story { doer: Some(player), target: None, place: None, impact: -40 };
    let theft = village.report_deed("theft", &story, &[Sighting::with_defaults(ann)])?;
    village.tick(&[Meeting { people: vec![ann, bram], question: None }])?;

    println!("{:?}", village.attitude(bram, player)?.stance); // Wary
    println!("{:?}", village.attitude(cleo, player)?.stance); // Neutral
    for link in &village.accounts(bram, theft)?[0].chain.links {
        println!("{:?} at tick {}", link.person, link.tick); // Ann at 0, and then Bram at 1
    }
    Ok(())
}
```

| The game says | With |
|-|-|
| Who lives here, and who trusts whom | `add_person`, `set_trust` |
| What happened, and who saw it how well | `report_deed` |
| Who is lying | `declare_lie`, `invent_deed`, `stop_lying` |
| Who gives an alibi, or admits to lying | `vouch`, `confess` |
| Who is together now | `tick`, which returns the `stories` and the `denials` that they told |
| Who is asked about a deed | A meeting's `question` |

| The game asks | With |
|-|-|
| What someone thinks happened | `belief`, `beliefs` |
| Who told them, and what was said at each step | `accounts` |
| Which denials have reached them, and through whom | `denials` |
| How they feel about somebody, or how everyone does | `attitude`, `reputation` |
| What really happened | `what_happened` |
| For the whole village as bytes, and back | `save`, `load` |

`cargo doc` describes each call and field, including the six numbers in a `Temperament`.

## How a rumor works
- **Telling.** At a meeting, each person may tell one story that they believe, and the others hear
  it. Grave and convincing stories tend to come first. A deed has the chance that the most
  interesting of its accounts that can be told there would have alone, so a fire that forty people
  saw doesn't crowd out a theft. A teller may drop the place, the target or the doer, and may make
  the deed up to half as big again.
- **Trust.** A story is worth what it was to its teller, times the hearer's trust in that teller.
  It's never worth more than their trust in its source, or than 95%. Changing trust reweighs what
  they've already heard, so exposing a liar works at once.
- **Confirmation.** Two sources at 80% make 96%. One source by two routes makes the better of the
  two.
- **Details.** Leaving out a detail doesn't take it back, unless the telling changes who's blamed.
  For each of the doer, the target and the place, a source counts as its most convincing route that
  gives that detail. If its routes differ, the more convincing stands, with no rival. Any route
  that's believed may be passed on.
- **Conflict.** Rival versions count against each other. With 80% for Ann and 50% for Bram, a
  villager is (80 − 50) / (100 − 50) = 60% sure that it was Ann. They accept only what beats their
  `doubt`.
- **Liars.** Once someone has been declared to lie about a deed, no story of it that began as
  anyone's lie has any weight with them. That includes those that they'd already heard, and lasts
  after they stop or confess. They weigh witnesses' stories as anyone does, and tell their own lie
  at full weight.
- **Forgetting.** Each memory fades steadily until it's gone, and graver deeds fade more slowly.
- **Attitude.** Each deed that they put down to someone adds its impact times their certainty, and
  counts double for its target. They're wary from −10 and hostile from −50, and friendly from 10 and
  devoted from 50.

## How a name is cleared
- **Alibi.** `vouch(greta, theft, dov)` has Greta say that Dov didn't do it. Its holders take it off
  his support as they would a rival's, down to zero, and only then compare names. So 80% for Dov
  under an alibi of 64% leaves 44%. Different vouchers add up as sources do.
- **False alibi.** If the record says that he did it, the alibi's origin is a liar. Greta doesn't
  count it, but tells no story of the deed with him as the doer while she holds it.
- **Confession.** `confess(finn, theft)` stops Finn's lie. For its holders, every route of his lies
  about that deed loses the confession's share of its weight, so 80% under 80% leaves 16%. That's
  the weight that's shown, compared and passed on. What he witnessed, and his alibis, keep theirs.
- **The true story.** What a liar witnessed is kept beside their lie, whichever is heard first, and
  counts again once the lie is discounted. Say that Ann sees a hooded thief, and lies that it was
  Dov. Cleo hears both, and the confession. She's 80% sure of the theft, and Ann is still one
  source.
- **Travel.** A denial starts at 100% with its source alone, and giving it again starts it afresh.
  It's weighed by trust as a story is, and counts as its best route. It's as interesting and as
  lasting as the gravest story, and is never blurred.
- **Telling.** It takes the speaker's turn, and is told only while its weight beats their doubt,
  though it counts at any weight. It goes only to those who already remember a story of the deed,
  and may be said in front of anyone.
- **Forgetting.** Whoever forgets their last story of a deed forgets its denials, except their own
  confession.

## Asking about a deed
A meeting may have one question, which is put to someone who's there:

```rust
let question = Some(Question { deed: theft, asked: ann });
let talk = village.tick(&[Meeting { people: vec![cleo, ann], question }])?;
```

- **The turn.** The answer is that person's turn, whatever their chatter and whomever they've told
  before. So the player can report what they saw by being asked. The others talk as usual.
- **The answer.** It's one telling, in the tick's `stories`, with nothing blurred or embellished. It
  takes its chain, weight and impact from the first of their `accounts` that names the doer whom
  they blame, or from the first of all if they blame nobody. It counts as having told the hearers
  that account. A liar answers with their lie as it was declared. A denial is never an answer.
- **Its details.** It names whomever they blame. It has the target and the place that they believe,
  if that account gives them. One that they have only from another account is left out, since no
  chain may gain a name or a place.
- **Silence.** They say nothing if they don't believe the deed, or if the answer would accuse
  someone to their face, own up to harm or give away their false alibi. Nobody hears it who's in its
  chain, or whom it names as the doer. If it can't be given, no other account takes its place.
- **Refusal.** The whole tick is refused if the deed is unknown, or the person isn't at that
  meeting.

## Limits
- **A liar sees through a rival's lie too.** If Finn frames Dov and Hob frames Bram for the same
  deed, neither is taken in by the other, though they had no way to know.
- **A player with no chatter can't pass on an alibi or a confession.** `vouch` and `confess` accept
  one, but such a player only speaks when asked, and a denial is never an answer. So they can lie,
  and never take it back.
- **Blame can return as a denial fades.** A denial takes less off a story as it weakens. If the
  story outlasts it, a cleared name may be blamed again with nothing more said.
- **Trusting a confessed liar less can make the lie count for more,** since their confession is
  trusted less too. The lie is left at 16% by a trust of 80, and at 25% by a trust of 50.
- **A nameless answer uses up its account.** Someone who's torn answers that somebody did it. If
  they later settle on a name, they won't tell that account to the same hearer unless they're asked.
- **A thief can be talked out of their own deed.** Enough sources can talk any witness round, even
  from a clear sight, and a doer who's listed as a witness is no exception.
- **A better route can be forgotten sooner than the one that it replaced.** A faint story from a
  close friend may outweigh a fresh one from a stranger, and it's then the faint one that's kept.
- **Where trust is 100, a rumor can outlive everyone's memory.** A story doesn't fade in the tick
  that it's told, so it loses nothing for as long as each hearer passes it straight on.

NOTES.md has the smaller rules.

## Finding the chain behind a detail
`accounts` lists every route that a villager remembers, with the most convincing first, so a source
may appear more than once. A source's first account is what it counts for on the deed and its
impact. For a detail, look at its first account whose last link gives that detail.

Accounts that show the same percent are in the order that their sources were first heard, even if a
later one is a little weightier. A source that was forgotten counts from when it's heard again. One
source's are in the order of their exact weights, then of their strength in memory, and then as they
were heard.

Say that Cleo heard the name through Bram, and then Ann told her only that someone did it. She's 80%
sure that it happened, and 64% sure that it was the player:

| Weight | Chain | The last link's doer |
|-:|-|-|
| 80 | Ann, Cleo | Nobody |
| 64 | Ann, Bram, Cleo | The player |

A weaker route that gives a different name or place is listed too, though it doesn't count. One that
adds nothing to a better route may have been dropped, but never a witness's for a lie.

## What's proved
These hold for any number of people, sources and routes, and for every call that returns. They share
three gaps, which tests cover:

- **The figures.** A route's weight is proved to be no more than its strength in memory, and for
  hearsay, no more than the hearer's trust in its source. The exact weight is only tested. So are
  what several sources come to, how much a rival or a denial takes off, how fast memories fade,
  whether someone is sure enough to believe a deed, and how good or bad they think it was.
- **Who speaks.** The proofs limit what can be said, but a silent village would meet them. Who
  speaks up or answers, which story or denial they choose, and who at the meeting hears it are only
  tested. That includes never accusing someone to their face.
- **Denials in a tick.** One denial and No backfire are proved of the step in which a villager takes
  in one denial. It's only tested that a tick puts each denial told through that step, at its
  teller's weight, and that denials otherwise just fade and are forgotten.

The rules are:

- **Chain.** Every story that someone holds starts with a listed witness or a declared liar of that
  deed, goes to a new villager at a later tick each time, and ends with them. A witness starts with
  just what the game said that they saw, as clearly, and a liar with just the declared story. A
  chain gains a link only in a tick, when someone who held it is at a meeting with the hearer.
- **Tellings.** A tick reports a telling for each chain that it adds. Each story told is a route
  that its teller held. Its hearer then holds that route, or one from the same source that's as
  convincing and has all its names and places. Lies aside, people only tell of a deed that they
  believe, by a route that has some weight, and only name a doer whom they blame.
- **Straight answers.** At a meeting where someone is asked, they tell no denial, and speak of no
  other deed. A liar's answer is their lie, just as it was declared. Anyone else's names just whom
  they blame, if anyone. It has the impact of one of their accounts, which gives that name, and just
  those of its other details that they believe. That it's one telling, and from the first such
  account, is only tested.
- **One voice.** A hearer is handed just the weight that the one route had for its teller, and
  hearing it strengthens no other. For the deed and for each detail, only a source's best route
  counts, though a target or a place also depends on who's blamed. A name or a place that only one
  source gave is no surer than that route. Someone with one source is exactly as sure of the deed as
  its best route makes them.
- **Nothing taken back.** Taking in a story changes nothing that's believed of a detail if the story
  leaves it out, or is no more convincing than a route from the same source that gave it. The
  exception is a story that changes who's blamed, which may change the target or the place too. Only
  a tick weakens a memory. After one, everyone still has each route less what has faded, or one as
  good.
- **Lies erase nothing.** Taking in a lie leaves every account that began with a witness in place.
  Wherever these rules let another route stand in for such an account, that began with the witness
  too.
- **Liars aren't fooled.** A lie that someone has heard has no weight with them if they've ever been
  declared to lie about that deed. That holds of every village that `load` accepts too.
- **Record.** No call changes or removes a recorded deed, and a tick adds no deed and no liar.
- **Earned reputation.** An attitude's reasons are just the deeds that this villager puts down to
  that person, and they remember a story of each that names them. Its score is the sum that's given
  above. With no reasons, it's neutral. Where the other stances begin is only tested.
- **No framing.** Nowhere along a chain is a name or a place added or changed, or good and bad
  swapped. A belief has only names and places that its holder remembers from some source, and is
  only good or bad if some source's story is. That story needn't name the doer, so a nameless lie
  can still make someone's good deed count against them.
- **Word of mouth.** Every denial that someone holds goes from its source to a new villager at a
  later tick each time, and ends with them. Only `vouch` and `confess` start one, at 100%, and they
  change nobody but its source. Its chain gains a link only in a tick, which reports it, when
  someone who held it is at a meeting with a hearer who remembered the deed. Nobody has a belief in
  a deed without a story of it.
- **One denial.** A villager holds at most one route of each denial. Taking in another leaves it
  worth just what the better of the two is, and changes no other denial.
- **No backfire.** Taking in an alibi never makes anyone surer that its subject did it, or changes
  how sure they are that it happened. Taking in a confession never makes them surer that it
  happened.
- **Whole answers.** `reputation` lists everyone else once, and `beliefs` each remembered deed once
  and in order. `accounts` lists each remembered route once, with its weight, and `denials` just
  those that are held. Both put the highest percent first. The order within one percent isn't
  proved, and that a denial's percent is its weight is only tested.
- **Settings.** A new person knows nothing, and has the temperament that the game gave. `set_trust`
  sets just that one villager's trust in that one person, and `stop_lying` or `confess` ends that
  lie. That trust, temperaments and lies otherwise stay as they were set is only tested.
- **Refusals.** A call that fails with a `Problem` changes nothing. Apart from `load`, a call only
  fails with one for a stranger, an unknown deed, someone who's added or listed twice, vouching for
  oneself or with no story of the deed, confessing with no lie ever declared about it, or asking
  someone who isn't at the meeting.
- **Saves.** Whatever `save` returns, `load` accepts, and gives back the same contents. It refuses a
  save in which any one byte after the first four has changed.

The laws behind One voice and Nothing taken back are in src/laws.stet, and the rules that every
village keeps are in src/soundness.stet.

## What's only tested, or checked as it runs
Random games, with and without denials and questions, run beside a plain model in tests/model.tests.
It checks who may say what to whom, that someone who always speaks up does so, the exact answer to
each question, how much a story may grow, fading, the exact weights and certainties, the believed
impact, attitudes, and the order of a source's routes in `accounts`.

Other tests cover which story is chosen, that more accounts don't make a deed likelier to be told,
how often details slip, that no detail is surer than its deed, that a tick's time keeps in
proportion to what's remembered, that a seed or a loaded game goes on exactly as the original would,
that a save with other damage is refused, and that a real save from each earlier version still
loads.

`load` checks a save's checksum, which catches accidents but not a forger. It also checks every link
of every chain, that each witness's story matches the record apart from the doer, that each denial's
origin and each confession fit the record, and that the record is only of villagers and the past,
and agrees with each villager on what they've lied about. Saves from the first two versions have no
checksum, so damage that keeps those rules can pass in one, such as a changed action or one teller
for another. About one changed byte in ten does. Saving it again gives it a checksum.

A few internal lookups are checked as the library runs, and a bug there would return an error and
could close the village. So could a forged save whose clock is about to overflow.

## Speed
A tick takes time in proportion to all that's remembered, and a speaker looks through their memory
again at each meeting that they attend. In hosts/rust/examples/town.rs, each person remembers over
200 deeds and everyone meets in every tick:

| People | A tick | One person's beliefs | A whole reputation |
|-:|-:|-:|-:|
| 100 | 6 ms | 0.4 ms | 30 ms |
| 1,000 | 110 ms | 0.4 ms | 330 ms |

So tick once a game hour or so, and not once a frame. Everyone at a meeting hears every speaker, so
report a market as many small meetings.
