//! A tiny game: you steal a hen, a friend lies for you, and word gets around, until word of
//! mouth clears the man who was framed. The game moves people about and words their lines. The
//! library decides what they say and believe.
use std::{collections::HashSet, error::Error};
use stet_village::*;

type Result<T> = std::result::Result<T, Box<dyn Error>>;

const NAMES: [&str; 10] =
    ["Wren", "Ann", "Bram", "Cleo", "Dov", "Edda", "Finn", "Greta", "Hob", "Ivy"];
const PLAYER: PersonId = PersonId(0);
const ANN: PersonId = PersonId(1);
const BRAM: PersonId = PersonId(2);
const CLEO: PersonId = PersonId(3);
const DOV: PersonId = PersonId(4);
const EDDA: PersonId = PersonId(5);
const FINN: PersonId = PersonId(6);
const GRETA: PersonId = PersonId(7);
const HOB: PersonId = PersonId(8);
const HERMIT: PersonId = PersonId(9);

const PLACES: [&str; 5] = ["mill", "well", "tavern", "market", "chapel"];
const MILL: PlaceId = PlaceId(0);

fn name(person: PersonId) -> &'static str {
    NAMES[person.0 as usize]
}

fn villagers() -> impl Iterator<Item = PersonId> {
    (1..NAMES.len() as i64).map(PersonId)
}

fn settle(seed: u64) -> Result<Village> {
    let ordinary = Temperament::with_defaults();
    let mut village = Village::new(seed)?;
    village.add_person(PLAYER, &Temperament { chatter: 0, ..ordinary })?;
    for person in villagers() {
        let temperament = match person {
            CLEO => Temperament { chatter: 100, embellishment: 100, ..ordinary },
            GRETA => Temperament { trust: 50, doubt: 60, ..ordinary },
            HOB => Temperament { vagueness: 90, memory: 6, ..ordinary },
            _ => ordinary,
        };
        village.add_person(person, &temperament)?;
    }
    for friend in [CLEO, EDDA, HOB] {
        village.set_trust(friend, FINN, 95)?;
    }
    Ok(village)
}

/// Sends everyone but the hermit and Dov, who's away at the fair, to one of the places.
fn wander(dice: &mut u64) -> Vec<Meeting> {
    let mut meetings = vec![Meeting { people: vec![], question: None }; PLACES.len()];
    for person in villagers().filter(|&person| person != HERMIT && person != DOV) {
        *dice = dice.wrapping_mul(6364136223846793005).wrapping_add(1442695040888963407);
        meetings[(*dice >> 33) as usize % PLACES.len()].people.push(person);
    }
    meetings
}

fn words(story: &Story) -> String {
    let doer = story.doer.map_or("Someone", name);
    let loot = match -story.impact {
        ..=30 => "a hen",
        31..=40 => "three hens",
        41..=55 => "a dozen hens",
        _ => "every last hen",
    };
    let from = story.target.map_or(String::new(), |target| format!(" from {}", name(target)));
    let at = story.place.map_or(String::new(), |at| format!(" at the {}", PLACES[at.0 as usize]));
    format!("{doer} stole {loot}{from}{at}")
}

fn denial_words(told: &DenialTelling) -> String {
    let source = if told.source == told.teller { "I" } else { name(told.source) };
    match told.kind {
        DenialKind::Alibi => format!("{source} can swear that it wasn't {}", name(told.about)),
        DenialKind::Confession => format!("{source} lied about it"),
    }
}

/// Those who have ever been told a denial. The library only knows who still remembers one.
type Informed = HashSet<PersonId>;

fn pass_hours(
    village: &mut Village,
    hours: u32,
    dice: &mut u64,
    informed: &mut Informed,
) -> Result<()> {
    for _ in 0..hours {
        let talk = village.tick(&wander(dice))?;
        for telling in talk.stories {
            // The game could act out repeats too, but they'd fill the page.
            if telling.novelty != Novelty::SameSource {
                let (teller, hearer) = (name(telling.teller), name(telling.hearer));
                println!("  {teller} to {hearer}: \"{}!\"", words(&telling.story));
            }
        }
        for told in talk.denials.iter().filter(|told| told.is_new) {
            let (teller, hearer) = (name(told.teller), name(told.hearer));
            println!("  {teller} to {hearer}: \"{}.\"", denial_words(told));
            informed.insert(told.hearer);
        }
    }
    Ok(())
}

/// Takes someone aside for an hour, to ask them about a deed.
fn ask(village: &mut Village, asker: PersonId, asked: PersonId, deed: DeedId) -> Result<()> {
    println!("  {} to {}: \"What do you know of the theft?\"", name(asker), name(asked));
    let question = Some(Question { deed, asked });
    let talk = village.tick(&[Meeting { people: vec![asker, asked], question }])?;
    match talk.stories.iter().find(|telling| telling.teller == asked) {
        Some(answer) => {
            println!("  {} to {}: \"{}.\"", name(asked), name(asker), words(&answer.story))
        }
        None => println!("  {} says nothing.", name(asked)),
    }
    Ok(())
}

fn opinion(belief: Option<Belief>) -> String {
    match belief {
        None => "knows nothing of it".into(),
        Some(held) if !held.is_believed => format!("doubts it ({}%)", held.certainty),
        Some(Belief { story, suspect: Some(suspect), .. }) if story.doer.is_none() => {
            format!("{}, maybe {} ({}%)", words(&story), name(suspect.person), suspect.certainty)
        }
        Some(held) => {
            let certainty = held.suspect.map_or(held.certainty, |suspect| suspect.certainty);
            format!("{} ({certainty}%)", words(&held.story))
        }
    }
}

fn show_opinions(village: &Village, deed: DeedId) -> Result<()> {
    for attitude in village.reputation(PLAYER)? {
        let stance = format!("{:?}", attitude.stance).to_lowercase();
        let opinion = opinion(village.belief(attitude.villager, deed)?);
        println!("  {:<6}{stance:<8}{:>4}  {opinion}", name(attitude.villager), attitude.score);
    }
    Ok(())
}

fn show_chains(village: &Village, villager: PersonId, deed: DeedId) -> Result<()> {
    for Account { chain, weight } in village.accounts(villager, deed)? {
        let route: Vec<_> = chain.links.iter().map(|link| name(link.person)).collect();
        let origin = format!("{:?}", chain.origin).to_lowercase();
        println!("  {weight:>3}%  {origin:<8}{}", route.join(" > "));
    }
    Ok(())
}

/// Shows what each villager thinks of Dov, and which denials have reached them.
fn show_denials(village: &Village, deed: DeedId, informed: &Informed) -> Result<()> {
    for attitude in village.reputation(DOV)?.iter().filter(|each| each.villager != PLAYER) {
        let denials = village.denials(attitude.villager, deed)?;
        let heard = if !denials.is_empty() {
            denials.iter().map(denial_route).collect::<Vec<_>>().join("; ")
        } else if informed.contains(&attitude.villager) {
            "heard, but has forgotten".into()
        } else {
            "hasn't heard yet".into()
        };
        let stance = format!("{:?}", attitude.stance).to_lowercase();
        println!("  {:<6}{stance:<8}{:>4}  {heard}", name(attitude.villager), attitude.score);
    }
    Ok(())
}

fn denial_route(DenialAccount { denial, weight }: &DenialAccount) -> String {
    let route: Vec<_> = denial.chain.iter().map(|link| name(link.person)).collect();
    let kind = format!("{:?}", denial.kind).to_lowercase();
    format!("{kind} {weight}% by {}", route.join(" > "))
}

fn main() -> Result<()> {
    let seed = std::env::args().nth(1).map_or(Ok(1), |text| text.parse())?;
    let (mut village, mut dice, mut informed) = (settle(seed)?, seed, Informed::new());

    println!("You are Wren. You steal a hen. Ann sees you, and Bram sees a hooded figure.");
    let truth = Story { doer: Some(PLAYER), target: Some(EDDA), place: Some(MILL), impact: -30 };
    let hooded = Sighting { witness: BRAM, clarity: 70, face: Face::Hidden };
    let theft = village.report_deed("theft", &truth, &[Sighting::with_defaults(ANN), hooded])?;
    pass_hours(&mut village, 4, &mut dice, &mut informed)?;
    println!("\nBy noon:");
    show_opinions(&village, theft)?;

    println!("\nYou pay Finn to swear that it was Dov, who's away at the fair.");
    village.declare_lie(FINN, theft, &Story { doer: Some(DOV), ..truth })?;
    pass_hours(&mut village, 12, &mut dice, &mut informed)?;
    println!("\nBy midnight:");
    show_opinions(&village, theft)?;
    println!("\nWhere Edda got it from:");
    show_chains(&village, EDDA, theft)?;

    println!("\nWhat they think of Dov:");
    show_denials(&village, theft, &informed)?;

    println!("\nBram remembers seeing Dov off to the fair, and vouches for him.");
    village.vouch(BRAM, theft, DOV)?;
    pass_hours(&mut village, 1, &mut dice, &mut informed)?;
    println!("\nWhat they think of Dov an hour later:");
    show_denials(&village, theft, &informed)?;

    println!("\nFinn loses his nerve, and confesses.");
    village.confess(FINN, theft)?;
    pass_hours(&mut village, 16, &mut dice, &mut informed)?;
    println!("\nWhat they think of Dov by dusk:");
    show_denials(&village, theft, &informed)?;
    println!("\nAnd of you:");
    show_opinions(&village, theft)?;

    println!("\nDov comes home from the fair, and asks around.");
    ask(&mut village, DOV, ANN, theft)?;

    let record = village.what_happened(theft)?.truth.ok_or("the theft was real")?;
    println!("\nWhat really happened: {}.", words(&record));
    Ok(())
}
