//! Times a busy town. Its arguments are how many people it has, and how many ticks to run.
use std::{error::Error, time::Instant};
use stet_village::*;

fn main() -> Result<(), Box<dyn Error>> {
    let argument = |n, default| std::env::args().nth(n).map_or(Ok(default), |text| text.parse());
    let (size, ticks): (usize, usize) = (argument(1, 1000)?, argument(2, 1000)?);
    if size < 5 || ticks == 0 {
        return Err("a town needs five people and a tick".into());
    }

    let mut people: Vec<_> = (0..size as i64).map(PersonId).collect();
    let mut village = Village::new(1)?;
    for &person in &people {
        village.add_person(person, &Temperament::with_defaults())?;
    }

    let mut dice = 1u64;
    let mut below = |n: usize| {
        dice = dice.wrapping_mul(6364136223846793005).wrapping_add(1442695040888963407);
        (dice >> 33) as usize % n
    };

    // Each tick has a new deed with three witnesses, and everybody meets two others.
    let (start, mut tellings) = (Instant::now(), 0);
    for _ in 0..ticks {
        for i in 1..size {
            people.swap(i, below(i + 1));
        }
        let impact = below(201) as i64 - 100;
        let story = Story { doer: Some(people[0]), target: Some(people[1]), place: None, impact };
        let sightings: Vec<_> = people[2..5].iter().map(|&p| Sighting::with_defaults(p)).collect();
        village.report_deed("deed", &story, &sightings)?;

        let meetings: Vec<_> =
            people.chunks(3).map(|p| Meeting { people: p.to_vec(), question: None }).collect();
        tellings += village.tick(&meetings)?.stories.len();
    }
    println!("{:.1?} a tick, {tellings} tellings", start.elapsed() / ticks as u32);

    let start = Instant::now();
    let known = village.beliefs(people[0])?.len();
    println!("{:.1?} for one villager's {known} beliefs", start.elapsed());

    let start = Instant::now();
    village.reputation(people[0])?;
    println!("{:.1?} for one person's reputation", start.elapsed());

    let start = Instant::now();
    let saved = village.save()?;
    Village::load(&saved)?;
    println!("{:.1?} to save and load {} KB", start.elapsed(), saved.len() / 1000);
    Ok(())
}
