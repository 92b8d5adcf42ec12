//! Times the worst case: everyone sees a deed, nobody agrees who did it, and they all talk at once.
//! Its argument is how many people there are.
use std::{error::Error, time::Instant};
use stet_village::*;

fn main() -> Result<(), Box<dyn Error>> {
    let size: i64 = std::env::args().nth(1).map_or(Ok(200), |text| text.parse())?;
    let people: Vec<_> = (0..size).map(PersonId).collect();
    let suspects = [PersonId(-1), PersonId(-2)];
    let mut village = Village::new(1)?;
    for &person in people.iter().chain(&suspects) {
        village.add_person(person, &Temperament::with_defaults())?;
    }

    let story = Story { doer: Some(suspects[0]), target: None, place: None, impact: -80 };
    let sight = |&witness: &PersonId| {
        let face = Face::MistakenFor(suspects[witness.0 as usize % 2]);
        Sighting { witness, clarity: 60, face }
    };
    village.report_deed("arson", &story, &people.iter().map(sight).collect::<Vec<_>>())?;

    let (start, meetings) = (Instant::now(), [Meeting { people, question: None }]);
    for _ in 0..100 {
        village.tick(&meetings)?;
    }
    println!("{:.1?} a tick in a crowd of {size}", start.elapsed() / 100);
    Ok(())
}
