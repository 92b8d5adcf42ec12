//! Checks that a tick's time grows no faster than what's remembered.
use std::time::{Duration, Instant};
use stet_village::*;

const PLAYER: PersonId = PersonId(0);
const DOV: PersonId = PersonId(1);
const SPEAKER: PersonId = PersonId(2);
const HEARER: PersonId = PersonId(3);

const THEFT: Story = Story { doer: Some(PLAYER), target: None, place: None, impact: -40 };

fn steady() -> Temperament {
    Temperament {
        chatter: 100,
        trust: 75,
        doubt: 30,
        vagueness: 0,
        embellishment: 0,
        memory: 1 << 30,
    }
}

fn pair(one: PersonId, other: PersonId) -> Meeting {
    Meeting { people: vec![one, other], question: None }
}

fn village_of(speaker: Temperament) -> Village {
    let mut village = Village::new(1).unwrap();
    village.add_person(SPEAKER, &speaker).unwrap();
    for person in [PLAYER, DOV, HEARER] {
        village.add_person(person, &steady()).unwrap();
    }
    village
}

/// The speaker has heard of one deed from this many witnesses, who take the faces in turn.
fn with_sources(size: i64, speaker: Temperament, faces: &[Face]) -> Village {
    let mut village = village_of(speaker);
    let (mut sightings, mut meetings) = (vec![], vec![]);
    for (witness, face) in (10..10 + size).map(PersonId).zip(faces.iter().cloned().cycle()) {
        village.add_person(witness, &steady()).unwrap();
        sightings.push(Sighting { witness, clarity: 100, face });
        meetings.push(pair(witness, SPEAKER));
    }
    village.report_deed("theft", &THEFT, &sightings).unwrap();
    village.tick(&meetings).unwrap();
    village
}

/// The least of several runs, since a busy machine only ever adds time.
fn time_to_talk(mut village: Village, question: Option<Question>) -> Duration {
    let time = |_| {
        let start = Instant::now();
        village.tick(&[Meeting { question, ..pair(SPEAKER, HEARER) }]).unwrap();
        start.elapsed()
    };
    (0..9).map(time).min().unwrap()
}

/// With 40 times as much to remember, a tick should take about 40 times as long, and not 1,600.
fn assert_in_proportion(village: impl Fn(i64) -> Village) {
    for question in [None, Some(Question { deed: DeedId(0), asked: SPEAKER })] {
        let [small, large] = [100, 4000].map(|size| time_to_talk(village(size), question));
        assert!(large < small * 400, "a tick with {question:?} went from {small:?} to {large:?}");
    }
}

#[test]
fn a_speaker_who_is_torn_between_two_names() {
    let faces = [Face::Recognized, Face::MistakenFor(DOV)];
    assert_in_proportion(|size| with_sources(size, steady(), &faces));
}

#[test]
fn a_speaker_who_doubts_or_believes_many_sources() {
    for doubt in [100, 30] {
        let speaker = Temperament { doubt, ..steady() };
        assert_in_proportion(|size| with_sources(size, speaker, &[Face::Recognized]));
    }
}

#[test]
fn a_speaker_with_many_routes_from_one_source() {
    assert_in_proportion(|size| {
        let mut village = village_of(steady());
        let deed = village.invent_deed(DOV, "theft", &THEFT).unwrap();
        for place in (0..size).map(PlaceId) {
            village.declare_lie(DOV, deed, &Story { place: Some(place), ..THEFT }).unwrap();
            village.tick(&[pair(DOV, SPEAKER)]).unwrap();
        }
        village
    });
}

#[test]
fn a_speaker_who_doubts_or_believes_many_deeds() {
    for doubt in [100, 30] {
        assert_in_proportion(|size| {
            let mut village = village_of(Temperament { doubt, ..steady() });
            for _ in 0..size {
                village.report_deed("theft", &THEFT, &[Sighting::with_defaults(SPEAKER)]).unwrap();
            }
            village
        });
    }
}

#[test]
fn a_speaker_with_many_alibis_and_confessions() {
    assert_in_proportion(|size| {
        let mut village = with_sources(size, steady(), &[Face::Recognized]);
        let sources = (10..10 + size).map(PersonId);
        let meetings: Vec<_> = sources.clone().map(|source| pair(source, SPEAKER)).collect();
        for source in sources.clone() {
            village.declare_lie(source, DeedId(0), &Story { doer: Some(DOV), ..THEFT }).unwrap();
        }
        village.tick(&meetings).unwrap();
        for source in sources {
            village.confess(source, DeedId(0)).unwrap();
            village.vouch(source, DeedId(0), DOV).unwrap();
        }
        for _ in 0..2 {
            village.tick(&meetings).unwrap();
        }
        assert!(village.denials(SPEAKER, DeedId(0)).unwrap().len() as i64 > size);
        village
    });
}
