//! Calls the library as a game would.
use stet_village::*;

const PLAYER: PersonId = PersonId(0);
const ANN: PersonId = PersonId(1);
const BRAM: PersonId = PersonId(2);
const CLEO: PersonId = PersonId(3);

fn theft() -> Story {
    Story { doer: Some(PLAYER), target: None, place: Some(PlaceId(7)), impact: -40 }
}

fn small_village() -> Village {
    let mut village = Village::new().unwrap();
    for person in [PLAYER, ANN, BRAM, CLEO] {
        village.add_person(person).unwrap();
    }
    village
}

#[test]
fn a_deed_is_recorded() {
    let mut village = small_village();
    let deed = village.report_deed("theft", &theft(), &[Sighting::with_defaults(ANN)]).unwrap();
    assert_eq!(village.what_happened(deed).unwrap().truth, theft());
}

#[test]
fn a_refusal_says_why_and_leaves_the_village_usable() {
    let mut village = small_village();
    let error = village
        .report_deed("theft", &theft(), &[Sighting::with_defaults(PersonId(9))])
        .unwrap_err();
    assert!(matches!(error, stet::Error::Failed(Problem::UnknownPerson(PersonId(9)))));
    assert_eq!(error.to_string(), "person 9 hasn't been added to the village");

    let too_bad = Story { impact: -101, ..theft() };
    assert!(matches!(village.report_deed("theft", &too_bad, &[]), Err(stet::Error::Call(_))));
    assert_eq!(village.report_deed("theft", &theft(), &[]).unwrap(), DeedId(0));
}
