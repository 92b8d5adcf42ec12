//! Calls the library as a game would.
use stet_village::*;

const PLAYER: PersonId = PersonId(0);
const ANN: PersonId = PersonId(1);
const BRAM: PersonId = PersonId(2);
const CLEO: PersonId = PersonId(3);

fn theft() -> Story {
    Story { doer: Some(PLAYER), target: None, place: Some(PlaceId(7)), impact: -40 }
}

fn small_village() -> Village {
    let mut village = Village::new(1).unwrap();
    let reliable = Temperament {
        chatter: 100,
        trust: 80,
        vagueness: 0,
        embellishment: 0,
        ..Temperament::with_defaults()
    };
    for person in [PLAYER, ANN, BRAM, CLEO] {
        village.add_person(person, &reliable).unwrap();
    }
    village
}

#[test]
fn a_deed_is_recorded() {
    let mut village = small_village();
    let deed = village.report_deed("theft", &theft(), &[Sighting::with_defaults(ANN)]).unwrap();
    assert_eq!(village.what_happened(deed).unwrap().truth, Some(theft()));
}

#[test]
fn a_refusal_says_why_and_leaves_the_village_usable() {
    let mut village = small_village();
    let error = village
        .report_deed("theft", &theft(), &[Sighting::with_defaults(PersonId(9))])
        .unwrap_err();
    assert!(matches!(error, stet::Error::Failed(Problem::UnknownPerson(PersonId(9)))));
    assert_eq!(error.to_string(), "person 9 hasn't been added to the village");

    let too_bad = Story { impact: -101, ..theft() };
    assert!(matches!(village.report_deed("theft", &too_bad, &[]), Err(stet::Error::Call(_))));
    assert_eq!(village.report_deed("theft", &theft(), &[]).unwrap(), DeedId(0));
}

fn meet(village: &mut Village, people: &[PersonId]) -> Vec<Telling> {
    village.tick(&[Meeting { people: people.to_vec(), question: None }]).unwrap().stories
}

#[test]
fn a_rumor_comes_with_its_chain_of_tellers() {
    let mut village = small_village();
    let deed = village.report_deed("theft", &theft(), &[Sighting::with_defaults(ANN)]).unwrap();
    meet(&mut village, &[ANN, BRAM]);
    assert_eq!(meet(&mut village, &[BRAM, CLEO])[0].novelty, Novelty::News);

    let accounts = village.accounts(CLEO, deed).unwrap();
    let route: Vec<_> = accounts[0].chain.links.iter().map(|link| link.person).collect();
    assert_eq!(route, [ANN, BRAM, CLEO]);
    assert_eq!(village.beliefs(CLEO).unwrap()[0].story, theft());
}

#[test]
fn a_name_keeps_its_own_chain_when_a_better_telling_leaves_it_out() {
    let mut village = small_village();
    let deed = village.report_deed("theft", &theft(), &[Sighting::with_defaults(ANN)]).unwrap();
    meet(&mut village, &[ANN, BRAM]);
    meet(&mut village, &[BRAM, CLEO]);
    village.declare_lie(ANN, deed, &Story { doer: None, ..theft() }).unwrap();
    assert_eq!(meet(&mut village, &[ANN, CLEO])[0].novelty, Novelty::SameSource);
    assert_eq!(village.attitude(CLEO, PLAYER).unwrap().stance, Stance::Wary);

    let accounts = village.accounts(CLEO, deed).unwrap();
    let named = accounts.iter().find(|a| a.chain.links.last().unwrap().story.doer.is_some());
    let route: Vec<_> = named.unwrap().chain.links.iter().map(|link| link.person).collect();
    assert_eq!(route, [ANN, BRAM, CLEO]);
}

#[test]
fn a_slander_can_be_traced_to_its_liar() {
    let mut village = small_village();
    let deed = village.invent_deed(ANN, "theft", &theft()).unwrap();
    meet(&mut village, &[ANN, BRAM]);

    let chain = &village.accounts(BRAM, deed).unwrap()[0].chain;
    assert_eq!((chain.origin, chain.links[0].person), (Origin::Liar, ANN));
    assert_eq!(village.what_happened(deed).unwrap().truth, None);
}

#[test]
fn a_denial_is_told_apart_from_stories_and_comes_with_its_chain() {
    let mut village = small_village();
    let deed = village.invent_deed(ANN, "theft", &theft()).unwrap();
    meet(&mut village, &[ANN, BRAM]);
    village.confess(ANN, deed).unwrap();

    let talk =
        village.tick(&[Meeting { people: vec![ANN, BRAM, PLAYER], question: None }]).unwrap();
    assert!(talk.stories.is_empty());
    assert!(matches!(
        talk.denials[..],
        [DenialTelling { hearer: BRAM, kind: DenialKind::Confession, about: ANN, .. }]
    ));

    let account = &village.denials(BRAM, deed).unwrap()[0];
    let route: Vec<_> = account.denial.chain.iter().map(|link| link.person).collect();
    assert_eq!((account.weight, route), (80, vec![ANN, BRAM]));

    let error = village.vouch(CLEO, deed, PLAYER).unwrap_err();
    assert_eq!(error.to_string(), "person 3 remembers no story of that deed");
}

#[test]
fn a_player_with_no_chatter_reports_what_they_saw_when_asked() {
    let (mut village, player) = (small_village(), PersonId(4));
    village
        .add_person(player, &Temperament { chatter: 0, ..Temperament::with_defaults() })
        .unwrap();
    let story = Story { doer: Some(BRAM), ..theft() };
    let deed = village.report_deed("theft", &story, &[Sighting::with_defaults(player)]).unwrap();
    assert!(meet(&mut village, &[player, ANN]).is_empty());

    let question = Some(Question { deed, asked: player });
    let elsewhere = Meeting { people: vec![CLEO, ANN], question };
    let error = village.tick(&[elsewhere]).unwrap_err();
    assert_eq!(error.to_string(), "person 4 is asked at a meeting that they aren't at");

    let talk = village.tick(&[Meeting { people: vec![player, ANN], question }]).unwrap();
    let told: Vec<_> = talk.stories.iter().map(|each| (each.hearer, &each.story)).collect();
    assert_eq!(told, [(ANN, &story)]);
}

#[test]
fn only_those_who_have_heard_turn_on_the_player() {
    let mut village = small_village();
    village.report_deed("theft", &theft(), &[Sighting::with_defaults(ANN)]).unwrap();
    meet(&mut village, &[ANN, BRAM]);

    let stances: Vec<_> = village.reputation(PLAYER).unwrap().iter().map(|a| a.stance).collect();
    assert_eq!(stances, [Stance::Wary, Stance::Wary, Stance::Neutral]);
}

#[test]
fn a_saved_game_goes_on_where_it_left_off() {
    let mut village = small_village();
    village.report_deed("theft", &theft(), &[Sighting::with_defaults(ANN)]).unwrap();
    let saved = village.save().unwrap();

    let mut loaded = Village::load(&saved).unwrap();
    assert_eq!(meet(&mut loaded, &[ANN, BRAM]), meet(&mut village, &[ANN, BRAM]));
    assert!(matches!(Village::load(&saved[1..]), Err(stet::Error::Failed(Problem::BadSave))));
}

#[test]
fn a_save_with_an_altered_record_is_refused() {
    let mut village = small_village();
    village.report_deed("theft", &theft(), &[Sighting::with_defaults(ANN)]).unwrap();
    let mut saved = village.save().unwrap();

    let at = saved.windows(5).position(|word| word == b"theft").unwrap();
    saved[at..at + 5].copy_from_slice(b"feast");
    assert!(matches!(Village::load(&saved), Err(stet::Error::Failed(Problem::BadSave))));
}

#[test]
fn several_threads_can_ask_at_once() {
    let mut village = small_village();
    village.report_deed("theft", &theft(), &[Sighting::with_defaults(ANN)]).unwrap();
    meet(&mut village, &[ANN, BRAM]);

    let expected = village.reputation(PLAYER).unwrap();
    std::thread::scope(|scope| {
        for _ in 0..4 {
            scope.spawn(|| {
                (0..500).for_each(|_| assert_eq!(village.reputation(PLAYER).unwrap(), expected))
            });
        }
    });
}
