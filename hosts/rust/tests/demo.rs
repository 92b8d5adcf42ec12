//! Runs the demo as a player would.
use std::{collections::HashSet, process::Command};

fn play(seed: &str) -> String {
    let output = Command::new(env!("CARGO_BIN_EXE_hen_thief")).arg(seed).output().unwrap();
    assert!(output.status.success());
    String::from_utf8(output.stdout).unwrap()
}

#[test]
fn the_hermit_never_hears_and_the_record_stands() {
    for seed in 0..20 {
        let page = play(&seed.to_string());
        assert_eq!(page.matches("Ivy   neutral    0  knows nothing of it").count(), 3);
        assert!(page.ends_with("What really happened: Wren stole a hen from Edda at the mill.\n"));
    }
}

#[test]
fn a_seed_gives_the_same_story_every_time() {
    assert_eq!(play("1"), play("1"));
    assert_ne!(play("1"), play("2"));
}

/// The rows under a heading, one for each villager.
fn table<'a>(page: &'a str, heading: &str) -> Vec<&'a str> {
    let rows = page.lines().skip_while(|line| *line != heading).skip(1);
    rows.take_while(|line| !line.is_empty()).collect()
}

#[test]
fn dov_is_cleared_by_word_of_mouth() {
    let page = play("1");
    let before = table(&page, "What they think of Dov:");
    assert!(before.iter().any(|row| !row.contains("neutral")));
    assert!(before.iter().all(|row| row.ends_with("hasn't heard yet")));

    let soon = table(&page, "What they think of Dov an hour later:");
    assert!(soon.iter().any(|row| row.contains("alibi") && row.contains("by Bram > ")));
    assert!(soon.iter().any(|row| !row.contains("neutral") && row.ends_with("hasn't heard yet")));

    let dusk = table(&page, "What they think of Dov by dusk:");
    assert!(dusk.iter().any(|row| row.contains("confession") && row.contains("by Finn > ")));
    assert!(dusk.iter().all(|row| row.contains("neutral    0")));
    assert!(dusk.contains(&"  Ivy   neutral    0  hasn't heard yet"));
}

#[test]
fn dov_asks_the_witness_and_gets_a_straight_answer() {
    for seed in 0..20 {
        let page = play(&seed.to_string());
        assert_eq!(
            table(&page, "Dov comes home from the fair, and asks around."),
            [
                "  Dov to Ann: \"What do you know of the theft?\"",
                "  Ann to Dov: \"Wren stole a hen from Edda at the mill.\"",
            ]
        );
    }
}

#[test]
fn hob_is_not_shown_as_yet_to_hear_what_he_has_forgotten() {
    let page = play("4");
    assert!(page.contains("to Hob: \"Finn lied about it.\""));
    let dusk = table(&page, "What they think of Dov by dusk:");
    assert!(!dusk.contains(&"  Hob   neutral    0  hasn't heard yet"));
}

/// Who hears a denial in this line, or gives one.
fn learns_of_a_denial(line: &str) -> Option<&str> {
    if line.ends_with("vouches for him.") || line.ends_with("confesses.") {
        return line.split(' ').next();
    }
    let (people, said) = line.split_once(": ")?;
    let is_denial = said.contains("can swear that") || said.contains("lied about it");
    people.rsplit(' ').next().filter(|_| is_denial)
}

#[test]
fn what_each_villager_is_said_to_have_heard_fits_the_page_so_far() {
    let mut forgotten = 0;
    for seed in 1..=200 {
        let page = play(&seed.to_string());
        let (mut informed, mut is_of_dov) = (HashSet::new(), false);
        for line in page.lines() {
            informed.extend(learns_of_a_denial(line));
            if !line.starts_with(' ') {
                is_of_dov = line.starts_with("What they think of Dov");
            } else if is_of_dov {
                let has_heard = informed.contains(line.split_whitespace().next().unwrap());
                assert_eq!(line.ends_with("hasn't heard yet"), !has_heard, "seed {seed}: {line}");
                if has_heard && !line.contains("% by ") {
                    assert!(line.ends_with("heard, but has forgotten"), "seed {seed}: {line}");
                    forgotten += 1;
                }
            }
        }
    }
    assert!(forgotten > 0);
}
