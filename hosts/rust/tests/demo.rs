//! Runs the demo as a player would.
use std::process::Command;

fn play(seed: &str) -> String {
    let output = Command::new(env!("CARGO_BIN_EXE_hen_thief")).arg(seed).output().unwrap();
    assert!(output.status.success());
    String::from_utf8(output.stdout).unwrap()
}

#[test]
fn the_hermit_never_hears_and_the_record_stands() {
    for seed in 0..20 {
        let page = play(&seed.to_string());
        assert_eq!(page.matches("Ivy   neutral    0  knows nothing of it").count(), 3);
        assert!(page.ends_with("What really happened: Wren stole a hen from Edda at the mill.\n"));
    }
}

#[test]
fn a_seed_gives_the_same_story_every_time() {
    assert_eq!(play("1"), play("1"));
    assert_ne!(play("1"), play("2"));
}
