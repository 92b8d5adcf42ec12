#!/bin/sh
# Builds the crate, and runs the Rust caller's tests, its two timings and README.md's example.
# It runs in the package's folder.
set -eu

stet build --lib rust village.stet -o dist/rust
cargo test --offline --quiet --manifest-path hosts/rust/Cargo.toml
cargo run --offline --quiet --manifest-path hosts/rust/Cargo.toml --example town 300 300
cargo run --offline --quiet --manifest-path hosts/rust/Cargo.toml --example crowd 200

# Prints README.md's code block in this language.
block() { sed -n "/^\`\`\`$1\$/,/^\`\`\`\$/p" README.md | sed '1d;$d'; }

mkdir -p tmp/readme/src
cp hosts/rust/Cargo.toml tmp/readme/
block rust > tmp/readme/src/main.rs
cargo run --offline --quiet --manifest-path tmp/readme/Cargo.toml > tmp/readme/printed
block text | diff - tmp/readme/printed
