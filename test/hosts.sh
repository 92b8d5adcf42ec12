#!/bin/sh
# Builds the crate, and runs the Rust caller's tests and its two timings.
# It runs in the package's folder.
set -eu

stet build --lib rust village.stet -o dist/rust
cargo test --offline --quiet --manifest-path hosts/rust/Cargo.toml
cargo run --offline --quiet --manifest-path hosts/rust/Cargo.toml --example town 300 300
cargo run --offline --quiet --manifest-path hosts/rust/Cargo.toml --example crowd 200
