[package]
name = "hen_thief"
version = "0.1.0"
edition = "2021"

[dependencies]
stet_village = { path = "../../dist/rust" }
