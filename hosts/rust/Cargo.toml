[package]
name = "station"
version = "0.1.0"
edition = "2021"

[dependencies]
stet_coverage = { path = "../../dist/rust" }
