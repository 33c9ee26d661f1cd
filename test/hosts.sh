#!/bin/sh
# Builds the crate, and runs the Rust caller's tests. It runs in the package's folder.
set -eu

stet build --lib rust coverage.stet -o dist/rust
cargo test --offline --quiet --manifest-path hosts/rust/Cargo.toml

# The demo finds each of its flight's three flaws.
cargo run --offline --quiet --manifest-path hosts/rust/Cargo.toml > dist/demo.txt
grep -q '^  TooLittle: 138 m2' dist/demo.txt
grep -q '^  TooMuch: 136 m2' dist/demo.txt

# The doubled patch runs through the outage's reach, and cuts it in two.
grep -q '^  Unverified: 760 m2' dist/demo.txt
grep -q '^  Unverified: 414 m2' dist/demo.txt

# Its touch-up mends the missed strip on both sides of the doubt, or else all of it and the outage.
grep -q '^Load 1: 0.52 L, 165 m' dist/demo.txt
grep -q '^Load 1: 1.83 L, 185 m' dist/demo.txt
test "$(grep -c '^Forecast: ' dist/demo.txt)" = 2

# The README's first example prints what the README shows.
first_block() {
  awk -v fence="\`\`\`$1" '$0 == fence { on = 1; next } on && /^```/ { exit } on' README.md
}

mkdir -p dist/readme/src
first_block rust > dist/readme/src/main.rs
cat > dist/readme/Cargo.toml <<END
[package]
name = "readme"
version = "0.1.0"
edition = "2021"

[dependencies]
stet_coverage = { path = "../rust" }
END
cargo run --offline --quiet --manifest-path dist/readme/Cargo.toml > dist/readme.txt
first_block text | diff - dist/readme.txt
