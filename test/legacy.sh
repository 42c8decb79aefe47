#!/bin/sh
# Runs the old Rust module's own tests, and keeps cargo's output out of the project.
set -eu
cargo test --quiet --offline --locked --target-dir target \
  --manifest-path "$(dirname "$0")/../legacy/Cargo.toml"
