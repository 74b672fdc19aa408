#!/bin/sh
# Builds the library as a crate, and runs the Rust caller's tests and README.md's examples. It runs
# in the package's folder.
set -eu

stet build --lib rust deadlines.stet -o dist/rust
cargo test --release --offline --quiet --manifest-path hosts/rust/Cargo.toml

# Each Rust block in README.md has to print the text block that follows it. The one that comes
# before any of them is the small scheduler's.
examples=tmp/readme
rm -rf $examples/src $examples/*.txt
mkdir -p $examples/src/bin
sed 's/"scheduler"/"examples"/' hosts/rust/Cargo.toml > $examples/Cargo.toml
awk -v folder=$examples '
  /^```rust$/ { file = folder "/src/bin/example_" ++count ".rs"; next }
  /^```text$/ { file = folder "/example_" count + 0 ".txt"; next }
  /^```/ { file = "" }
  file { print > file }
' README.md

run() { cargo run --release --offline --quiet --manifest-path "$@" > $examples/printed.txt; }

run hosts/rust/Cargo.toml hosts/rust/history.txt
diff $examples/example_0.txt $examples/printed.txt
for source in $examples/src/bin/*.rs; do
  name=$(basename "$source" .rs)
  run $examples/Cargo.toml --bin "$name"
  diff "$examples/$name.txt" $examples/printed.txt
done
