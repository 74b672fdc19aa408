# deadlines

A library for a block scheduler written in Rust. It ranks queued commands by their chance of missing
a deadline.
