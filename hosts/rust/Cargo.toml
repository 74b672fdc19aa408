[package]
name = "scheduler"
version = "0.1.0"
edition = "2021"

[dependencies]
stet_deadlines = { path = "../../dist/rust" }
