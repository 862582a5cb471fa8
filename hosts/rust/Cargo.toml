[package]
name = "sales_desk"
version = "0.1.0"
edition = "2021"

[dependencies]
stet_dealer = { path = "../../dist/rust" }
