[package]
name = "legacy"
version = "1.0.0"
edition = "2021"
description = "The training railroad's older train mover and route locking"
