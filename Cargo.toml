[package]
name = "glue"
edition = "2024"

# This lets cargo and your editor find the glue. stet builds each module's file, whichever is named here.
[lib]
path = "src/old_module.rs"

[workspace]
exclude = ["legacy"]

# files: legacy
[dependencies]
legacy = { path = "legacy" }
