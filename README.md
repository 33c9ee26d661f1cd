# Field Coverage Recorder

A library for a Rust ground station. It turns a farm drone's positions and fertilizer flow into
applied amounts on the ground.
