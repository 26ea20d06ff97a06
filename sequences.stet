// Sequences that can be split and joined, while equal contents always get the same handle.

pub module
