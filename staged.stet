// Adds and drops shared data structures in stages, while many processes keep using them.

pub module
