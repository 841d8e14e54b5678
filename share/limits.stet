// The most other households that a resident can ask for.
pub const max_needed = 50
