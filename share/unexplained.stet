import unicode

// Whether a machine's name could be taken for the board's word for waiting that has no culprit.
pub fn reads_as_unexplained(name: Str) -> Bool { unicode.name_key(name) == "unexplained" }
