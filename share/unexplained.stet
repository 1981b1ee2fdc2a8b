import unicode

// Whether a machine's name could be taken for the board's word for waiting that has no culprit.
// `unicode.name_key` would do the same, but its tables add 18 KB to the page.
pub fn reads_as_unexplained(name: Str) -> Bool { unicode.trim(name).lower_ascii() == "unexplained" }
