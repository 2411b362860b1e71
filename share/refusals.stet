// The codes of the refusals that the page acts on.

// A word that the tutor saved as new is in the vocabulary, with another meaning.
pub const other_meaning = "other_meaning"
