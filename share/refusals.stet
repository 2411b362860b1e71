// What the server and the page share of their refusals. calendar.stet has those about weeks.

// The code for a word that the tutor saved as new, and that's in the vocabulary with another
// meaning.
pub const other_meaning = "other_meaning"

pub const unlinked_phrase = "The tutor has to link this phrase before it can go in a week."
