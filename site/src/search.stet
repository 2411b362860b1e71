// A search finds a text if that text's key contains the key of what was typed.
import text_search
import unicode

// It leaves out case, accents and the spaces at the ends, and has one space for several in a row.
pub fn key(text: Str) -> Text { text_search.fold(unicode.words(text).join(" ")) }
