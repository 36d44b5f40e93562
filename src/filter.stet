// How a filter matches text, on whichever page it's typed.
import text_search
import unicode

// Returns the form in which a query is looked for in a text. It has no case, accents or curly
// quotes. `name_key` knows the case of more scripts than `fold` does, and composes Korean for it.
pub fn key(text: Str) -> Text { text_search.fold(unicode.name_key(text)) }
