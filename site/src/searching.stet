// Finding a name by how it's shown. A pasted one may have a tab, extra spaces or characters that
// can't be seen, and so may what's typed.
import text_search
import unicode

pub fn finds(typed: Str, text: Str) -> Bool {
  typed.is_empty() or text_search.contains(as_shown(text), as_shown(typed))
}

fn as_shown(text: Str) -> Text {
  unicode.words(unicode.split_where(text, unicode.is_default_ignorable).join("")).join(" ")
}

const options_shown = 100

// A combobox draws every option, so it's given only the first matches. Typing finds the rest.
pub fn first_options<T>(matches: [T]) -> [T] { matches[..min(matches.size, options_shown)] }
