// Finding a person's name in a short text. A miss costs more here than a false alarm, so accents
// and punctuation are ignored too.
import text_search
import unicode
import ./spelling

// A text's words, worked out once so that many names can be looked for.
pub type Wording { words: List<Text> }

pub fn Wording.of(text: Str) -> Wording { Wording { words: words_of(folded(text)) } }

// `forms` has the whole name, starting from each of its parts, and the first name beside each other
// one. Their words are run together, except that a space keeps "Tim E" from being "time".
pub type Name { first_names: List<Text>, all_names: List<Text>, forms: List<Text> }

pub fn Name.of(name: Str) -> Name {
  line = folded(name)
  (_list_number, written) = unicode.split_prefix_where(line, it => not unicode.is_letter(it))
  parts = parts_of(written).map(part => if part.char_count() == 1 { " {part} " } else { part })
  var forms = List.filled_by(parts.size, at => (parts[at..] + parts[..at]).join(""))

  // A first name can be on either side of a comma, as in "Hall, Zoë" and "Sam Hall, Jr."
  first_names = written.split(',').list().filter_map(side => names_in(side).first())
  all_names = names_in(written)
  for first in first_names {
    for other in all_names {
      if other != first { forms += ["{first}{other}", "{other}{first}"] }
    }
  }

  if parts.size > 1 { forms += forms.map(form => "{form}s") }  // as in "Zoë Halls rerun"
  Name { first_names, all_names, forms }
}

pub fn Wording.mentions(self, name: Name) -> Bool {
  for start in 0..@words.size {
    if name.begins(@words[start..]) { return true }
  }

  false
}

fn Name.begins(self, words: [Text]) -> Bool {
  if @forms.any(form => after(words, form) is not none) { return true }

  // The text may have a middle name or an initial that the roster doesn't.
  @first_names.any(first => {
    rest = after(words, first) else return false
    rest.size > 1 and @all_names.any(it => it != first and after(rest[1..], it) is not none)
  })
}

// Finds "Zoë's" for Zoë Hall.
pub fn Wording.has_possessive_of(self, name: Name) -> Bool {
  for start in 0..@words.size {
    if name.first_names.any(first => after(@words[start..], first)?.first() == "s") { return true }
  }

  false
}

// If the words begin with `form`, this returns those that follow it. Only whole words match, so
// that "Al" isn't found in "Final".
fn after(words: [Text], form: Str) -> [Text]? {
  from words

  var rest = form.trim()
  for at, word in words {
    rest = (try rest.strip_prefix(word)).trim()
    if rest.is_empty() { return words[at + 1..] }
  }

  none
}

fn folded(text: Str) -> Text { text_search.fold(spelling.plain(text)) }

// "O'Neil" is one part of a name, and "Hall-Smith" is two.
fn parts_of(name: Str) -> List<Text> {
  unicode
    .split_where(name, it => it != '\'' and not unicode.is_word_char(it))
    .map(part => words_of(part).join(""))
    .filter(part => not part.is_empty())
}

// The parts of a name, less its initials and numbers.
fn names_in(name: Str) -> List<Text> {
  parts_of(name)
    .map(part => Text(unicode.trim_where(part, unicode.is_digit)))
    .filter(part => part.char_count() > 1)
}

fn words_of(text: Str) -> List<Text> {
  var spaced = ""
  for character in text.chars {
    if not unicode.is_word_char(character) {
      spaced += " "
    } else if stands_alone(character) {
      spaced += " {character} "
    } else {
      spaced.push_char(character)
    }
  }

  spaced.words().list().map(word => Text(word))
}

// No space need come between a name and a number, or between the words of these scripts.
fn stands_alone(character: Char) -> Bool {
  unicode.is_digit(character)
    or unicode.script(character) is :han | :hiragana | :katakana | :hangul | :thai | :lao | :khmer
      | :myanmar
}
