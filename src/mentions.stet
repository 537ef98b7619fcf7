// Finding a person's name in a short text. A miss costs more here than a false alarm, so accents
// and punctuation are ignored too.
import text_search
import unicode
import ./initials
import ./spelling

// A text's words, worked out once so that many names can be looked for.
pub type Wording { words: List<Text> }

pub fn Wording.of(text: Str) -> Wording { Wording { words: words_of(folded(text)) } }

// All that may give a person away. A name that has initials can be read in several ways, and these
// lists gather what each of those readings gives.
pub type Name { first_names: List<Text>, all_names: List<Text>, forms: List<Text> }

pub fn Name.of(name: Str) -> Name {
  var found = Name { first_names: [], all_names: [], forms: [] }
  for reading in readings_of(name) {
    (first_names, all_names) = (reading.first_names(), names_among(reading.parts))
    found.forms += forms_of(reading.parts, first_names, all_names)
    found.first_names += first_names.filter(it => not found.first_names.has(it))
    found.all_names += all_names.filter(it => not found.all_names.has(it))
  }

  found
}

pub fn Wording.mentions(self, name: Name) -> Bool {
  for start in 0..@words.size {
    words = @words[start..]
    if start_with_a_form(words, name) or start_with_a_longer_name(words, name) { return true }
  }

  false
}

// Finds "Zoë's" for Zoë Hall.
pub fn Wording.has_possessive_of(self, name: Name) -> Bool {
  for start in 0..@words.size {
    if name.first_names.any(first => after(@words[start..], first)?.first() == "s") { return true }
  }

  false
}

// ## Reading a name

// One way to divide a name into parts. `sides` has the parts on each side of its commas.
data Reading { parts: List<Text>, sides: List<List<Text>> }

fn readings_of(name: Str) -> List<Reading> {
  initials.spellings(name).flat_map(typed => {
    line = folded(typed)
    (_list_number, written) = unicode.split_prefix_where(line, it => not unicode.is_letter(it))
    sides = written.split(',').list().map(side => parts_of(side))
    parts = sides.flat_map(side => side)
    initials.groupings(parts).map(grouping => Reading {
      parts: initials.grouped(parts, grouping),
      sides: sides.map(side => initials.grouped(side, grouping)),
    })
  })
}

// A first name can be on either side of a comma, as in "Hall, Zoë" and "Sam Hall, Jr."
fn Reading.first_names(self) -> List<Text> { @sides.filter_map(side => names_among(side).first()) }

// The whole name, starting from each of its parts, and the first name beside each other one. Their
// words are run together, except that a space keeps "Tim E" from being "time".
fn forms_of(parts: [Text], first_names: [Text], all_names: [Text]) -> List<Text> {
  spaced = parts.map(it => if it.char_count() == 1 { " {it} " } else { it })
  var forms = List.filled_by(spaced.size, at => spaced[at..].join("") + spaced[..at].join(""))
  for first in first_names {
    for other in all_names {
      if other != first { forms += ["{first}{other}", "{other}{first}"] }
    }
  }

  if parts.size > 1 { forms += forms.map(form => "{form}s") }  // as in "Zoë Halls rerun"
  forms.map(form => Text(form.trim()))
}

// "O'Neil" is one part of a name, and "Hall-Smith" is two.
fn parts_of(name: Str) -> List<Text> {
  unicode
    .split_where(name, it => it != '\'' and not unicode.is_word_char(it))
    .map(piece => words_of(piece).join(""))
    .filter(part => not part.is_empty())
}

// The parts of a name, less its lone initials and numbers.
fn names_among(parts: [Text]) -> List<Text> {
  parts
    .map(part => Text(unicode.trim_where(part, unicode.is_digit)))
    .filter(part => part.char_count() > 1)
}

// ## Searching a text

// The first test is only there to skip most forms quickly.
fn start_with_a_form(words: [Text], name: Name) -> Bool {
  name.forms.any(form => form.starts_with(words[0]) and after(words, form) is not none)
}

// The text may have a middle name, or a run of initials, that the roster doesn't.
fn start_with_a_longer_name(words: [Text], name: Name) -> Bool {
  name.first_names.any(first => {
    rest = after(words, first) else return false
    most_between = max(1, initials.count_leading(rest))
    for between in 1..min(most_between + 1, rest.size) {
      if name.all_names.any(it => it != first and after(rest[between..], it) is not none) {
        return true
      }
    }

    false
  })
}

// If the words begin with `form`, this returns those that follow it. Only whole words match, so
// that "Al" isn't found in "Final".
fn after(words: [Text], form: Str) -> [Text]? {
  from words

  var rest = form
  for at, word in words {
    rest = (try rest.strip_prefix(word)).trim()
    if rest.is_empty() { return words[at + 1..] }
  }

  none
}

// ## Words

fn folded(text: Str) -> Text { text_search.fold(spelling.plain(text)) }

fn words_of(text: Str) -> List<Text> {
  var spaced = ""
  for character in text.chars {
    if not unicode.is_word_char(character) {
      spaced += " "
    } else if stands_alone(character) {
      spaced += " {character} "
    } else {
      spaced.push_char(character)
    }
  }

  spaced.words().list().map(word => Text(word))
}

// No space need come between a name and a number, or between the words of these scripts.
fn stands_alone(character: Char) -> Bool {
  unicode.is_digit(character)
    or unicode.script(character) is :han | :hiragana | :katakana | :hangul | :thai | :lao | :khmer
      | :myanmar
}
