// Finding a person's name in a short text. A miss costs more here than a false alarm, so accents
// and punctuation are ignored too.
import text_search
import unicode
import ./spelling

// A text's words, worked out once so that many names can be looked for.
pub type Wording { words: List<Text> }

pub fn Wording.of(text: Str) -> Wording { Wording { words: words_of(folded(text)) } }

// `forms` has the whole name, starting from each of its parts, and the first name beside each other
// one. Their words are run together, except that a space keeps "Tim E" from being "time".
pub type Name { first_names: List<Text>, all_names: List<Text>, forms: List<Text> }

// A longer word in capitals is more likely a surname than initials.
const most_capitals = 3

// A run of initials is one name, however it's punctuated. But it may end in a middle initial, or
// come before the name that the child goes by. So "A.J.K. Priya" is also AJ Priya, and just Priya.
pub fn Name.of(name: Str) -> Name {
  var found = Name { first_names: [], all_names: [], forms: [] }
  for typed in [Text(name)] + with_capitals_apart(name) {
    line = folded(typed)
    (_list_number, written) = unicode.split_prefix_where(line, it => not unicode.is_letter(it))
    initials = parts_of(written, 1).count(part => spelling.is_initial(part))
    for joined in 1..min(initials, most_capitals + 1) { found.add_reading(written, joined) }
    found.add_reading(written, initials)
  }

  found
}

fn Name.add_reading(edit self, written: Str, joined: Int) {
  parts = parts_of(written, joined).map(it => if it.char_count() == 1 { " {it} " } else { it })
  var forms = List.filled_by(parts.size, at => (parts[at..] + parts[..at]).join(""))

  // A first name can be on either side of a comma, as in "Hall, Zoë" and "Sam Hall, Jr."
  first_names = written.split(',').list().filter_map(side => names_in(side, joined).first())
  all_names = names_in(written, joined)
  for first in first_names {
    for other in all_names {
      if other != first { forms += ["{first}{other}", "{other}{first}"] }
    }
  }

  if parts.size > 1 { forms += forms.map(form => "{form}s") }  // as in "Zoë Halls rerun"
  @first_names += first_names.filter(it => not @first_names.has(it))
  @all_names += all_names.filter(it => not @all_names.has(it))
  @forms += forms.map(form => Text(form.trim()))
}

// Gives "A J Smith" for "AJ Smith", and nothing if no word stands out as initials.
fn with_capitals_apart(name: Str) -> List<Text> {
  words = unicode.words(name)
  if not name.chars.any(unicode.is_lower) or not words.any(is_a_few_capitals) { return [] }
  spread =
    words.flat_map(it => if is_a_few_capitals(it) { unicode.graphemes(it).list() } else { [it] })
  [spread.join(" ")]
}

fn is_a_few_capitals(word: Str) -> Bool {
  capitals = word.chars.filter(unicode.is_upper).size
  2 <= capitals <= most_capitals and not word.chars.any(unicode.is_lower)
}

pub fn Wording.mentions(self, name: Name) -> Bool {
  for start in 0..@words.size {
    if name.begins(@words[start..]) { return true }
  }

  false
}

fn Name.begins(self, words: [Text]) -> Bool {
  if @forms.any(form => form.starts_with(words[0]) and after(words, form) is not none) {
    return true
  }

  // The text may have a middle name or a run of initials that the roster doesn't.
  @first_names.any(first => {
    rest = after(words, first) else return false
    initials = rest.find_where(word => not spelling.is_initial(word)) else rest.size
    for skipped in 1..min(max(1, initials) + 1, rest.size) {
      if @all_names.any(it => it != first and after(rest[skipped..], it) is not none) {
        return true
      }
    }

    false
  })
}

// Finds "Zoë's" for Zoë Hall.
pub fn Wording.has_possessive_of(self, name: Name) -> Bool {
  for start in 0..@words.size {
    if name.first_names.any(first => after(@words[start..], first)?.first() == "s") { return true }
  }

  false
}

// If the words begin with `form`, this returns those that follow it. Only whole words match, so
// that "Al" isn't found in "Final".
fn after(words: [Text], form: Str) -> [Text]? {
  from words

  var rest = form
  for at, word in words {
    rest = (try rest.strip_prefix(word)).trim()
    if rest.is_empty() { return words[at + 1..] }
  }

  none
}

fn folded(text: Str) -> Text { text_search.fold(spelling.plain(text)) }

// "O'Neil" is one part of a name, and "Hall-Smith" is two. The first `joined` initials of each run
// are one part.
fn parts_of(name: Str, joined: Int) -> List<Text> {
  var parts = List<Text>(), run = 0
  for piece in unicode.split_where(name, it => it != '\'' and not unicode.is_word_char(it)) {
    part = words_of(piece).join("")
    if part.is_empty() { continue }
    run = if spelling.is_initial(part) { run + 1 } else { 0 }
    if 2 <= run <= joined { parts[parts.size - 1] += part } else { parts.push(part) }
  }

  parts
}

// The parts of a name, less its lone initials and numbers.
fn names_in(name: Str, joined: Int) -> List<Text> {
  parts_of(name, joined)
    .map(part => Text(unicode.trim_where(part, unicode.is_digit)))
    .filter(part => part.char_count() > 1)
}

fn words_of(text: Str) -> List<Text> {
  var spaced = ""
  for character in text.chars {
    if not unicode.is_word_char(character) {
      spaced += " "
    } else if stands_alone(character) {
      spaced += " {character} "
    } else {
      spaced.push_char(character)
    }
  }

  spaced.words().list().map(word => Text(word))
}

// No space need come between a name and a number, or between the words of these scripts.
fn stands_alone(character: Char) -> Bool {
  unicode.is_digit(character)
    or unicode.script(character) is :han | :hiragana | :katakana | :hangul | :thai | :lao | :khmer
      | :myanmar
}
