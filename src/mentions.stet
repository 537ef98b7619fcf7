// Finding a person's name in a short text. A miss costs more here than a false alarm, so accents
// and punctuation are ignored too.
import text_search
import unicode
import ./spelling

// A text's words, worked out once so that many names can be looked for.
pub type Wording { words: List<Text> }

pub fn Wording.of(text: Str) -> Wording { Wording { words: words_of(text) } }

// `forms` has each way to write the whole name, with its words run together.
pub type Name { first_word: Text?, forms: List<Text> }

pub fn Name.of(name: Str) -> Name {
  words = words_of(name)
  var forms = List.filled_by(words.size, at => words[at..].join("") + words[..at].join(""))
  if words is [first, .., last] {
    forms += ["{first}{last}", "{last}{first}"]
    forms += forms.map(form => "{form}s")  // as in "Zoë Halls rerun"
  }

  Name { first_word: words.first(), forms }
}

pub fn Wording.mentions(self, name: Name) -> Bool {
  for form in name.forms {
    for start in 0..@words.size {
      if begin_with(@words[start..], form) { return true }
    }
  }

  false
}

// Finds "Zoë's" for Zoë Hall.
pub fn Wording.has_possessive_of(self, name: Name) -> Bool {
  for at in 1..@words.size {
    if @words[at] == "s" and @words[at - 1] == name.first_word { return true }
  }

  false
}

// Only whole words match, so that "Al" isn't found in "Final".
fn begin_with(words: [Text], form: Str) -> Bool {
  var rest = form
  for word in words {
    rest = rest.strip_prefix(word) else return false
    if rest.is_empty() { return true }
  }

  false
}

fn words_of(text: Str) -> List<Text> {
  var spaced = ""
  for character in text_search.fold(spelling.plain(text)).chars {
    if stands_alone(character) {
      spaced += " {character} "
    } else {
      spaced.push_char(if unicode.is_word_char(character) { character } else { ' ' })
    }
  }

  spaced.words().list().map(word => Text(word))
}

// No space need come between a name and a number, or between the words of these scripts.
fn stands_alone(character: Char) -> Bool {
  unicode.is_digit(character)
    or unicode.script(character) is :han | :hiragana | :katakana | :hangul | :thai | :lao | :khmer
      | :myanmar
}
