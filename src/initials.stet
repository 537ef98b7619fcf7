// What's taken for an initial, and the ways in which a name's initials can be read.
import unicode

// Whether a word is one letter of an alphabet, with any accents. A lone character of a script such
// as Chinese is a syllable of the name itself.
pub fn is_initial(word: Str) -> Bool {
  (base, rest) = unicode.split_prefix_where(word, unicode.is_letter)
  base.char_count() == 1
    and base.chars.all(is_in_an_alphabet)
    and rest.chars.all(it => unicode.mark_category(it) is not none)
}

fn is_in_an_alphabet(letter: Char) -> Bool {
  unicode.script(letter) is :latin | :greek | :cyrillic | :armenian | :georgian | :hebrew | :arabic
}

// How many initials these words begin with.
pub fn count_leading(words: [Text]) -> Size {
  words.find_where(word => not is_initial(word)) else words.size
}

// ## Initials that have no dots

// A longer word in capitals is more likely a surname than initials.
const most_capitals = 3

// Gives the name as it is, and also "A J Smith" for "AJ Smith", where a word stands out as
// initials.
pub fn spellings(name: Str) -> List<Text> {
  words = unicode.words(name)
  if not name.chars.any(unicode.is_lower) or not words.any(is_a_few_capitals) { return [name] }
  spread =
    words.flat_map(it => if is_a_few_capitals(it) { unicode.graphemes(it).list() } else { [it] })
  [name, spread.join(" ")]
}

fn is_a_few_capitals(word: Str) -> Bool {
  capitals = word.chars.filter(unicode.is_upper).size
  2 <= capitals <= most_capitals and not word.chars.any(unicode.is_lower)
}

// ## Runs of initials

// How much of each run is taken for one name. It may be all of it, but a run may also end in a
// middle initial, or come before the name that the child goes by. So "A.J.K. Priya" is AJK Priya,
// AJ Priya and just Priya. Few people go by more than three initials, and every grouping is more to
// search for, so a longer run isn't split at each of its letters.
pub table Grouping | most_joined: Int {
  apart            | 1
  first_two        | 2
  first_three      | 3
  whole_run        | Int.max_value()
}

// This leaves out any that would join all of these parts' initials, as :whole_run already does.
pub fn groupings(parts: [Text]) -> List<Grouping> {
  count = parts.count(part => is_initial(part))
  Grouping.all.filter(it => it is :whole_run or it.most_joined < count)
}

// With :first_two, the parts a, j, k and priya become aj, k and priya.
pub fn grouped(parts: [Text], grouping: Grouping) -> List<Text> {
  var found = List<Text>(), run = 0
  for part in parts {
    run = if is_initial(part) { run + 1 } else { 0 }
    if 2 <= run <= grouping.most_joined { found[found.size - 1] += part } else { found.push(part) }
  }

  found
}
