// Comparing names by how they look on a screen, and not by how they were typed.
import unicode
import ./initials { is_initial }

// Two classes or houses have the same key if their names differ only in capitals, in spacing, in
// characters that can't be seen, or in characters that look alike. Accents and punctuation still
// count, so that class "1/2" isn't class "12".
pub fn class_or_house_key(name: Str) -> Text { unicode.words(plain(name)).join("") }

// The same for a child's name, except that a last initial stays apart, so that "Daniel A" isn't
// "Daniela".
pub fn child_key(name: Str) -> Text {
  line = plain(name)
  words = unicode.words(line)
  if words.last() is some(last) and words.size > 1 and is_initial(last) {
    "{words[..words.size - 1].join("")} {last}"
  } else {
    words.join("")
  }
}

// A rule about saved data has to allow for a call that runs out of memory.
pub spec fn are_one_class(one: Text, other: Text) -> Bool {
  class_or_house_key(one) returns _
    and class_or_house_key(other) returns _
    and class_or_house_key(one) == class_or_house_key(other)
}

pub spec fn are_one_child(one: Text, other: Text) -> Bool {
  child_key(one) returns _ and child_key(other) returns _ and child_key(one) == child_key(other)
}

// Lookalikes go before decomposing, which would split "´" in two, and again after it, since it
// turns up more of them. Turkish pairs ı with I and i with İ, so all four are one letter here.
pub fn plain(text: Str) -> Text {
  without_lookalikes(unicode.nfkd(unicode.fold_full(unicode.nfkd(without_lookalikes(text)))))
    .replace("ı", "i")
    .replace("i\u{307}", "i")
}

fn without_lookalikes(text: Str) -> Text {
  var kept = ""
  for character in text.chars {
    if not is_invisible(character) { kept.push_char(usual_form(character)) }
  }

  kept
}

fn is_invisible(character: Char) -> Bool {
  is_control = character is '\u{0}'..='\u{1f}' | '\u{7f}'..='\u{9f}'
  unicode.is_default_ignorable(character) or (is_control and not character.is_space())
}

// The letters on the left are Cyrillic and Greek. Each looks like the Latin one, either as it is or
// as a capital.
table usual_form(character: Char) -> Char {
  '‘' or '’' or '‛' or 'ʼ' or 'ʻ' or 'ʹ' or '′' or '`' or '´' => '\''
  '“' or '”'                            => '"'
  '\u{2010}'..='\u{2015}' or '\u{2212}' => '-'
  '\u{2800}'                            => ' '
  'а' or 'α'                            => 'a'
  'в' or 'β'                            => 'b'
  'с'                                   => 'c'
  'е' or 'ε'                            => 'e'
  'н' or 'η'                            => 'h'
  'і' or 'ι'                            => 'i'
  'ј'                                   => 'j'
  'к' or 'κ'                            => 'k'
  'м' or 'μ'                            => 'm'
  'ν'                                   => 'n'
  'о' or 'ο'                            => 'o'
  'р' or 'ρ'                            => 'p'
  'ѕ'                                   => 's'
  'т' or 'τ'                            => 't'
  'х' or 'χ'                            => 'x'
  'у' or 'υ'                            => 'y'
  'ζ'                                   => 'z'
  else                                  => character
}
