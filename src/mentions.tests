fn is_in(name: Str, text: Str) -> Bool { Wording.of(text).mentions(Name.of(name)) }

test is_in {
  "Zoë Hall", "Zoë Hall's rerun"      => true
  "Zoë Hall", "Rerun (ZOE  HALL)"     => true
  "Zoë Hall", "Zo\u{200b}ë\u{a0}Hall" => true
  "Zoë Hall", "zoehall2"              => true
  "Zoë Hall", "Zoë Halls rerun"       => true
  "Zoë Hall", "Rerun: Hall, Zoë"      => true
  "Hall, Zoë", "Zoë Hall's rerun"     => true
  "Zoë Anne Hall", "Zoë Hall's rerun" => true
  "Søren Łuk", "Soren Luk again"      => true
  "O'Neil", "O’Neil's throw"          => true
  "O'Neil", "ONeil"                   => true
  "王芳", "王芳重赛"                  => true
  "Zoë Hall", "Sports hall"           => false
  "Long Tran", "Long jump"            => false
  "Al", "Final"                       => false
  "Al", "All comers"                  => false
  "Robin", "Robins"                   => false
  "?", "Dash?"                        => false
  "Ada", ""                           => false
}

test "a name is found whatever comes around it" (before: Text, name: Text, after: Text) {
  expect is_in("A{name}", "{before} A{name} {after}")
}

test "no word is taken for a name that has an initial" (letters: List<u8>, last: u8) {
  (name, initial) = ("Jo{letters.map(letter).join("")}", letter(last))
  for written in ["{name} {initial}", "{initial}. {name}"] {
    expect is_in(written, "Rerun for {name} {initial}.")
      and is_in(written, "{initial} {name} again")
    for word in ["{name}{initial}", "{initial}{name}", "{name}{initial}s"] {
      expect not is_in(written, "Sports {word}")
    }
  }
}

fn letter(number: u8) -> Text { "{Char('a' + number % 26)}" }

test "a first name is found as a possessive, and not as an ordinary word" {
  expect Wording.of("Zoe’s rerun").has_possessive_of(Name.of("Zoë Hall"))
  expect not Wording.of("Long jump").has_possessive_of(Name.of("Long Tran"))
  expect not Wording.of("King's cup").has_possessive_of(Name.of("Amy King"))
}

// ## The same child, written one way on the roster and another in the text

data Person { first: Text, middle: Text, last: Text }

const first_names: List<Text> = ["Zoë", "Mary-Jo", "D'Arcy", "Li", "Вера"]
const surnames: List<Text> = ["Hall", "O'Neil", "Hall-Smith", "García López", "de la Cruz", "Ng"]

fn people() -> List<Person> {
  first_names.flat_map(first => surnames.map(last => Person { first, middle: "Anne", last }))
}

fn Person.spellings(self) -> List<Text> {
  [
    "{@first} {@last}",
    "{@first} {@middle} {@last}",
    "{@first} A. {@last}",
    "J. {@first} {@last}",
    "{@last}, {@first}",
    "{@last}, {@first} {@middle}",
    "{@first} {@last}-Okafor",
    "{@first} {@last} K",
    "{@first} {@last}, Jr.",
    "12. {@first} {@last}",
    "{@first}\t{@last}\t3A",
  ]
}

test "a first name with a surname is found, however either side writes them" {
  for person in people() {
    for on_roster in person.spellings() {
      for in_text in person.spellings() { expect is_in(on_roster, "Rerun for {in_text} (heat 2)") }
    }
  }
}

test "a first name is found as a possessive, however the roster writes it" {
  for person in people() {
    title = Wording.of("{person.first}'s rerun")
    for on_roster in person.spellings() {
      expect title.has_possessive_of(Name.of(on_roster)) or title.mentions(Name.of(on_roster))
    }
  }
}

// ## Runs of initials

fn ways_to_write(initials: Str) -> List<Text> {
  letters = initials.chars.map(it => "{it}")
  ["", ".", " ", ". ", "-", "·"].flat_map(gap => [letters.join(gap), "{letters.join(gap)}."])
}

// Each pair is a name on the roster and an event that gives it away, with # for the initials.
const giveaways: List<(Text, Text)> = [
  ("# Smith", "Rerun for # Smith"),
  ("# Smith", "Smith, # rerun"),
  ("# Smith", "# Smiths rerun"),
  ("# Smith", "Heat B # Smith"),
  ("# Smith", "# Anne Smith"),
  ("# Smith", "#'s rerun"),
  ("# Smith", "#'s A race"),
  ("Smith, #", "# Smith"),
  ("Smith, #", "#'s rerun"),
  ("12. # Anne Smith", "# Smith"),
  ("# K. Smith", "# Smith"),
  ("# K", "# K again"),
  ("# K", "#'s rerun"),
  ("#", "Rerun for #"),
  ("Zoë #", "Zoë # again"),
  ("Zoë Anne #", "Zoë # again"),
  ("Zoë Hall", "Zoë # Hall"),
  ("Zoë # Hall", "Zoë Hall"),
  ("# Zoë Hall", "Zoë Hall"),
  ("# Priya", "Priya's rerun"),
]

test "a name is found however the roster and the text each punctuate its initials" {
  ways = ways_to_write(each("AJ", "JRR", "ÉL", "АЖ"))
  for (on_roster, in_text) in giveaways {
    for roster_way in ways {
      written = on_roster.replace("#", roster_way)
      name = Name.of(written)
      missed = ways.map(way => in_text.replace("#", way)).filter(text => {
        title = Wording.of(text)
        not title.mentions(name) and not title.has_possessive_of(name)
      })

      expect (written, missed) == (written, [])
    }
  }
}

test "initials aren't found inside a word, or without the rest of the name" {
  for way in ways_to_write("AJ") {
    for text in ["Raj Smith", "AJ cup", "A Smith", "Smith field", "Ajax Smith"] {
      expect not is_in("{way} Smith", text)
    }
  }
}

test "initials that are only partly dotted are found too" {
  for on_roster in ["J.RR Smith", "JR.R. Smith", "J RR Smith", "JR R. Smith"] {
    for way in ways_to_write("JRR") { expect is_in(on_roster, "{way} Smith") }
  }
}

test "a name that's all in capitals isn't taken for initials" {
  expect not is_in("TIM E", "Time trial") and not is_in("ANN HALL", "An old hall")
}
