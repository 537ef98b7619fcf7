// Each check is made on both keys, so that it covers children as well as classes and houses.
type Named = child | class_or_house

fn key(named: Named, name: Str) -> Text {
  if named is :child { child_key(name) } else { class_or_house_key(name) }
}

test "names that look the same have one key" {
  named = each(Named.all)
  typed = each(
    "Zoë  Hall",
    "Zoë\u{a0}Hall",
    "Zoë \u{200b}Hall",
    "Zoë\u{200b}Hall",
    "\u{feff}ZOË\tHALL ",
    "Zoe\u{308} Hall",
    "Zoe\u{200d}\u{308} Ha\u{ad}ll",
    "Ｚoë Hall",
    "\u{396}\u{43e}\u{451} \u{41d}all",
  )
  expect key(named, typed) == key(named, "Zoë Hall")
}

test "every character has the same key as its capital and its small letter" {
  // After a space, the character may be a child's last initial.
  (named, before) = (each(Named.all), each("", "Ann "))
  for code in 0..0x20000 {
    character = Char.of(code) else continue
    for other in [unicode.upper_char(character), unicode.lower_char(character)] {
      if other == character { continue }
      expect key(named, "{before}{other}") == key(named, "{before}{character}")
    }
  }
}

test "every kind of apostrophe is the same, and so is every dash" {
  named = each(Named.all)
  for typed in ["O’Neil", "O‘Neil", "OʼNeil", "O`Neil", "O´Neil", "O＇Neil"] {
    expect key(named, typed) == key(named, "O'Neil")
  }

  for typed in ["Mary\u{2011}Jo", "Mary–Jo", "Mary - Jo"] {
    expect key(named, typed) == key(named, "Mary-Jo")
  }
}

test "names that look different have different keys" {
  named = each(Named.all)
  names: List<Text> = [
    "Zoë", "Zoe", "Ada", "Ada K", "Anna", "Ann A.", "12", "1/2", "1-2", "王芳", "王方", "Вера",
    "Вела",
  ]
  expect Set.of(names.map(name => key(named, name))).size == names.size
}

test "a last initial makes another child, but not another class or house" {
  expect child_key("Daniel A") != child_key("Daniela")
  expect class_or_house_key("Daniel A") == class_or_house_key("Daniela")
}

const invisibles: List<Text> = ["", "\u{1}", "\u{ad}", "\u{200b}", "\u{2060}", "\u{3164}"]
const spaces: List<Text> = [" ", "\t", "\u{a0}", "\u{200a}"]
const unseen: List<Text> = invisibles + spaces

test "no spacing or capitals make a name new" (changes: List<(u8, Bool)>) {
  var typed = "", ends_alone = false
  for at, letter in "z o ë o ' n e i l".words().list() {
    (choice, is_capital) = changes.get(at) else (0, false)
    gap = unseen[Int(choice) % unseen.size]
    typed += gap
    typed += if is_capital { unicode.upper(letter) } else { Text(letter) }
    ends_alone = spaces.has(gap)
  }

  expect class_or_house_key(typed) == class_or_house_key("Zoë O'Neil")

  // The exception is a space before a child's last letter, which makes that an initial.
  expect child_key(typed) == child_key(if ends_alone { "Zoë O'Nei L" } else { "Zoë O'Neil" })
}
