test "names that look the same have one key" {
  typed = each(
    "Zoë  Hall",
    "Zoë\u{a0}Hall",
    "Zoë \u{200b}Hall",
    "Zoë\u{200b}Hall",
    "\u{feff}ZOË\tHALL ",
    "Zoe\u{308} Hall",
    "Zoe\u{200d}\u{308} Ha\u{ad}ll",
    "Ｚoë Hall",
    "\u{396}\u{43e}\u{451} \u{41d}all",
  )
  expect key(typed) == key("Zoë Hall")
}

test "every character has the same key as its capital and its small letter" {
  for code in 0..0x20000 {
    character = Char.of(code) else continue
    for other in [unicode.upper_char(character), unicode.lower_char(character)] {
      if other != character { expect key("{other}") == key("{character}") }
    }
  }
}

test "every kind of apostrophe is the same, and so is every dash" {
  for typed in ["O’Neil", "O‘Neil", "OʼNeil", "O`Neil", "O´Neil", "O＇Neil"] {
    expect key(typed) == key("O'Neil")
  }

  for typed in ["Mary\u{2011}Jo", "Mary–Jo", "Mary - Jo"] { expect key(typed) == key("Mary-Jo") }
}

test "names that look different have different keys" {
  names: List<Text> = [
    "Zoë", "Zoe", "Ada", "Ada K", "Anna", "Ann A.", "12", "1/2", "1-2", "王芳", "王方", "Вера",
    "Вела",
  ]
  expect Set.of(names.map(name => key(name))).size == names.size
}

const unseen: List<Text> = [
  "",
  " ",
  "\t",
  "\u{1}",
  "\u{a0}",
  "\u{ad}",
  "\u{200a}",
  "\u{200b}",
  "\u{2060}",
  "\u{3164}",
]

test "no spacing or capitals make a name new" (changes: List<(u8, Bool)>) {
  var typed = ""
  for at, letter in "z o ë o ' n e i l".words().list() {
    (gap, is_capital) = changes.get(at) else (0, false)
    typed += unseen[Int(gap) % unseen.size]
    typed += if is_capital { unicode.upper(letter) } else { Text(letter) }
  }

  expect key(typed) == key("Zoë O'Neil")
}
