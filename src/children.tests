import tasks
import test_tabs { css }
import server/scenarios { wait }
import ./main { play }
import ./school { School }

test "a pasted list is trimmed, and joins the class that's already there" with scenarios {
  play(() => {
    school = School()
    school.add_children(" Gus \r\n\r\nHal\n", " 3a", "Owls")
    expect school.child("Gus").class_name == "3A" and school.child("Hal").house.name == "Owls"
    expect school.roster().size == 8
  })
}

test "a pasted line that has only a direction mark adds nobody" with scenarios {
  play(() => {
    school = School()
    school.add_children("Gus\n\u{200e}\nHal", "3A", "Owls")
    expect school.roster().size == 8
  })
}

test "a pasted list adds just the names that can be seen" with scenarios {
  var unseen = List<Text>()
  for code in 0..0x10000 {
    character = Char.of(code) else continue
    if unicode.is_default_ignorable(character) or "{character}".is_blank() or code < 32 {
      unseen.push("{character}")
    }
  }

  play(() => {
    school = School()
    school.add_children("Gus\n{unseen.join("\n")}\nHal", "5C", "Owls")
    added = school.roster().filter(child => child.class_name == "5C")
    expect added.map(child => child.name) == ["Gus", "Hal"]
  })
}

test "nobody is in a class twice, and a list that has a repeat adds nobody" with scenarios {
  play(() => {
    school = School()
    for names in ["Gus\nADA", "Gus\ngus"] {
      expect school.add_children(names, "3A", "Owls") fails e
        and e.message.contains("is already in 3A")
    }

    expect school.roster().size == 6
    school.add_children("Ada", "4B", "Owls")
    expect school.roster().size == 7
  })
}

test "a name that only looks the same is a repeat too, when it's added or edited" with scenarios {
  play(() => {
    school = School()
    school.add_children("Zoë Hall\nO'Neil", "3A", "Owls")
    (finn, was) = (school.child("Finn"), school.details_of("Finn"))
    repeats: List<ChildName> = ["Zoë  Hall", "Zoë\u{a0}Hall", "Zoë \u{200b}Hall", "O’Neil"]
    for name in repeats {
      expect school.add_children(name, "3A", "Owls") fails e
        and e.message.contains("is already in 3A")
      moving = Edit.of(was, Details { ..was, name, class_name: "3 a" })
      expect school.judge.send(Server.children.update(finn.id, moving)) fails e
        and e.message.contains("is already in 3A")
    }

    expect school.roster().size == 8
  })
}

test "a Turkish name in capitals is a repeat" with scenarios {
  play(() => {
    school = School()
    school.add_children("Ali Yılmaz", "3A", "Owls")
    for name in ["ALİ YILMAZ", "Ali YILMAZ"] {
      expect school.add_children(name, "3A", "Owls") fails e
        and e.message.contains("is already in 3A")
    }
  })
}

test "a class is the same however it's spaced" with scenarios {
  play(() => {
    school = School()
    expect school.add_children("Ada", "3 A", "Owls") fails e
      and e.message.starts_with("Ada is already in 3A")
    school.add_children("Gus", "3 A", "Owls")
    expect school.child("Gus").class_name == "3A"
  })
}

test "a last initial makes another child, and other spacing doesn't" with scenarios {
  play(() => {
    school = School()
    for name in ["Daniel A", "Daniela", "Paula", "Paul A", "Jo Ann Lee", "王 芳"] {
      school.add_children(name, "3A", "Owls")
    }

    for name in ["daniel  a", "Joann Lee", "王芳"] {
      expect school.add_children(name, "3A", "Owls") fails e
        and e.message.contains("is already in 3A")
    }

    school.add_children("Gus", "3 a", "Owls")
    expect school.roster().count(child => child.class_name == "3A") == 11
  })
}

// Every way to space a name's letters, each with whether the last letter stands alone.
fn spacings(letters: Str, gap: Str) -> List<(Text, Bool)> {
  [first, second, third, last] = letters.words().list() else panic("there are four letters")
  gaps = ["", gap]
  gaps.flat_map(a => gaps.flat_map(b => gaps.map(c => {
    ("{first}{a}{second}{b}{third}{c}{last}", not c.is_empty())
  })))
}

test "however a name is spaced, it's one child, or two if it can end in an initial" with scenarios {
  (letters, is_alphabet) = each(
    ("a n n a", true),
    ("r e n é", true),
    ("r e n e\u{301}", true),
    ("и н н а", true),
    ("z o e 2", false),
    ("欧 阳 小 芳", false),
    ("さ く ら こ", false),
    ("남 궁 민 수", false),
  )
  play(() => {
    school = School()
    var added = Set<Bool>()
    for gap in [" ", "\t\u{200b}", "\u{a0} "] {
      for (name, ends_alone) in spacings(letters, gap) {
        typed = if gap == " " { name } else { unicode.upper(name) }
        has_initial = ends_alone and is_alphabet
        if added.has(has_initial) {
          expect school.add_children(typed, "3A", "Owls") fails e
            and e.message.contains("is already in 3A")
        } else {
          school.add_children(typed, "3A", "Owls")
          added.add(has_initial)
        }
      }
    }

    expect school.roster().size == if is_alphabet { 8 } else { 7 }
  })
}

test "two people who add the same child at once add one child" with scenarios {
  play(() => {
    school = School()
    adding = Server.children.add("Gus", "3A", school.house_id("Owls"))
    _ = tasks.all(() => school.teacher.post_call(adding), () => school.judge.post_call(adding))
    expect school.roster().count(child => child.name == "Gus") == 1
  })
}

test "a child needs a name that fits and a house that exists" with scenarios {
  play(() => {
    school = School()
    expect school.add_children("Gus, ".repeat(20), "3A", "Owls") fails e
      and e.message.starts_with("Put each name on its own line")
    expect school.teacher.send(Server.children.add("Gus", "3A", "nowhere")) fails e
      and e.message == "That house has been removed."
  })
}

test "only the head judge edits or removes a child" with scenarios {
  play(() => {
    school = School()
    (ada, was, owls) = (school.child("Ada"), school.details_of("Ada"), school.house_id("Owls"))
    moving = Server.children.update(ada.id, Edit.of(was, Details { ..was, house_id: owls }))
    removing = Server.children.remove(Seen.of(school.child("Ben")))
    expect school.teacher.send(moving) fails e and e.kind is :forbidden
    expect school.teacher.send(removing) fails e and e.kind is :forbidden
    school.set_away("Ada", true)
    _ = school.judge.send(moving)
    expect school.child("Ada").is_away
    school.judge.send(removing)
    expect school.child("Ada").house.name == "Owls" and school.roster().size == 5
  })
}

test "a house that has children can't be removed" with scenarios {
  play(() => {
    school = School()
    expect school.judge.send(Server.houses.remove(Seen.of(school.child("Ada").house))) fails e
      and e.message == "There are still children in Foxes. Move them to another house first."
  })
}

// ## Through the page

test "a teacher pastes in some children, and is told of a repeat" with scenarios, test_tabs {
  play(() => {
    school = School()
    tab = school.teacher.open_tab("/children")
    tab.click("Add children")
    tab.type("Their class", "3A")
    tab.type("Their house", "Owls")
    tab.type("Names, one on each line", "Bea\nAda")
    tab.click("Add to the roster")
    expect tab.is_visible("Ada is already in 3A. If that's another child, add an initial.")
    tab.type("Names, one on each line", "Bea\nAda K")
    tab.click("Add to the roster")
    expect tab.texts(css("tbody a"))
      == ["Ada", "Ada K", "Bea", "Ben", "Cleo", "Dev", "Esme", "Finn"]
    tab.click("Bea")
    expect tab.is_visible("Owls") and not tab.is_visible("Edit") and not tab.is_visible("Remove")
  })
}

test "a pasted list can have 200 names, and no more" with scenarios, test_tabs {
  set_time_limit(2m)
  play(() => {
    school = School.red_and_blue()
    tab = school.teacher.open_tab("/children")
    for (class_name, count) in [("5C", 200), ("6C", 201)] {
      tab.click("Add children")
      tab.type("Their class", class_name)
      tab.type("Their house", "Red")
      tab.paste("Names, one on each line", List.filled_by(count, n => "Pupil{n}").join("\n"))
      tab.click("Add to the roster")
      expect tab.is_visible("Enter up to 200 names, one on each line.") == (count > 200)
      expect school.roster().size == 208
    }
  })
}

test "the head judge moves a child to another house, and removes them" with scenarios, test_tabs {
  play(() => {
    tab = School().judge.open_tab("/children")
    tab.click("Ben")
    tab.click("Edit")
    tab.type("House", "Owls")
    tab.click("Save")
    expect tab.texts(css(".house-tag")) == ["Owls"]
    tab.click("Remove")
    tab.click("Remove child")
    expect tab.texts(css("tbody a")) == ["Ada", "Cleo", "Dev", "Esme", "Finn"]
  })
}

test "a refusal doesn't leave a name on a screen that has been signed out"
    with scenarios, test_tabs {
  play(() => {
    school = School()
    _ = school.entered("Dash", "Ada")
    tab = school.judge.open_tab("/children/{school.child("Ada").id}")
    tab.click("Remove")
    tab.click("Remove child")
    expect tab.is_visible("Ada has finished an event. Take them out of its order first.")
    _ = school.judge.post("/_calls/sign_out", "")
    wait(5s)
    expect tab.is_visible("Your session has ended.") and not tab.screen().contains("Ada")
  })
}
