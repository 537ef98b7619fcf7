// Keeps children's names out of the texts that visitors see, which are the names of houses and
// events, and locations. Whichever comes second is refused, the child or the text, so the board
// never has to read a name.
import calls
import server/backend { Staff }
import ./access
import ./mentions { Name, Wording }
import ./state { ChildName, EventDetails, HouseName, State }

// This takes all of a draw's heats together, so that each child's name is worked out once.
pub fn check_events(staff: Staff, db: State, program: [EventDetails]) {
  claim if succeeds {
    every details in program {
      names_nobody(db, details.name) and names_nobody(db, details.location)
    }
  }

  child_names = db.child_names.all().keys().map(id => access.child_name(staff, db, id))
  prove every id: Text {
    if access.saved_name(db, id) is some(name) { child_names.has(name) }
  }

  names = child_names.map(name => Name.of(name))
  for at, details in program {
    invariant every done in program[..at] {
      names_nobody(db, done.name) and names_nobody(db, done.location)
    }

    (title, location) = (Wording.of(details.name), Wording.of(details.location))
    for i, name in names {
      invariant every done in child_names[..i] {
        not has_name(details.name, done) and not has_name(details.location, done)
      }

      // Only an event's name is searched for a possessive, since a place may be "St Mary's".
      if title.mentions(name) or title.has_possessive_of(name) { fail has_a_name("name") }
      if location.mentions(name) { fail has_a_name("location") }
    }
  }
}

pub fn check_house(staff: Staff, db: State, house_name: HouseName) {
  claim if succeeds { names_nobody(db, house_name) }

  title = Wording.of(house_name)
  for id in db.child_names.all().keys() {
    if title.mentions(Name.of(access.child_name(staff, db, id))) { fail has_a_name("name") }
  }
}

fn has_a_name(field: Str) -> calls.CallError {
  calls.invalid("This has a child's name in it, and families would see it.", field: field)
}

pub type Published { text: Text, wording: Wording }

// This is apart from `check_child`, so that it's worked out once for a whole list of children.
pub fn all(db: State) -> List<Published> {
  claim are_all_of(result, db)

  var found = List<Published>()
  for text in public_texts(db) { found.push(Published { text, wording: Wording.of(text) }) }
  found
}

fn public_texts(db: State) -> List<Text> {
  claim cover(result, db)

  program = db.events.all().values()
  db.houses.all().values().map(house => Text(house.name))
    + program.map(event => Text(event.details.name))
    + program.map(event => Text(event.details.location))
}

pub fn check_child(published: [Published], child_name: ChildName) {
  claim if succeeds {
    every it in published {
      if it.is_worded() { not has_name(it.text, child_name) }
    }
  }

  name = Name.of(child_name)
  for it in published {
    if it.wording.mentions(name) {
      fail calls.invalid(
        "Families can see “{it.text}”, which has the name {child_name} in it. Change that first, or else add a surname or leave out a middle name."
      )
    }
  }
}

// ## For claims

// No change leaves a child's name in a text that visitors see, unless it was there already.
pub spec fn reveals_nobody(before: State, after: State) -> Bool {
  every id: Text {
    every child_id: Text {
      if reveals(after, id, child_id) { reveals(before, id, child_id) }
    }
  }
}

spec fn reveals(db: State, id: Str, child_id: Str) -> Bool {
  access.saved_name(db, child_id) is some(name) and shows(db, id, name)
}

// Whether the house or the event that has this id shows a name to visitors.
pub spec fn shows(db: State, id: Str, name: ChildName) -> Bool {
  if id.size > Size.max_items() { return false }  // Only a proof's text can be this long.
  (db.houses.row(id) is some(house) and has_name(house.name, name))
    or (db.events.row(id) is some(event)
      and (has_name(event.details.name, name) or has_name(event.details.location, name)))
}

spec fn names_nobody(db: State, text: Text) -> Bool {
  every id: Text {
    if access.saved_name(db, id) is some(name) { not has_name(text, name) }
  }
}

// A rule about saved data has to allow for a call that runs out of memory.
spec fn has_name(text: Text, name: Text) -> Bool {
  Wording.of(text) returns _
    and Name.of(name) returns _
    and Wording.of(text).mentions(Name.of(name)) returns _
    and Wording.of(text).mentions(Name.of(name))
}

spec fn Published.is_worded(self) -> Bool {
  Wording.of(@text) returns _ and identical(@wording, Wording.of(@text))
}

spec fn cover(texts: [Text], db: State) -> Bool {
  every id: Text {
    (if db.houses.row(id) is some(house) { texts.has(house.name) })
      and if db.events.row(id) is some(event) {
        texts.has(event.details.name) and texts.has(event.details.location)
      }
  }
}

spec fn are_all_of(published: [Published], db: State) -> Bool {
  cover(published.map(it => it.text), db) and every it in published { it.is_worded() }
}
