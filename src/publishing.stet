// Keeps children's names out of the texts that visitors see, which are the names of houses and
// events, and locations. Whichever comes second is refused, the child or the text, so the board
// never has to read a name.
import calls
import server/backend { Staff }
import ./access
import ./mentions { Name, Wording }
import ./state { EventDetails, State }

pub fn check_event(staff: Staff, db: State, details: EventDetails) {
  (title, location) = (Wording.of(details.name), Wording.of(details.location))
  for name in roster(staff, db) {
    // Only an event's name is searched for a possessive, since places have names like "St Mary's".
    if title.mentions(name) or title.has_possessive_of(name) { fail has_a_name("name") }
    if location.mentions(name) { fail has_a_name("location") }
  }
}

pub fn check_house(staff: Staff, db: State, house_name: Str) {
  title = Wording.of(house_name)
  if roster(staff, db).any(name => title.mentions(name)) { fail has_a_name("name") }
}

fn roster(staff: Staff, db: State) -> List<Name> {
  db.child_names.all().keys().map(id => Name.of(access.child_name(staff, db, id)))
}

fn has_a_name(field: Str) -> calls.CallError {
  calls.invalid("This has a child's name in it, and families would see it.", field: field)
}

pub type Published { text: Text, wording: Wording }

pub fn all(db: State) -> List<Published> {
  program = db.events.all().values()
  texts = db.houses.all().values().map(house => Text(house.name))
    + program.map(event => Text(event.details.name))
    + program.map(event => Text(event.details.location))
  texts.map(text => Published { text, wording: Wording.of(text) })
}

pub fn check_child(published: [Published], child_name: Str) {
  name = Name.of(child_name)
  if published.first_where(it => it.wording.mentions(name)) is some(found) {
    fail calls.invalid(
      "Families can see “{found.text}”, which has the name {child_name} in it. Change that first, or add a surname."
    )
  }
}
