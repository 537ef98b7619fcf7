// The schools that scenes start from, and the helpers that act on them through the server. A helper
// fails if it's refused, as in `expect school.delete(id, by: :teacher) fails e`. So write a call
// out only for what no helper does, such as sending it late or at the same time as another.
import calls { Edit, Seen }
import time
import server/scenarios { TestClient, anonymous }
import ../share/finishing { Finisher, Order }
import ../share/heats { Lanes }
import ./account { head_judge }
import ./board
import ./children { Child, NameList }
import ./draws
import ./events { Event }
import ./houses
import ./line_ups
import ./people
import ./progress
import ./results
import ./set_up { Clearing, Contents }
import ./sheet
import ./state { ClassName, Color, EventName, HouseName, Reason }

pub data School { judge: TestClient, teacher: TestClient }
pub type Who = judge | teacher

pub fn School.person(self, who: Who) -> TestClient {
  if who is :judge { @judge } else { @teacher }
}

// ## The schools

// It has a head judge and a teacher called Tess, and nothing else.
pub fn School.empty() -> School {
  School { judge: head_judge(), teacher: people.teacher("Tess") }
}

//          3A          4B
//   Foxes  Ada, Ben    Esme
//   Owls   Cleo, Dev   Finn
pub fn School.new() -> School {
  school = School.empty()
  school.add_house("Foxes", :red)
  school.add_house("Owls", :blue)
  school.add_children("Ben\nAda", "3A", "Foxes")
  school.add_children("Finn", "4B", "Owls")
  school.add_children("Cleo\nDev", "3A", "Owls")
  school.add_children("Esme", "4B", "Foxes")
  school
}

//         3A
//   Red   Ada King, Ben Shaw, Cleo Diaz
pub fn School.red_only() -> School {
  school = School.empty()
  school.add_house("Red", :red)
  school.add_children("Ada King\nBen Shaw\nCleo Diaz", "3A", "Red")
  school
}

//         3A                                       3B
//   Red   Ada King, Ben Shaw, Cleo Diaz, Dev Rao
//   Blue  Esme Cole, Finn Wood, Gus Hart           Hana Ito
pub fn School.red_and_blue() -> School {
  school = School.red_only()
  school.add_house("Blue", :blue)
  school.add_children("Dev Rao", "3A", "Red")
  school.add_children("Esme Cole\nFinn Wood\nGus Hart", "3A", "Blue")
  school.add_children("Hana Ito", "3B", "Blue")
  school
}

// ## Houses and children

pub fn School.add_house(self, name: HouseName, color: Color) {
  _ = @judge.send(Server.houses.add(houses.Details { name, color }))
}

pub fn School.house_id(self, name: Str) -> Text {
  found = @judge.send(Server.houses.list()).first_where(house => house.name == name)
  found?.id else panic("there's no such house")
}

pub fn School.add_children(self, names: NameList, class_name: ClassName, house: Str) {
  @teacher.send(Server.children.add(names, class_name, @house_id(house)))
}

pub fn School.roster(self) -> List<Child> {
  @judge.send(Server.progress.everyone()).map(it => it.child)
}

// A first name is enough.
pub fn School.child(self, name: Str) -> Child {
  found = @roster().first_where(child => child.name == name or child.name.starts_with("{name} "))
  found else panic("there's no such child")
}

pub fn School.set_away(self, name: Str, is_away: Bool) {
  @teacher.send(Server.children.set_away(@child(name).id, is_away))
}

// What the head judge's form for editing a child starts with.
pub fn School.details_of(self, name: Str) -> children.Details {
  child = @child(name)
  children.Details { name: child.name, class_name: child.class_name, house_id: child.house.id }
}

pub fn School.remove_child(self, name: Str) {
  @judge.send(Server.children.remove(Seen.of(@child(name))))
}

// ## Events

pub fn School.program(self) -> List<Event> { @judge.send(Server.events.list()) }

pub fn School.event(self, id: Str) -> Event { @judge.send(Server.sheet.of_event(id)).event }

// This and the next two add an event, take it as far as their names say, and return its id.
pub fn School.planned(self, name: Str, starts: Str = "") -> Text {
  @teacher.send(Server.events.add(events.Details { name, starts: time.TimeOfDay.parse(starts) }))
}

pub fn School.entered(self, name: Str, names: Str) -> Text {
  id = @planned(name)
  @enter(id, names)
  id
}

pub fn School.confirmed(self, name: Str, names: Str) -> Text {
  id = @entered(name, names)
  @confirm(id)
  id
}

pub fn School.rename(self, id: Str, name: EventName, by: Who = :teacher) {
  renaming = Edit.of(@event(id).details, events.Details { name })
  _ = @person(by).send(Server.events.update(id, renaming))
}

pub fn School.delete(self, id: Str, by: Who = :judge) {
  @person(by).send(Server.events.remove(Seen.of(@event(id))))
}

// ## Results

// Reads an order such as "Ada Ben =Cleo", in which Cleo is tied with Ben.
pub fn School.order(self, names: Str) -> Order {
  var order = List<Finisher>()
  for word in names.words() {
    order.push(Finisher { child_id: @child(word.replace("=", "")).id, is_tied: word.has('=') })
  }

  order
}

pub fn School.change(self, id: Str, names: Str) -> Edit<Order> {
  Edit.of(@event(id).order, @order(names))
}

pub fn School.enter(self, id: Str, names: Str, by: Who = :teacher) {
  _ = @person(by).send(Server.results.enter(id, @change(id, names)))
}

pub fn School.confirm(self, id: Str) { @judge.send(Server.results.confirm(Seen.of(@event(id)))) }

pub fn School.correct(self, id: Str, names: Str, reason: Reason = "Photo", by: Who = :judge) {
  _ = @person(by).send(Server.results.correct(id, @change(id, names), reason))
}

pub fn School.reopen(self, id: Str, by: Who = :judge) {
  @person(by).send(Server.results.reopen(Seen.of(@event(id))))
}

// What a visitor is sent, as in "1 Foxes 15".
pub fn totals() -> List<Text> {
  anonymous()
    .send(Server.board.current()).standings
    .map(it => "{it.place} {it.house.name} {it.total}")
}

// ## Line-ups and draws

pub fn School.line_up(self, id: Str, names: Str) {
  for name in names.words() { @judge.send(Server.line_ups.add(id, @child(name).id)) }
}

// The first names in an event's line-up, as in "Ada Ben".
pub fn School.lined_up(self, id: Str) -> Text {
  @teacher.send(Server.line_ups.of_event(id)).map(child => Text(child.name.cut(' ').0)).join(" ")
}

// Returns the ids of the new heats, in the program's order.
pub fn School.drawn(self, name: Str, classes: List<ClassName>, lanes: Lanes) -> List<Text> {
  before = @program()
  @teacher.send(Server.draws.add(events.Details { name }, classes, lanes))
  @program().filter(event => not before.has(event)).map(event => event.id)
}

// Draws two heats in the red and blue school, and moves the children into known ones.
pub fn School.sack_race(self) -> (Text, Text) {
  [first, second] = @drawn("Sack race", ["3A"], 4) else panic("seven children make two heats")
  @line_up(first, "Ada Ben Esme Finn")
  @line_up(second, "Cleo Dev Gus")
  (first, second)
}

// ## Starting over

// What the head judge sees now, for a request that's to be out of date when it's sent.
pub fn School.seen_contents(self) -> Seen<Contents> {
  Seen.of(@judge.send(Server.set_up.overview()).contents)
}

pub fn School.start_over(self, clearing: Clearing) {
  @judge.send(Server.set_up.start_over(@seen_contents(), clearing))
}
