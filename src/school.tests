// Small schools for scenes to start from.
import calls { Edit, Seen }
import time
import server/scenarios { TestClient }
import ../share/finishing { Finisher, Order }
import ../share/heats { Lanes }
import ./account { head_judge }
import ./children { Child, NameList }
import ./draws
import ./events { Event }
import ./houses
import ./line_ups
import ./people
import ./progress
import ./results
import ./sheet
import ./state { ClassName, Color, HouseName }

pub data School { judge: TestClient, teacher: TestClient }

// It has a head judge and a teacher called Tess, and nothing else.
pub fn School.empty() -> School {
  School { judge: head_judge(), teacher: people.teacher("Tess") }
}

//          3A          4B
//   Foxes  Ada, Ben    Esme
//   Owls   Cleo, Dev   Finn
pub fn School.new() -> School {
  school = School.empty()
  school.add_house("Foxes", :red)
  school.add_house("Owls", :blue)
  school.add_children("Ben\nAda", "3A", "Foxes")
  school.add_children("Finn", "4B", "Owls")
  school.add_children("Cleo\nDev", "3A", "Owls")
  school.add_children("Esme", "4B", "Foxes")
  school
}

//         3A
//   Red   Ada King, Ben Shaw, Cleo Diaz
pub fn School.red_only() -> School {
  school = School.empty()
  school.add_house("Red", :red)
  school.add_children("Ada King\nBen Shaw\nCleo Diaz", "3A", "Red")
  school
}

//         3A                                       3B
//   Red   Ada King, Ben Shaw, Cleo Diaz, Dev Rao
//   Blue  Esme Cole, Finn Wood, Gus Hart           Hana Ito
pub fn School.red_and_blue() -> School {
  school = School.red_only()
  school.add_house("Blue", :blue)
  school.add_children("Dev Rao", "3A", "Red")
  school.add_children("Esme Cole\nFinn Wood\nGus Hart", "3A", "Blue")
  school.add_children("Hana Ito", "3B", "Blue")
  school
}

pub fn School.add_house(self, name: HouseName, color: Color) {
  _ = @judge.send(Server.houses.add(houses.Details { name, color }))
}

pub fn School.house_id(self, name: Str) -> Text {
  found = @judge.send(Server.houses.list()).first_where(house => house.name == name)
  found?.id else panic("there's no such house")
}

pub fn School.add_children(self, names: NameList, class_name: ClassName, house: Str) {
  @teacher.send(Server.children.add(names, class_name, @house_id(house)))
}

pub fn School.program(self) -> List<Event> { @judge.send(Server.events.list()) }

pub fn School.roster(self) -> List<Child> {
  @judge.send(Server.progress.everyone()).map(it => it.child)
}

// A first name is enough.
pub fn School.child(self, name: Str) -> Child {
  found = @roster().first_where(child => child.name == name or child.name.starts_with("{name} "))
  found else panic("there's no such child")
}

pub fn School.set_away(self, name: Str, is_away: Bool) {
  @teacher.send(Server.children.set_away(@child(name).id, is_away))
}

pub fn School.event(self, id: Str) -> Event { @judge.send(Server.sheet.of_event(id)).event }

// Reads an order such as "Ada Ben =Cleo", in which Cleo is tied with Ben.
pub fn School.order(self, names: Str) -> Order {
  var order = List<Finisher>()
  for word in names.words() {
    order.push(Finisher { child_id: @child(word.replace("=", "")).id, is_tied: word.has('=') })
  }

  order
}

pub fn School.change(self, id: Str, names: Str) -> Edit<Order> {
  Edit.of(@event(id).order, @order(names))
}

pub fn School.enter(self, id: Str, names: Str) {
  _ = @teacher.send(Server.results.enter(id, @change(id, names)))
}

// This and the next two add an event, take it as far as their names say, and return its id.
pub fn School.planned(self, name: Str, starts: Str = "") -> Text {
  @teacher.send(Server.events.add(events.Details { name, starts: time.TimeOfDay.parse(starts) }))
}

pub fn School.entered(self, name: Str, names: Str) -> Text {
  id = @planned(name)
  @enter(id, names)
  id
}

pub fn School.confirmed(self, name: Str, names: Str) -> Text {
  id = @entered(name, names)
  @confirm(id)
  id
}

pub fn School.confirm(self, id: Str) { @judge.send(Server.results.confirm(Seen.of(@event(id)))) }

pub fn School.line_up(self, id: Str, names: Str) {
  for name in names.words() { @judge.send(Server.line_ups.add(id, @child(name).id)) }
}

// The first names in an event's line-up, as in "Ada Ben".
pub fn School.lined_up(self, id: Str) -> Text {
  @teacher.send(Server.line_ups.of_event(id)).map(child => Text(child.name.cut(' ').0)).join(" ")
}

// Returns the ids of the new heats, in the program's order.
pub fn School.drawn(self, name: Str, classes: List<ClassName>, lanes: Lanes) -> List<Text> {
  before = @program()
  @teacher.send(Server.draws.add(events.Details { name }, classes, lanes))
  @program().filter(event => not before.has(event)).map(event => event.id)
}

// Draws two heats in the red and blue school, and moves the children into known ones.
pub fn School.sack_race(self) -> (Text, Text) {
  [first, second] = @drawn("Sack race", ["3A"], 4) else panic("seven children make two heats")
  @line_up(first, "Ada Ben Esme Finn")
  @line_up(second, "Cleo Dev Gus")
  (first, second)
}
