// A small school for scenes to start from.
//
//          3A          4B
//   Foxes  Ada, Ben    Esme
//   Owls   Cleo, Dev   Finn
import calls { Edit, Seen }
import time
import server/scenarios { TestClient }
import ../share/finishing { Finisher, Order }
import ../share/heats { Lanes }
import ./account { head_judge }
import ./children { Child }
import ./draws
import ./events { Event }
import ./houses
import ./line_ups
import ./people
import ./progress
import ./results
import ./sheet
import ./state { ClassName }

pub data School { judge: TestClient, teacher: TestClient, foxes: Text, owls: Text }

pub fn School.new() -> School {
  judge = head_judge()
  foxes = judge.send(Server.houses.add(houses.Details { name: "Foxes", color: :red }))
  owls = judge.send(Server.houses.add(houses.Details { name: "Owls", color: :blue }))
  judge.send(Server.children.add("Ben\nAda", "3A", foxes))
  judge.send(Server.children.add("Finn", "4B", owls))
  judge.send(Server.children.add("Cleo\nDev", "3A", owls))
  judge.send(Server.children.add("Esme", "4B", foxes))
  School { judge, teacher: people.teacher("Tess"), foxes, owls }
}

// An even smaller school, with three children in one house.
pub fn School.red_only() -> School {
  judge = head_judge()
  red = judge.send(Server.houses.add(houses.Details { name: "Red", color: :red }))
  judge.send(Server.children.add("Ada King\nBen Shaw\nCleo Diaz", "3A", red))
  School { judge, teacher: people.teacher("Tess"), foxes: red, owls: red }
}

//         3A                     3B
//   Red   Ada, Ben, Cleo, Dev
//   Blue  Esme, Finn, Gus        Hana
pub fn School.red_and_blue() -> School {
  school = School.red_only()
  blue = school.judge.send(Server.houses.add(houses.Details { name: "Blue", color: :blue }))
  school.judge.send(Server.children.add("Dev Rao", "3A", school.foxes))
  school.judge.send(Server.children.add("Esme Cole\nFinn Wood\nGus Hart", "3A", blue))
  school.judge.send(Server.children.add("Hana Ito", "3B", blue))
  School { ..school, owls: blue }
}

pub fn School.program(self) -> List<Event> { @judge.send(Server.events.list()) }

pub fn School.roster(self) -> List<Child> {
  @judge.send(Server.progress.everyone()).map(it => it.child)
}

// A first name is enough.
pub fn School.child(self, name: Str) -> Child {
  found = @roster().first_where(child => child.name == name or child.name.starts_with("{name} "))
  found else panic("there's no such child")
}

pub fn School.set_away(self, name: Str, is_away: Bool) {
  @teacher.send(Server.children.set_away(@child(name).id, is_away))
}

pub fn School.event(self, id: Str) -> Event { @judge.send(Server.sheet.of_event(id)).event }

// Reads an order such as "Ada Ben =Cleo", in which Cleo is tied with Ben.
pub fn School.order(self, names: Str) -> Order {
  var order = List<Finisher>()
  for word in names.words() {
    order.push(Finisher { child_id: @child(word.replace("=", "")).id, is_tied: word.has('=') })
  }

  order
}

pub fn School.change(self, id: Str, names: Str) -> Edit<Order> {
  Edit.of(@event(id).order, @order(names))
}

pub fn School.enter(self, id: Str, names: Str) {
  _ = @teacher.send(Server.results.enter(id, @change(id, names)))
}

// This and the next two add an event, take it as far as their names say, and return its id.
pub fn School.planned(self, name: Str, starts: Str = "") -> Text {
  @teacher.send(Server.events.add(events.Details { name, starts: time.TimeOfDay.parse(starts) }))
}

pub fn School.entered(self, name: Str, names: Str) -> Text {
  id = @planned(name)
  @enter(id, names)
  id
}

pub fn School.confirmed(self, name: Str, names: Str) -> Text {
  id = @entered(name, names)
  @confirm(id)
  id
}

pub fn School.confirm(self, id: Str) { @judge.send(Server.results.confirm(Seen.of(@event(id)))) }

pub fn School.line_up(self, id: Str, names: Str) {
  for name in names.words() { @judge.send(Server.line_ups.add(id, @child(name).id)) }
}

// The first names in an event's line-up, as in "Ada Ben".
pub fn School.lined_up(self, id: Str) -> Text {
  @teacher.send(Server.line_ups.of_event(id)).map(child => Text(child.name.cut(' ').0)).join(" ")
}

// Returns the ids of the new heats, in the program's order.
pub fn School.drawn(self, name: Str, classes: List<ClassName>, lanes: Lanes) -> List<Text> {
  before = @program()
  @teacher.send(Server.draws.add(events.Details { name }, classes, lanes))
  @program().filter(event => not before.has(event)).map(event => event.id)
}

// Draws two heats in the red and blue school, and moves the children into known ones.
pub fn School.sack_race(self) -> (Text, Text) {
  [first, second] = @drawn("Sack race", ["3A"], 4) else panic("seven children make two heats")
  @line_up(first, "Ada Ben Esme Finn")
  @line_up(second, "Cleo Dev Gus")
  (first, second)
}
