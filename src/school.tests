// A small school for scenes to start from.
//
//          3A          4B
//   Foxes  Ada, Ben    Eve
//   Owls   Cleo, Dev   Finn
import server/scenarios { TestClient }
import ./account { head_judge }
import ./children { Child }
import ./houses
import ./people

pub data School { judge: TestClient, teacher: TestClient, foxes: Text, owls: Text }

pub fn School.new() -> School {
  judge = head_judge()
  foxes = judge.send(Server.houses.add(houses.Details { name: "Foxes", color: :red }))
  owls = judge.send(Server.houses.add(houses.Details { name: "Owls", color: :blue }))
  judge.send(Server.children.add("Ben\nAda", "3A", foxes))
  judge.send(Server.children.add("Finn", "4B", owls))
  judge.send(Server.children.add("Cleo\nDev", "3A", owls))
  judge.send(Server.children.add("Eve", "4B", foxes))
  School { judge, teacher: people.teacher("Tess"), foxes, owls }
}

pub fn School.roster(self) -> List<Child> { @judge.send(Server.children.list()) }

pub fn School.child(self, name: Str) -> Child {
  @roster().first_where(child => child.name == name) else panic("there's no such child")
}
