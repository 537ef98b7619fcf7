// The school's standing teams.
import calls { Edit, Seen }
import fields
import server/backend { Staff, Tx }
import ./access
import ./publishing
import ./spelling
import ./state { HouseName, State }

pub type Color = state.Color

pub data Details { name: HouseName, color: Color }
pub data House { key id: Text, name: HouseName, color: Color }

pub House is fields.Fields

fn shown(id: Str, saved: state.House) -> House {
  House { id, name: saved.name, color: saved.color }
}

// The houses, in the order that they were added.
pub fn all(db: State) -> List<House> {
  db.houses.all().to_list().map(((id, house)) => shown(id, house))
}

pub fn find(db: State, id: Str) -> House {
  shown(id, db.houses.get(id) else fail calls.not_found("That house has been removed."))
}

pub fn of_child(db: State, child: state.Child) -> House {
  shown(child.house_id, db.houses.get(child.house_id) else panic("every child is in a house"))
}

export query list(_staff: Staff, db: State) -> List<House> { all(db) }

export mutation add(staff: Staff, edit db: State, edit tx: Tx, details: Details) -> Text {
  access.check_head_judge(staff, "set up the houses")
  id = tx.new_id()
  _ = save(staff, edit db, id, details)
  id
}

export mutation update(staff: Staff, edit db: State, id: Text, change: Edit<Details>) -> Details {
  access.check_head_judge(staff, "set up the houses")
  house = find(db, id)
  save(staff, edit db, id, change.over(Details { name: house.name, color: house.color }))
}

export mutation remove(staff: Staff, edit db: State, seen: Seen<House>) {
  access.check_head_judge(staff, "set up the houses")
  house = find(db, seen.value.id)
  seen.check_unchanged(house)
  if db.children.count_by(it => it.house, house.id) > 0 {
    fail calls.invalid(
      "There are still children in {house.name}. Move them to another house first."
    )
  }

  db.houses.remove(house.id)
}

fn save(staff: Staff, edit db: State, id: Str, details: Details) -> Details {
  publishing.check_house(staff, db, details.name)
  for other in all(db).filter(house => house.id != id) {
    if spelling.class_or_house_key(other.name) == spelling.class_or_house_key(details.name) {
      fail calls.invalid("There's already a house called {other.name}.", field: "name")
    }

    if other.color == details.color {
      fail calls.invalid("That color is taken by {other.name}.", field: "color")
    }
  }

  db.houses.put(id, state.House { name: details.name, color: details.color })
  details
}
