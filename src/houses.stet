// The school's standing teams.
import server/backend { User }
import ./state { Color, HouseName, State }

pub data House { key id: Text, name: HouseName, color: Color }

fn shown(id: Str, saved: state.House) -> House {
  House { id, name: saved.name, color: saved.color }
}

export query list(_user: User, db: State) -> List<House> {
  db.houses.all().map(row => shown(row.key(), row.value()))
}
