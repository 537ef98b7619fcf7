// Drawing an event's heats, and deleting them together. Each is an ordinary event, which starts
// with a line-up.
import calls { Seen }
import unicode
import server/backend { After, Staff, Tx }
import ../share/heats { Lanes, fewest_children }
import ./access
import ./dealing { Entrant }
import ./events { Details }
import ./publishing
import ./state { ClassName, Event, EventName, State }

// Picking a seed needs a port, which a transaction can't use. So Draw's `save` is the transaction.
export mutation add(
  _staff: Staff,
  details: Details,
  classes: List<ClassName>,
  lanes: Lanes,
) -> After<Draw, ()> {
  After(Draw { details, classes, lanes, seed: Random.bytes(8).load_le64(0) })
}

data Draw { details: Details, classes: List<ClassName>, lanes: Lanes, seed: u64 }

Draw is backend.Change {
  fn save(self, staff: Staff, edit db: State, edit tx: Tx) {
    // A draw changes nobody's points or turns.
    claim every id: Text {
      if (old db).events.row(id) is some(event) {
        db.events.row(id) == event
      } else {
        db.events.row(id)?.order.is_empty() != false
      }
    }

    entrants = entrants_in(db, @classes)
    if entrants.size < fewest_children {
      fail calls.invalid("A draw needs at least two children who aren't away.", field: "classes")
    }

    dealt = dealing.into_heats(entrants, @lanes, @seed)
    program = details_of_heats(@details, dealt.size)
    publishing.check_events(staff, db, program)
    draw_id = tx.new_id()
    for at, details in program {
      id = tx.new_id()  // Later ids sort last, which keeps heat 10 after heat 9.
      db.events.insert(id, Event { details, draw_id })
      line_up(edit db, dealt[at], draw_id, id)
    }
  }
}

fn line_up(edit db: State, heat: [Entrant], draw_id: Text, event_id: Text) {
  claim every spot: (Text, Text) {
    if spot.1 == draw_id and heat.any(it => it.child_id == spot.0) {
      db.line_ups.row(spot) == event_id
    } else {
      db.line_ups.row(spot) == (old db).line_ups.row(spot)
    }
  }

  for entrant in heat { db.line_ups.insert((entrant.child_id, draw_id), event_id) }
}

// Classes go by their exact names, as on the page, so that this is who its preview counted.
fn entrants_in(db: State, classes: [ClassName]) -> List<Entrant> {
  claim every one in result {
    is_chosen(db, classes, one.child_id) and db.children.row(one.child_id)?.house_id == one.house_id
  }

  claim every id: Text {
    if is_chosen(db, classes, id) { result.any(one => one.child_id == id) }
  }

  claim every j in 0..result.size {
    every i in 0..j { result[i].child_id != result[j].child_id }
  }

  var entrants = List<Entrant>()
  roster = db.children.all().to_list()
  for at, (child_id, child) in roster {
    invariant every one in entrants {
      every i in at..roster.size { one.child_id != roster[i].0 }
    }

    if child.is_away or not classes.has(child.class_name) { continue }
    entrants.push(Entrant { child_id, house_id: child.house_id })
  }

  entrants
}

spec fn is_chosen(db: State, classes: [ClassName], id: Text) -> Bool {
  db.children.row(id) is some(child) and classes.has(child.class_name) and not child.is_away
}

fn details_of_heats(shared: Details, count: Size) -> List<Details> {
  if count == 1 { return [shared] }
  var program = List<Details>()
  for at in 0..count {
    name = EventName.of("{unicode.trim(shared.name)}, heat {at + 1}") else fail calls.invalid(
      "Shorten this, so that it's up to 60 characters with “, heat {count}” added.",
      field: "name",
    )

    program.push(Details { ..shared, name })
  }

  program
}

// ## Deleting a whole draw

const fewest_heats = 2

// What staff are asked about. It has no line-ups, so a change to one doesn't stop the deletion.
pub data Deletion { draw_id: Text, heats: List<events.Event> }

// The page is sent this, so that it offers only what the server would allow.
pub fn may_delete(staff: Staff, db: State, heat: Event) -> Bool {
  heats = heats_of(db, heat.draw_id else return false)
  heats.size >= fewest_heats and not heats.any(((_, it)) => access.bars_deleting_draw(staff, it))
}

export query deletion(staff: Staff, db: State, heat_id: Text) -> Deletion {
  draw_id = state.draw_of(heat_id, access.event(db, heat_id))
  heats = heats_of(db, draw_id)
  access.check_may_delete_draw(staff, heats)
  check_has_several(heats)
  shown(draw_id, heats)
}

export mutation remove(staff: Staff, edit db: State, seen: Seen<Deletion>) {
  // All of the heats go or none does, and no other event, line-up or table changes.
  claim if fails { identical(db, old db) }
  claim identical(db, State { ..old db, events: db.events, line_ups: db.line_ups })
  claim if succeeds {
    every id: Text {
      db.events.row(id)
        == if is_heat_of(old db, seen.value.draw_id, id) { none } else { (old db).events.row(id) }
    }
  }

  claim if succeeds {
    every spot: (Text, Text) {
      if (old db).line_ups.row(spot) is some(id) and is_heat_of(old db, seen.value.draw_id, id) {
        db.line_ups.row(spot) is none
      } else {
        db.line_ups.row(spot) == (old db).line_ups.row(spot)
      }
    }
  }

  // Nobody loses an event or a result that they weren't asked about.
  claim every id: Text {
    if (old db).events.row(id) is some(was) and db.events.row(id) is none {
      seen.value.heats.any(
        heat => heat.id == id
          and heat.details == was.details
          and heat.order == was.order
          and heat.revision == was.history.size
      )
    }
  }

  // Nothing is deleted if one of the heats that they were asked about has gone.
  claim if succeeds {
    every heat in seen.value.heats { is_heat_of(old db, seen.value.draw_id, heat.id) }
  }

  draw_id = seen.value.draw_id
  heats = heats_of(db, draw_id)
  if heats.is_empty() { fail calls.not_found("That draw has already been deleted.") }
  access.check_may_delete_draw(staff, heats)
  seen.check_unchanged(
    shown(draw_id, heats),
    message: "This draw has changed since you were asked, so nothing was deleted.",
  )
  check_has_several(heats)
  for at, (id, _) in heats {
    invariant every other: Text {
      db.events.row(other)
        == if heats[..at].any(it => it.0 == other) { none } else { (old db).events.row(other) }
    }

    invariant every spot: (Text, Text) {
      if (old db).line_ups.row(spot) is some(other) and heats[..at].any(it => it.0 == other) {
        db.line_ups.row(spot) is none
      } else {
        db.line_ups.row(spot) == (old db).line_ups.row(spot)
      }
    }

    events.take_off_program(edit db, id)
  }
}

spec fn is_heat_of(db: State, draw_id: Text, id: Text) -> Bool {
  db.events.row(id) is some(event) and event.draw_id == draw_id
}

fn heats_of(db: State, draw_id: Text) -> List<(Text, Event)> {
  claim every id: Text { result.any(it => it.0 == id) == is_heat_of(db, draw_id, id) }
  claim every heat in result { db.events.row(heat.0) == heat.1 }

  db.events.all().to_list().filter(((_, event)) => event.draw_id == draw_id)
}

fn shown(draw_id: Text, heats: [(Text, Event)]) -> Deletion {
  Deletion { draw_id, heats: heats.map(((id, heat)) => events.shown(id, heat)) }
}

// Otherwise a teacher could delete a lone event that has been run, by calling it a draw.
fn check_has_several(heats: [(Text, Event)]) {
  if heats.size < fewest_heats {
    fail calls.invalid("This event has no other heats to delete with it.")
  }
}
