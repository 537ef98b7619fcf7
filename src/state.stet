// What the server saves, and the rules that it follows. Rows are held in memory, and each change is
// synced to a log on disk before the reply is sent.
import time
import server/members
import server/private_rows { Private }
import server/saved_state
import server/store
import ../share/finishing { Order }
import ./children { adds_no_namesakes }
import ./publishing { reveals_nobody }
import ./roles { Role }
import ./rules/one_finish_per_draw
import ./rules/one_line_up_per_draw
import ./spelling

// A form shows the message that follows each `where`.
pub type UserName = Text
  where not it.is_blank() and it.char_count() <= 100, "Enter a name of up to 100 characters."

pub type HouseName = Text
  where not it.is_blank() and it.char_count() <= 24, "Enter a name of up to 24 characters."

pub type Color = red | orange | yellow | green | teal | blue | purple | pink

pub data House { name: HouseName, color: Color }

pub type ChildName = Text
  where not it.is_blank() and it.char_count() <= 60, "Enter a name of up to 60 characters."

pub type ClassName = Text
  where not it.is_blank() and it.char_count() <= 24, "Enter a class of up to 24 characters."

// A child's name is kept apart from this row, so that scoring never has to touch it.
pub data Child { class_name: ClassName, house_id: Text, is_away: Bool = false }

pub data ChildIndexes { house: store.Index<Text>, class_key: store.Index<Text> }

pub ChildIndexes is store.Indexes<Text, Child> {
  fn add_keys(edit self, _id: Text, child: Child) {
    @house.add(child.house_id)
    @class_key.add(spelling.key(child.class_name))
  }
}

pub type EventName = Text
  where not it.is_blank() and it.char_count() <= 60, "Enter a name of up to 60 characters."

pub type Location = Text where it.char_count() <= 40, "Enter a location of up to 40 characters."
pub type EventKind = race | throw

// All of this is public.
pub data EventDetails {
  name: EventName,
  kind: EventKind = :race,
  starts: time.TimeOfDay? = none,
  location: Location = "",
}

pub type Reason = Text
  where not it.is_blank() and it.char_count() <= 200, "Say why, in up to 200 characters."

pub type Happening = entered | cleared | confirmed | corrected(Reason) | reopened
pub data Step { what: Happening, staff_id: Text, at: Moment }

// Points are never saved. They're worked out from the confirmed orders, so they can't fall behind.
pub data Event {
  details: EventDetails,
  order: Order = [],
  is_confirmed: Bool = false,
  history: List<Step> = [],
  draw_id: Text? = none,  // Heats that were drawn together share this.
}

// An event that was added by hand is like a draw of one heat.
pub fn draw_of(id: Text, event: Event) -> Text { event.draw_id else id }

pub spec fn share_a_draw(one: Event, other: Event) -> Bool {
  one.draw_id is not none and one.draw_id == other.draw_id
}

pub type Stage = to_run | to_confirm | confirmed

pub fn Event.stage(self) -> Stage {
  if @is_confirmed { :confirmed } else if @order.is_empty() { :to_run } else { :to_confirm }
}

// This stays true when the event is reopened, until a new field day wipes its history.
pub fn Event.has_been_confirmed(self) -> Bool { @history.any(step => step.what is :confirmed) }

pub fn Event.has_finisher(self, child_id: Str) -> Bool {
  @order.any(finisher => finisher.child_id == child_id)
}

pub fn Event.finisher_ids(self) -> List<Text> {
  claim every finisher in @order { result.has(finisher.child_id) }

  @order.map(finisher => finisher.child_id)
}

pub data LineUpIndexes { event: store.Index<Text> }

pub LineUpIndexes is store.Indexes<(Text, Text), Text> {
  fn add_keys(edit self, _spot: (Text, Text), event_id: Text) { @event.add(event_id) }
}

// Each table's key is an id, or two.
pub type State {
  pub names: store.Table<Text, UserName> = store.Table(),  // of the staff
  pub houses: store.Table<Text, House> = store.Table(),
  pub children: store.Table<Text, Child, store.InMemory, ChildIndexes> = store.Table(),
  pub child_names: store.Table<Text, Private<ChildName>> = store.Table(),
  pub events: store.Table<Text, Event> = store.Table(),

  // From a child and a draw to the event that they're lined up in. So there's no way to save a
  // child in two heats of one draw.
  pub line_ups: store.Table<(Text, Text), Text, store.InMemory, LineUpIndexes> = store.Table(),
}

pub State is store.Tables

pub fn is_a_finisher(events: store.Table<Text, Event>, child_id: Str) -> Bool {
  events.all().values().any(event => event.has_finisher(child_id))
}

pub const database = saved_state.Database<State>.new()

// Users sign in with an email address that they've shown is theirs. Their session is in a cookie.
pub const store_options: saved_state.Options = saved_state.Options {
  members: members.Options {
    token_transport: :cookie,
    names: :confirmed_emails,
    // This lets one head judge remove another who has left.
    top_role: Role.head_judge.rank(),
  },
}

pub State is saved_state.Stored {
  keeps_members = true
  keeps_jobs = true
  staff_role = Role.teacher.rank()  // The lowest rank for an export that takes `Staff`.

  // This runs after every change, whichever mutation, job or sign-up made it. If a rule is broken,
  // nothing is saved. Each `proved require` also has `stet prove` show that no mutation tries to.
  fn rules(before: State, after: State, edit tx: saved_state.Tx) {
    // A new table won't compile until it's listed here.
    State { names, houses, children, child_names, events, line_ups } = after
    is_staff = tx.role >= Role.teacher.rank()
    is_head_judge = tx.role >= Role.head_judge.rank()

    names_stay = names.all_changes(before.names, (_, _, _) => false)
    kept_names = tx.keeps_rule("only the head judge names the staff", is_head_judge or names_stay)
    proved require kept_names

    houses_stay = houses.all_changes(before.houses, (_, _, _) => false)
    kept_houses =
      tx.keeps_rule("only the head judge sets up the houses", is_head_judge or houses_stay)
    proved require kept_houses

    roster_stays = children.all_changes(before.children, (_, _, _) => false)
      and child_names.all_changes(before.child_names, (_, _, _) => false)
    kept_roster = tx.keeps_rule("only staff change the roster", is_staff or roster_stays)
    proved require kept_roster

    // Otherwise a teacher could change who won a confirmed event, or which house its points go to.
    stay_who_they_are = child_names.all_old_rows(before.child_names, _ => false)
      and children.all_changes(before.children, (_, old_child, new_child) => {
        was = old_child else return true
        new_child is some(now) and now.house_id == was.house_id and now.class_name == was.class_name
      })

    kept_children = tx.keeps_rule(
      "only the head judge renames, moves or removes a child",
      is_head_judge or stay_who_they_are,
    )
    proved require kept_children

    events_stay = events.all_changes(before.events, (_, _, _) => false)
    kept_events = tx.keeps_rule("only staff change events", is_staff or events_stay)
    proved require kept_events

    none_confirmed = events.all_new_values(
      before.events,
      event => event.is_confirmed,
      is_confirmed => not is_confirmed,
    )
    kept_confirming =
      tx.keeps_rule("only the head judge confirms an event", is_head_judge or none_confirmed)
    proved require kept_confirming

    confirmed_stay = events.all_old_rows(before.events, event => not event.is_confirmed)
    kept_confirmed = tx.keeps_rule(
      "only the head judge changes a confirmed event",
      is_head_judge or confirmed_stay,
    )
    proved require kept_confirmed

    histories_only_grow = events.all_changes(before.events, (_, old_event, new_event) => {
      was = old_event else return true
      not was.has_been_confirmed()
        or (new_event is some(now) and now.history.starts_with(was.history))
    })

    kept_histories = tx.keeps_rule(
      "only the head judge removes or rewrites the history of an event that has been confirmed",
      is_head_judge or histories_only_grow,
    )
    proved require kept_histories

    line_ups_stay = line_ups.all_changes(before.line_ups, (_, _, _) => false)
    kept_line_ups = tx.keeps_rule("only staff change line-ups", is_staff or line_ups_stay)
    proved require kept_line_ups

    confirmed_line_ups_stay = line_ups.all_old_rows(
      before.line_ups,
      id => events.get(id)?.is_confirmed != true,
    )
      and line_ups.all_new_values(
        before.line_ups,
        id => id,
        id => events.get(id)?.is_confirmed != true,
      )
    kept_confirmed_line_ups = tx.keeps_rule(
      "only the head judge changes a confirmed event's line-up",
      is_head_judge or confirmed_line_ups_stay,
    )
    proved require kept_confirmed_line_ups

    // The rest are proved and never run, as the first two would need a second way to read names.
    // Only a test can skip the proof, as package.stet says.
    if tx.skips_proof { return }

    // No change gives a class the same name twice.
    proved require adds_no_namesakes(before, after)

    // No change leaves a child's name in a text that visitors see, unless it was there already.
    proved require reveals_nobody(before, after)

    // No change puts a child in the orders of two heats of one draw, or in the line-ups of two.
    proved require one_finish_per_draw.is_kept(before, after)
    proved require one_line_up_per_draw.is_kept(before, after)
  }

  // These run after every change too, and a new release tests them on the rows that it starts with.
  fn invariants(before: State, after: State, edit checks: saved_state.Checks) {
    State { houses, children, child_names, events, line_ups, .. } = after

    in_a_house = children.all_new_values(
      before.children,
      child => child.house_id,
      id => houses.has(id),
    )
      and houses.all_changes(before.houses, (id, _, _) => {
        houses.has(id) or children.count_by(it => it.house, id) == 0
      })

    kept_in_a_house = checks.keeps_rule("every child is in a house that exists", in_a_house)
    proved require kept_in_a_house

    are_named = children.all_changes(
      before.children,
      (id, _, _) => children.has(id) == child_names.has(id),
    )
      and child_names.all_changes(
        before.child_names,
        (id, _, _) => children.has(id) == child_names.has(id),
      )
    kept_named = checks.keeps_rule("a child's name comes and goes with the child", are_named)
    proved require kept_named

    on_the_roster = events.all_new_values(
      before.events,
      event => event.order,
      order => order.all(finisher => children.has(finisher.child_id)),
    )
      and children.all_changes(
        before.children,
        (id, _, _) => children.has(id) or not is_a_finisher(events, id),
      )
    kept_finishers = checks.keeps_rule("every finisher is on the roster", on_the_roster)
    proved require kept_finishers

    lined_up_from_roster = line_ups.all_changes(
      before.line_ups,
      (spot, _, event_id) => event_id is none or children.has(spot.0),
    )
      and children.all_changes(
        before.children,
        (id, _, _) => children.has(id) or line_ups.count_under(id) == 0,
      )
    kept_lined_up =
      checks.keeps_rule("everyone who is lined up is on the roster", lined_up_from_roster)
    proved require kept_lined_up

    one_finish_per_draw.guard(before, after, edit checks)
    one_line_up_per_draw.guard(before, after, edit checks)
  }
}
