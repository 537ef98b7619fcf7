// What the server saves. Rows are held in memory, and each change is synced to a log on disk before
// the reply is sent. The end of this file lists the rules that every change has to keep.
import time
import server/members
import server/private_rows { Private }
import server/saved_state
import server/store
import ../share/finishing { Order }
import ./children { adds_no_namesakes }
import ./publishing { reveals_nobody }
import ./roles { Role }
import ./rules/one_finish_per_draw
import ./rules/one_line_up_per_draw
import ./rules/permissions
import ./rules/roster
import ./spelling

// A form shows the message that follows each `where`.
pub type UserName = Text
  where not it.is_blank() and it.char_count() <= 100, "Enter a name of up to 100 characters."

pub type HouseName = Text
  where not it.is_blank() and it.char_count() <= 24, "Enter a name of up to 24 characters."

pub type Color = red | orange | yellow | green | teal | blue | purple | pink

pub data House { name: HouseName, color: Color }

pub type ChildName = Text
  where not it.is_blank() and it.char_count() <= 60, "Enter a name of up to 60 characters."

pub type ClassName = Text
  where not it.is_blank() and it.char_count() <= 24, "Enter a class of up to 24 characters."

// A child's name is kept apart from this row, so that scoring never has to touch it.
pub data Child { class_name: ClassName, house_id: Text, is_away: Bool = false }

pub data ChildIndexes { house: store.Index<Text>, class_key: store.Index<Text> }

pub ChildIndexes is store.Indexes<Text, Child> {
  fn add_keys(edit self, _id: Text, child: Child) {
    @house.add(child.house_id)
    @class_key.add(spelling.class_or_house_key(child.class_name))
  }
}

pub type EventName = Text
  where not it.is_blank() and it.char_count() <= 60, "Enter a name of up to 60 characters."

pub type Location = Text where it.char_count() <= 40, "Enter a location of up to 40 characters."
pub type EventKind = race | throw

// All of this is public.
pub data EventDetails {
  name: EventName,
  kind: EventKind = :race,
  starts: time.TimeOfDay? = none,
  location: Location = "",
}

pub type Reason = Text
  where not it.is_blank() and it.char_count() <= 200, "Say why, in up to 200 characters."

pub type Happening = entered | cleared | confirmed | corrected(Reason) | reopened
pub data Step { what: Happening, staff_id: Text, at: Moment }

// Points are never saved. They're worked out from the confirmed orders, so they can't fall behind.
pub data Event {
  details: EventDetails,
  order: Order = [],
  is_confirmed: Bool = false,
  history: List<Step> = [],
  draw_id: Text? = none,  // Heats that were drawn together share this.
}

// An event that was added by hand is like a draw of one heat.
pub fn draw_of(id: Text, event: Event) -> Text { event.draw_id else id }

pub spec fn share_a_draw(one: Event, other: Event) -> Bool {
  one.draw_id is not none and one.draw_id == other.draw_id
}

pub type Stage = to_run | to_confirm | confirmed

pub fn Event.stage(self) -> Stage {
  if @is_confirmed { :confirmed } else if @order.is_empty() { :to_run } else { :to_confirm }
}

// This stays true when the event is reopened, until a new field day wipes its history.
pub fn Event.has_been_confirmed(self) -> Bool { @history.any(step => step.what is :confirmed) }

pub fn Event.has_finisher(self, child_id: Str) -> Bool {
  @order.any(finisher => finisher.child_id == child_id)
}

pub fn Event.finisher_ids(self) -> List<Text> {
  claim every finisher in @order { result.has(finisher.child_id) }

  @order.map(finisher => finisher.child_id)
}

pub data LineUpIndexes { event: store.Index<Text> }

pub LineUpIndexes is store.Indexes<(Text, Text), Text> {
  fn add_keys(edit self, _spot: (Text, Text), event_id: Text) { @event.add(event_id) }
}

// Each table's key is an id, or two.
pub type State {
  pub names: store.Table<Text, UserName> = store.Table(),  // of the staff
  pub houses: store.Table<Text, House> = store.Table(),
  pub children: store.Table<Text, Child, store.InMemory, ChildIndexes> = store.Table(),
  pub child_names: store.Table<Text, Private<ChildName>> = store.Table(),
  pub events: store.Table<Text, Event> = store.Table(),

  // From a child and a draw to the event that they're lined up in. So there's no way to save a
  // child in two heats of one draw.
  pub line_ups: store.Table<(Text, Text), Text, store.InMemory, LineUpIndexes> = store.Table(),
}

pub State is store.Tables

pub const database = saved_state.Database<State>.new()

// Users sign in with an email address that they've shown is theirs. Their session is in a cookie.
pub const store_options: saved_state.Options = saved_state.Options {
  members: members.Options {
    token_transport: :cookie,
    names: :confirmed_emails,
    // This lets one head judge remove another who has left.
    top_role: Role.head_judge.rank(),
  },
}

pub State is saved_state.Stored {
  keeps_members = true
  keeps_jobs = true
  staff_role = Role.teacher.rank()  // The lowest rank for an export that takes `Staff`.

  // This runs after every change, whichever mutation, job or sign-up made it. If a guard finds a
  // rule broken, nothing is saved. Each `proved require`, here or in a guard, also has `stet prove`
  // show that no mutation tries to break it.
  fn rules(before: State, after: State, edit tx: saved_state.Tx) {
    // A new table won't compile until it's listed here, and it then needs a guard.
    State { names: _, houses: _, children: _, child_names: _, events: _, line_ups: _ } = after
    permissions.guard_set_up(before, after, edit tx)
    permissions.guard_roster(before, after, edit tx)
    permissions.guard_events(before, after, edit tx)
    permissions.guard_histories(before, after, edit tx)
    permissions.guard_line_ups(before, after, edit tx)

    // These four are proved and never run. Only a test can skip the proof, as package.stet says.
    if tx.skips_proof { return }

    // The two about names have no guard, which would need a second way to read names.
    proved require adds_no_namesakes(before, after)
    proved require reveals_nobody(before, after)

    // The two about heats are of all the rows, where their guards below look at those that changed.
    proved require one_finish_per_draw.is_kept(before, after)
    proved require one_line_up_per_draw.is_kept(before, after)
  }

  // These run after every change too, and a new release tests them on the rows that it starts with.
  fn invariants(before: State, after: State, edit checks: saved_state.Checks) {
    roster.guard_houses(before, after, edit checks)
    roster.guard_finishers(before, after, edit checks)
    roster.guard_line_ups(before, after, edit checks)
    one_finish_per_draw.guard(before, after, edit checks)
    one_line_up_per_draw.guard(before, after, edit checks)

    // Keep one rule here. Stet only passes the guards' proofs on to the mutations through a
    // function that has a `proved require` of its own.
    State { children, child_names, .. } = after
    are_named = children.all_changes(
      before.children,
      (id, _, _) => children.has(id) == child_names.has(id),
    )
      and child_names.all_changes(
        before.child_names,
        (id, _, _) => children.has(id) == child_names.has(id),
      )
    kept_named = checks.keeps_rule("a child's name comes and goes with the child", are_named)
    proved require kept_named
  }
}
