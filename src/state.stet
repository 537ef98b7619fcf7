// What the server saves, and the rules that it follows. Rows are held in memory, and each change is
// synced to a log on disk before the reply is sent.
import server/members
import server/saved_state
import server/store
import ./roles { Role }

// A form shows the message that follows each `where`.
pub type UserName = Text
  where not it.is_blank() and it.char_count() <= 100, "Enter a name of up to 100 characters."

pub type HouseName = Text
  where not it.is_blank() and it.char_count() <= 24, "Enter a name of up to 24 characters."

pub type Color = red | orange | yellow | green | teal | blue | purple | pink

pub data House { name: HouseName, color: Color }

pub type State {
  // By user id. Show these to others, and not email addresses.
  pub names: store.Table<Text, UserName> = store.Table(),
  pub houses: store.Table<Text, House> = store.Table(),  // by id
}

pub State is store.Tables

pub const database = saved_state.Database<State>.new()

// Users sign in with an email address that they've shown is theirs. Their session is in a cookie.
pub const store_options: saved_state.Options = saved_state.Options {
  members: members.Options {
    token_transport: :cookie,
    names: :confirmed_emails,
    // This lets one head judge remove another who has left.
    top_role: Role.head_judge.rank(),
  },
}

pub State is saved_state.Stored {
  keeps_members = true
  keeps_jobs = true
  staff_role = Role.teacher.rank()  // The lowest rank for an export that takes `Staff`.

  // This runs after every change, whichever mutation, job or sign-up made it. If a rule is broken,
  // nothing is saved. Each `proved require` also has `stet prove` show that no mutation tries to.
  fn rules(before: State, after: State, edit tx: saved_state.Tx) {
    // A new table won't compile until it's listed here.
    State { names, houses } = after
    is_head_judge = tx.role >= Role.head_judge.rank()

    names_stay = names.all_changes(before.names, (_, _, _) => false)
    kept_names = tx.keeps_rule("only the head judge names the staff", is_head_judge or names_stay)
    proved require kept_names

    houses_stay = houses.all_changes(before.houses, (_, _, _) => false)
    kept_houses =
      tx.keeps_rule("only the head judge sets up the houses", is_head_judge or houses_stay)
    proved require kept_houses
  }
}
