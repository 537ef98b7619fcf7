// Who hasn't had a turn yet, class by class.
import icons { Icon }
import ../../src/children { Child }
import ../../src/line_ups
import ../../src/progress { Progress }
import ./classes { ClassSelect, class_names, in_chosen_class }
import ./event_picker { EventPicker }
import ./house_tag { HouseAndClass, HouseTag }
import ./layout { Shell }

fn has_had_turn(row: Progress) -> Bool { row.participation is :had_turn }
fn is_waiting(row: Progress) -> Bool { row.participation is :waiting }
fn is_absent(row: Progress) -> Bool { row.participation is :absent }

view TurnsScreen() at "/turns" in Shell {
  live roster = await Server.progress.everyone()
  live next_events = await Server.line_ups.next_events()
  live shown = in_chosen_class(@roster)
  live marked_away = @shown.filter(row => row.child.is_away)
  var lining_up: Child? = none

  <title>"Turns"</title>
  <header>
    <hgroup>
      <h1>"Who needs a turn?"</h1>
      <p>"A child leaves this list as soon as they're in a finishing order."</p>
    </hgroup>
    <div><ClassSelect roster={@roster}/></div>
  </header>
  <dl class="stats figures">
    <div><dt>"Still waiting"</dt><dd>"{@shown.count(is_waiting)}"</dd></div>
    <div><dt>"Had a turn"</dt><dd>"{@shown.count(has_had_turn)}"</dd></div>
    <div><dt>"Away"</dt><dd>"{@shown.count(is_absent)}"</dd></div>
  </dl>
  <section>
    <h2>"Still waiting, by class"</h2>
    if @roster.is_empty() {
      <p class="empty">"There are no children on the roster yet."</p>
    }
    <div class="classes">
      for name in class_names(@shown) {
        members = @shown.filter(row => row.child.class_name == name)
        waiting = members.filter(is_waiting)
          .map(row => Waiting { child: row.child, next_event: @next_events.get(row.child.id) })
        <ClassCard
          name={name}
          done={members.count(has_had_turn)}
          waiting={waiting}
          on.line_up={@lining_up = value}
        />
      }
    </div>
  </section>
  if not @marked_away.is_empty() { <Absences rows={@marked_away}/> }
  if @lining_up is some(child) {
    <EventPicker child={child} on.close={@lining_up = none}/>
  }
}

data Waiting { child: Child, next_event: Text? }

view ClassCard(name: Str, done: Int, waiting: List<Waiting>, on.line_up: Child) {
  live here = done + waiting.size

  <article class="card stack">
    <header class="row">
      <h3>{name}</h3><span class="end muted tally">"{done} of {@here} had a turn"</span>
    </header>
    <progress aria-label="Turns in {name}" value={done} max={max(1, @here)}></progress>
    if @here == 0 {
      <p class="muted">"The whole class is away."</p>
    } else if waiting.is_empty() {
      <p class="row success"><Icon name={icons.party_popper}/>"Everyone has had a turn!"</p>
    }
    <ul class="list waiting">
      for row in waiting.sorted_by(it => it.next_event is not none) key row.child.id {
        <WaitingRow
          child={row.child}
          next_event={row.next_event}
          on.line_up={on.line_up(row.child)}
        />
      }
    </ul>
  </article>
}

view WaitingRow(child: Child, next_event: Text?, on.line_up) {
  <li>
    <div>
      <a class="quiet" href="/children/{child.id}">{child.name}</a>
      <small><HouseTag house={child.house}/></small>
      <small class="next" class.warning={next_event is none}>
        {next_event else "No event to come"}
      </small>
    </div>
    <span class="buttons">
      if next_event is none {
        <button class="small" aria-label="Line up {child.name}" on.click={on.line_up()}>
          "Line up"
        </button>
      }
      <button
        class="small"
        aria-label="Mark {child.name} away"
        on.click={await Server.children.set_away(child.id, true)}
      >
        "Mark away"
      </button>
    </span>
  </li>
}

view Absences(rows: List<Progress>) {
  <section>
    <h2>"Away today"</h2>
    <ul class="list absent">
      for row in rows key row.child.id {
        child = row.child
        <li>
          <div>
            <b>{child.name}</b><small><HouseAndClass child={child}/></small>
          </div>
          if has_had_turn(row) { <span class="badge">"Had a turn"</span> }
          <button
            class="small"
            aria-label="Mark {child.name} here"
            on.click={await Server.children.set_away(child.id, false)}
          >
            "Mark here"
          </button>
        </li>
      }
    </ul>
  </section>
}
