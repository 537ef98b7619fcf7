// The dialogs that add an event and edit one.
import editing { Draft }
import widgets/dialog
import ../../src/events { Details, Event, Kind }
import ./event_parts { kind_label }
import ./layout { Field }

pub view NewEvent(on.close) {
  var draft = Draft<Details>.blank()

  <dialog.Dialog aria-label="New event" on.close={on.close()}>
    <form
      edits={edit @draft}
      key={1}
      on.submit={
        _ = await Server.events.add(form)
        on.close()
      }
    >
      <h2>"New event"</h2>
      <EventFields details={edit @draft} on.cancel={on.close()}/>
    </form>
  </dialog.Dialog>
}

pub view EventEditor(saved: Event, on.close) {
  var draft = Draft.of(saved.details)

  <dialog.Dialog aria-label="Edit event" on.close={on.close()}>
    <form
      edits={edit @draft}
      key={saved.id}
      on.submit={
        await Server.events.update(saved.id, form)
        on.close()
      }
    >
      <h2>"Edit event"</h2>
      <EventFields details={edit @draft} on.cancel={on.close()}/>
    </form>
  </dialog.Dialog>
}

view EventFields(edit details: Draft<Details>, on.cancel) {
  <Field
    label="Name"
    value={edit @details.name}
    placeholder="Grade 3 sack race"
    required
    autofocus
  />
  <label>
    "Kind"
    <select value={edit @details.kind}>
      for kind in Kind.all key kind { <option value={kind}>{kind_label(kind)}</option> }
    </select>
  </label>
  <Field label="Start time (optional)" type="time" value={edit @details.starts}/>
  <Field label="Location (optional)" value={edit @details.location}/>
  <p class="muted">"Families see all of this on the scoreboard, so leave out children's names."</p>
  <footer>
    <button type="button" on.click={on.cancel()}>"Cancel"</button>
    <button class="primary">"Save"</button>
  </footer>
}
