// The dialogs that add an event, draw its heats and edit one.
import editing { Draft }
import widgets/combobox { Option }
import ../../share/heats { Lanes, fewest_children, heat_count }
import ../../src/draws
import ../../src/events { Details, Event, Kind }
import ../../src/progress { Progress }
import ./classes { class_names }
import ./event_parts { kind_label }
import ./form_dialog { FormDialog }
import ./layout { Field }
import ./searching

pub view NewEvent(on.close) {
  var draft = Draft<Details>.blank()

  <FormDialog
    title="New event"
    edits={edit @draft}
    key={1}
    on.submit={
      _ = await Server.events.add(form)
      on.close()
    }
    on.close={on.close()}
  >
    <EventFields details={edit @draft}/>
  </FormDialog>
}

pub view EventEditor(saved: Event, on.close) {
  var draft = Draft.of(saved.details)

  <FormDialog
    title="Edit event"
    edits={edit @draft}
    key={saved.id}
    on.submit={
      await Server.events.update(saved.id, form)
      on.close()
    }
    on.close={on.close()}
  >
    <EventFields details={edit @draft}/>
  </FormDialog>
}

pub view NewDraw(on.close) {
  var draft = Draft<Details>.blank()
  var chosen = List<Option>()
  var search = ""
  var lanes: Lanes? = 8
  live roster = Server.progress.everyone()
  live options = class_names(@roster else [])
    .filter(name => searching.finds(@search, name))
    .map(name => Option { value: name, label: name })
  live members =
    (@roster else []).filter(row => @chosen.any(it => it.value == row.child.class_name))

  <FormDialog
    title="New draw"
    edits={edit @draft}
    key={1}
    on.submit={
      await Server.draws.add(form)
      on.close()
    }
    on.close={on.close()}
  >
    <EventFields details={edit @draft}/>
    <div class="stack" style.gap=".375rem">
      <label for="classes">"Classes"</label>
      <combobox.MultiSelect
        id="classes"
        name="classes"
        chosen={@chosen}
        options={@options}
        on.search={@search = value}
        on.change={@chosen = value}
      />
    </div>
    <Field label="Lanes" name="lanes" inputmode="numeric" value={edit @lanes} required/>
    <p role="status"><b>{preview(@members, @lanes)}</b></p>
  </FormDialog>
}

fn preview(members: [Progress], lanes: Lanes?) -> Text {
  if members.is_empty() { return "Choose one or more classes." }
  here = members.count(row => not row.child.is_away)
  if here < fewest_children {
    return "{here.with_noun("child is", "children are")} here, which is too few."
  }

  count = heat_count(here, lanes else return "{here} children, who need from 3 to 12 lanes.")
  left_out = if here == members.size { "" } else { ", leaving out {members.size - here} away" }
  "{here} children in {count.with_noun("heat", "heats")}{left_out}."
}

view EventFields(edit details: Draft<Details>) {
  <Field
    label="Name"
    value={edit @details.name}
    placeholder="Grade 3 sack race"
    required
    autofocus
  />
  <label>
    "Kind"
    <select value={edit @details.kind}>
      for kind in Kind.all key kind { <option value={kind}>{kind_label(kind)}</option> }
    </select>
  </label>
  <Field label="Start time (optional)" type="time" value={edit @details.starts}/>
  <Field label="Location (optional)" value={edit @details.location}/>
  <p class="muted">"Families see all of this on the scoreboard, so leave out children's names."</p>
}
