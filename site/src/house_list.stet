// Where the head judge adds, edits and removes houses.
import calls
import editing { Draft }
import widgets/dialog
import ../../src/houses { Color, Details, House }
import ../../src/set_up { Team }
import ./form_dialog { FormDialog }
import ./house_tag { HouseTag }
import ./layout { Field }

pub view HouseList(teams: List<Team>) {
  live free_color = Color.all.first_where(color => teams.all(team => team.house.color != color))
  var is_adding = false

  <section>
    <header>
      <h2>"Houses"</h2>
      <button class="primary" disabled={@free_color is none} on.click={@is_adding = true}>
        "Add a house"
      </button>
    </header>
    if teams.is_empty() { <p class="empty">"There are no houses yet."</p> }
    <ul class="list">
      for team in teams key team.house.id { <HouseRow house={team.house} size={team.size}/> }
    </ul>
    if @is_adding {
      <NewHouse color={@free_color else :red} on.close={@is_adding = false}/>
    }
  </section>
}

view HouseRow(house: House, size: Int) {
  live decision = calls.deciding_on(house)
  var is_editing = false

  <li>
    <div>
      <b><HouseTag house={house}/></b>
      <small class="house-size">{size.with_noun("child", "children")}</small>
    </div>
    <button class="small" aria-label="Edit {house.name}" on.click={@is_editing = true}>
      "Edit"
    </button>
    <button
      class="small"
      aria-label="Remove {house.name}"
      on.click={
        if await dialog.confirm(
          "Remove {house.name}?",
          accept: "Remove house",
          is_destructive: true,
        ) {
          await Server.houses.remove(@decision.seen)
        }
      }
    >
      "Remove"
    </button>
    if @is_editing {
      <HouseEditor house={house} on.close={@is_editing = false}/>
    }
  </li>
}

view NewHouse(color: Color, on.close) {
  var draft = Draft<Details>.blank().preset((edit new) => new.color.set(color))

  <FormDialog
    title="New house"
    edits={edit @draft}
    key={1}
    on.submit={
      _ = await Server.houses.add(form)
      on.close()
    }
    on.close={on.close()}
  >
    <HouseFields house={edit @draft}/>
  </FormDialog>
}

view HouseEditor(house: House, on.close) {
  var draft = Draft.of(Details { name: house.name, color: house.color })

  <FormDialog
    title="Edit house"
    edits={edit @draft}
    key={house.id}
    on.submit={
      await Server.houses.update(house.id, form)
      on.close()
    }
    on.close={on.close()}
  >
    <HouseFields house={edit @draft}/>
  </FormDialog>
}

view HouseFields(edit house: Draft<Details>) {
  <Field label="Name" value={edit @house.name} required autofocus/>
  <fieldset name="color" class="swatches">
    <legend>"Color"</legend>
    for color in Color.all key color {
      <label>
        <input type="radio" value={color} checked={edit @house.color}/>
        <span class="house-tag house-{color.name}">{color.name}</span>
      </label>
    }
  </fieldset>
}
