// The dialogs that add children and edit one. What's typed in them isn't stored on the device.
import editing { Draft }
import ../../src/children { Child, Details }
import ../../src/houses { House }
import ./form_dialog { FormDialog }
import ./layout { Field }

pub view NewChildren(all_houses: List<House>, on.close) {
  <FormDialog
    title="New children"
    save_label="Add to the roster"
    needs_answer={true}
    data-never-store=""
    on.submit={
      await Server.children.add(form)
      on.close()
    }
    on.close={on.close()}
  >
    <Field label="Their class" name="class_name" placeholder="3B" required autofocus/>
    <label>
      "Their house"
      <select name="house_id" required>
        <option value="">"Choose a house"</option>
        for house in all_houses { <option value={house.id}>{house.name}</option> }
      </select>
    </label>
    <label>
      "Names, one on each line"
      <textarea name="names" style.min-height="9rem" autocomplete="off" required></textarea>
    </label>
  </FormDialog>
}

pub view ChildEditor(child: Child, all_houses: List<House>, on.close) {
  var draft =
    Draft.of(Details { name: child.name, class_name: child.class_name, house_id: child.house.id })

  <FormDialog
    title="Edit child"
    data-never-store=""
    edits={edit @draft}
    key={child.id}
    on.submit={
      await Server.children.update(child.id, form)
      on.close()
    }
    on.close={on.close()}
  >
    <Field label="Name" value={edit @draft.name} autocomplete="off" required autofocus/>
    <Field label="Class" value={edit @draft.class_name} required/>
    <label>
      "House"
      <select value={edit @draft.house_id}>
        for house in all_houses { <option value={house.id}>{house.name}</option> }
      </select>
    </label>
    <p class="muted">"A child who changes house takes their points with them."</p>
  </FormDialog>
}
