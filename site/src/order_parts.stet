// How the order editor is laid out. Nothing here saves anything.
import drafts
import ../../share/finishing { Finisher }
import ../../src/progress { Progress }
import ./child_picker { ChildPicker }
import ./layout { Field }
import ./order_list { OrderList }

// The tiles, beside the list and then the form.
pub view OrderLayout(
  roster: List<Progress>,
  lined_up: Set<Text>,
  order: List<Finisher>,
  on.change: List<Finisher>,
  children: view(),
) {
  <div class="editor">
    <ChildPicker roster={roster} lined_up={lined_up} order={order} on.change={on.change(value)}/>
    <div class="card stack">
      <h2>"Finishing order"</h2>
      // This is outside the form, which drops every press while it's waiting for the server.
      <OrderList roster={roster} order={order} on.change={on.change(value)}/>
      children()
    </div>
  </div>
}

pub view NotAllSaved() {
  <p class="alert warning" role="alert">
    "The changes that you made while that was being sent aren't saved yet. Send the order again."
  </p>
}

pub view ReasonField() {
  <Field
    label="Reason for the correction"
    name="reason"
    autocomplete="off"
    data-never-store=""
    required
  />
}

// Autosave holds back the changes made after a save whose reply was lost, until it's told.
pub view LostReplyHint() {
  if drafts.all.any(it => it.has_form and it.status is :may_be_saved) {
    <p>"To get back any changes that you made after sending it, choose “It wasn't saved”."</p>
  }
}

pub view SubmitButton(is_correction: Bool, is_empty: Bool, began_empty: Bool) {
  <button class="primary" disabled={is_empty and began_empty}>
    if is_correction {
      "Save correction"
    } else if is_empty and not began_empty {
      "Clear the order"
    } else {
      "Submit result"
    }
  </button>
}
