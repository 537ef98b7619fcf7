// Entering a finishing order, or correcting one. The draft is kept on the device until it's saved,
// since a field's signal is poor and a race can't be run again. It holds ids, and no names.
import drafts
import editing { Draft }
import router
import ../../share/finishing { Finisher }
import ../../src/events { Event }
import ../../src/progress { Progress }
import ../../src/results
import ../../src/sheet
import ./child_picker { ChildPicker }
import ./layout { Field, Shell }
import ./order_list { OrderList, SavedOrder }

view OrderScreen(id: Text) at "/events/{id}/order" in Shell {
  live page = await Server.sheet.of_event(id)
  live roster = await Server.progress.everyone()

  <title>"Finishing order · {@page.event.details.name}"</title>
  <hgroup>
    <h1>{@page.event.details.name}</h1>
    match @page.event.details.kind {
      :race => <p>"Tap the children in the order that they cross the line."</p>
      :throw => <p>"Tap the children in order, starting with the best throw."</p>
    }
  </hgroup>
  if @page.allowed.is_empty() {
    <p class="alert warning" role="alert">
      "This event has been confirmed. Ask the head judge if it needs correcting."
    </p>
  }
  <OrderEditor saved={@page.event} roster={@roster} is_correction={@page.allowed.has(:correct)}/>
}

view OrderEditor(saved: Event, roster: List<Progress>, is_correction: Bool) {
  var draft = Draft.of(saved.order)
  live order: List<Finisher> = @draft.filter_map(finisher => finisher.value())

  <div class="editor">
    <ChildPicker roster={roster} order={@order} on.change={@draft.set(value)}/>
    <form
      class="card"
      edits={edit @draft}
      key={saved.id}
      on.submit={
        if is_correction {
          await Server.results.correct(saved.id, form)
        } else {
          await Server.results.enter(saved.id, form)
        }

        router.return_to("/events/{saved.id}")
      }
    >
      <h2>"Finishing order"</h2>
      <OrderList roster={roster} order={@order} on.change={@draft.set(value)}/>
      if not saved.order.is_empty() and saved.order != @order {
        <SavedOrder roster={roster} order={saved.order}/>
      }
      if is_correction {
        <Field
          label="Reason for the correction"
          name="reason"
          autocomplete="off"
          data-never-store=""
          required
        />
      }
      <drafts.Autosave name="order"/>
      <footer>
        <button
          type="button"
          on.click={
            form.reset()
            router.return_to("/events/{saved.id}")
          }
        >
          "Cancel"
        </button>
        <button class="primary" disabled={@order.is_empty() and saved.order.is_empty()}>
          if is_correction {
            "Save correction"
          } else if @order.is_empty() and not saved.order.is_empty() {
            "Clear the order"
          } else {
            "Submit result"
          }
        </button>
      </footer>
    </form>
  </div>
}
