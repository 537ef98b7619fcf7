// Entering a finishing order, or correcting one. The draft is kept on the device until it's saved,
// since a field's signal is poor and a race can't be run again. It holds ids, and no names.
import calls { CallError }
import drafts
import editing { Draft }
import router
import widgets/dialog
import ../../share/finishing { Finisher, Order }
import ../../src/events { Details }
import ../../src/line_ups
import ../../src/progress { Progress }
import ../../src/results
import ./child_picker { ChildPicker }
import ./layout { Field, Shell }
import ./order_list { OrderList, SavedOrder }

view OrderScreen(id: Text) at "/events/{id}/order" in Shell {
  live found = await Server.events.find(id)
  live roster = await Server.progress.everyone()
  live line_up = await Server.line_ups.of_event(id)

  if @found is some(found) {
    <Heading details={found.event.details} is_locked={found.allowed.is_empty()}/>
  } else {
    <title>"Deleted event"</title>
    <h1>"Deleted event"</h1>
    <p class="alert warning" role="alert">
      "This event has been deleted. If you need this order, note it down before you leave."
    </p>
  }
  <OrderEditor
    id={id}
    saved={@found?.event.order else []}
    roster={@roster}
    lined_up={Set.of(@line_up.map(child => child.id))}
    is_correction={@found?.allowed.has(:correct) == true}
  />
}

view Heading(details: Details, is_locked: Bool) {
  <title>"Finishing order · {details.name}"</title>
  <hgroup>
    <h1>{details.name}</h1>
    match details.kind {
      :race => <p>"Tap the children in the order that they cross the line."</p>
      :throw => <p>"Tap the children in order, starting with the best throw."</p>
    }
  </hgroup>
  if is_locked {
    <p class="alert warning" role="alert">
      "This event has been confirmed. Ask the head judge if it needs correcting."
    </p>
  }
}

view OrderEditor(
  id: Text,
  saved: Order,
  roster: List<Progress>,
  lined_up: Set<Text>,
  is_correction: Bool,
) {
  // The order that the taps build on. It doesn't follow `saved`, or a tap on a child whom someone
  // else had just entered would take them out. The server refuses a save if it's out of date.
  var base = saved
  var draft = Draft.of(@base)
  var is_partly_saved = false
  live order: List<Finisher> = @draft.filter_map(finisher => finisher.value())

  // Returns if someone else has saved the very order that was sent, and otherwise fails.
  fn ask_which_to_keep(refusal: CallError, sent: List<Finisher>) {
    if refusal.code != "changed_elsewhere" { fail refusal }
    theirs = (await Server.events.find(id))?.event.order else fail refusal
    if @order == @base { offer_back(@order) }
    @base = theirs
    if theirs != sent { fail refusal }
  }

  // When its base changes, a form that has been edited asks which to keep. Any other just follows.
  action offer_back(mine: List<Finisher>) {
    skip if running

    question = "Someone else has saved a different order"
    if await dialog.confirm(question, accept: "Keep mine", decline: "Use theirs") {
      @draft.set(copy mine)
    }
  }

  <div class="editor">
    <ChildPicker roster={roster} lined_up={lined_up} order={@order} on.change={@draft.set(value)}/>
    <div class="card stack">
      <h2>"Finishing order"</h2>
      // This is outside the form, which drops every press while it's waiting for the server.
      <OrderList roster={roster} order={@order} on.change={@draft.set(value)}/>
      <form
        edits={edit @draft}
        key={id}
        on.submit={
          sent = @order
          {
            if is_correction {
              await Server.results.correct(id, form)
            } else {
              await Server.results.enter(id, form)
            }
          } catch e {
            await ask_which_to_keep(e, sent)
          }

          @base = sent
          @is_partly_saved = @order != sent
          if @is_partly_saved { return }
          form.reset()
          router.return_to("/events/{id}")
        }
      >
        if @is_partly_saved and @order != @base {
          <p class="alert warning" role="alert">
            "The changes that you made while that was being sent aren't saved yet. Send the order again."
          </p>
        }
        if not saved.is_empty() and saved != @order {
          <SavedOrder roster={roster} order={saved}/>
        }
        if is_correction {
          <Field
            label="Reason for the correction"
            name="reason"
            autocomplete="off"
            data-never-store=""
            required
          />
        }
        <drafts.Autosave name="order"/>
        // Autosave holds back the changes made after a save whose reply was lost, until it's told.
        if drafts.all.any(it => it.has_form and it.status is :may_be_saved) {
          <p>"To get back any changes that you made after sending it, choose “It wasn't saved”."</p>
        }
        <footer>
          <button
            type="button"
            on.click={
              form.reset()
              router.return_to("/events/{id}")
            }
          >
            "Cancel"
          </button>
          <button class="primary" disabled={@order.is_empty() and @base.is_empty()}>
            if is_correction {
              "Save correction"
            } else if @order.is_empty() and not @base.is_empty() {
              "Clear the order"
            } else {
              "Submit result"
            }
          </button>
        </footer>
      </form>
    </div>
  </div>
}
