// Saving the order that's on the screen. Its draft is kept on the device until it's saved, since a
// field's signal is poor and a race can't be run again. It holds ids, and no names.
//
// A submit has four endings, and only the first leaves the screen:
// 1. The order is saved, or someone else has just saved the same one.
// 2. It's saved, but was changed during the wait, so it needs another press.
// 3. Someone else has saved a different order, so the person is asked which to keep.
// 4. It's refused, or never arrives, and the form says so.
import calls { CallError }
import drafts
import editing { Draft }
import router
import widgets/dialog
import ../../share/finishing { Finisher, Order }
import ../../src/events
import ../../src/progress { Progress }
import ../../src/results
import ./order_list { SavedOrder }
import ./order_parts { LostReplyHint, NotAllSaved, OrderLayout, ReasonField, SubmitButton }

// `saved` is the server's order, which follows other people's changes.
pub view OrderEditor(
  id: Text,
  saved: Order,
  roster: List<Progress>,
  lined_up: Set<Text>,
  is_correction: Bool,
) {
  // The order that the taps build on. It doesn't follow `saved`, or a tap on a child whom someone
  // else had just entered would take them out. The server refuses a save if it's out of date.
  var base = saved

  // The order on the screen. `tapped` is just the draft as a plain list.
  var draft = Draft.of(@base)
  live tapped: List<Finisher> = @draft.filter_map(finisher => finisher.value())
  var changed_during_save = false

  // Fails for endings 3 and 4, which stops the submit. It returns only if `sent` is what's saved.
  fn settle(refusal: CallError, sent: List<Finisher>) {
    if refusal.code != "changed_elsewhere" { fail refusal }
    theirs = (await Server.events.find(id))?.event.order else fail refusal

    // When its base moves, the form itself asks which to keep, but only if it has been edited. One
    // that hasn't would take their order without a word, so that question is ours to ask.
    is_edited = @tapped != @base
    if not is_edited { ask_whether_to_restore(@tapped) }
    @base = theirs
    if theirs != sent { fail refusal }
  }

  // By the time that this is answered, the screen has their order.
  action ask_whether_to_restore(mine: List<Finisher>) {
    skip if running

    question = "Someone else has saved a different order"
    if await dialog.confirm(question, accept: "Keep mine", decline: "Use theirs") {
      // Stet makes this copy either way, and warns that it may be slow unless it's written out.
      @draft.set(copy mine)
    }
  }

  // Later taps build on what was saved. Returns true for ending 1, and false for ending 2.
  fn record_save(sent: List<Finisher>) -> Bool {
    @base = sent
    @changed_during_save = @tapped != sent
    not @changed_during_save
  }

  fn leave() { router.return_to("/events/{id}") }

  <OrderLayout roster={roster} lined_up={lined_up} order={@tapped} on.change={@draft.set(value)}>
    <form
      edits={edit @draft}
      key={id}
      on.submit={
        sent = @tapped
        {
          if is_correction {
            await Server.results.correct(id, form)
          } else {
            await Server.results.enter(id, form)
          }
        } catch refusal {
          await settle(refusal, sent)
        }

        is_all_saved = record_save(sent)
        if is_all_saved {
          form.reset()
          leave()
        }
      }
    >
      if @changed_during_save and @tapped != @base { <NotAllSaved/> }
      if not saved.is_empty() and saved != @tapped { <SavedOrder roster={roster} order={saved}/> }
      if is_correction { <ReasonField/> }
      <drafts.Autosave name="order"/>
      <LostReplyHint/>
      <footer>
        <button
          type="button"
          on.click={
            form.reset()
            leave()
          }
        >
          "Cancel"
        </button>
        <SubmitButton
          is_correction={is_correction}
          is_empty={@tapped.is_empty()}
          began_empty={@base.is_empty()}
        />
      </footer>
    </form>
  </OrderLayout>
}
