// One event: its finishing order, line-up and history, and the head judge's decisions about it.
import calls { Seen }
import icons { Icon }
import router
import widgets/dialog
import widgets/menus
import widgets/toasts
import ../../src/draws
import ../../src/events { Action, Event }
import ../../src/line_ups
import ../../src/results
import ../../src/sheet
import ./event_forms { EventEditor }
import ./event_parts { StageBadge, when_and_where }
import ./layout { Shell }
import ./line_up { LineUp }
import ./result_sheet { FinishingOrder, History }
import ./unsaved_orders { UnsavedOrder }

view EventScreen(id: Text) at "/events/{id}" in Shell {
  live page = await Server.sheet.of_event(id)
  live members = await Server.line_ups.of_event(id)
  live details = @page.event.details

  <title>{@details.name}</title>
  <header>
    <hgroup>
      <h1>{@details.name}</h1>
      <p class="row">{when_and_where(@details)} <StageBadge stage={@page.event.stage}/></p>
    </hgroup>
    if @page.allowed.is_empty() {
      <p class="row muted"><Icon name={icons.lock}/>"Only the head judge can change this now."</p>
    } else {
      <EventButtons
        saved={@page.event}
        allowed={@page.allowed}
        may_delete_draw={@page.may_delete_draw}
      />
    }
  </header>
  <UnsavedOrder of={@page.event}/>
  <div class="columns">
    <FinishingOrder lines={@page.lines}/>
    <LineUp event_id={id} members={@members} may_change={@page.allowed.has(:line_up)}/>
    if not @page.history.is_empty() { <History steps={@page.history}/> }
  </div>
}

view EventButtons(saved: Event, allowed: List<Action>, may_delete_draw: Bool) {
  live decision = calls.deciding_on(saved)

  <div class="row">
    if allowed.has(:confirm) {
      <button
        class="primary"
        on.click={
          await Server.results.confirm(@decision.seen)
          toasts.show("{saved.details.name} is on the scoreboard.", kind: :success)
        }
      >
        <Icon name={icons.check}/>"Confirm result"
      </button>
    }
    if allowed.has(:enter) or allowed.has(:correct) {
      <a class="button" class.primary={saved.stage is :to_run} href="/events/{saved.id}/order">
        match saved.stage {
          :to_run => "Enter the order"
          :to_confirm => "Amend"
          :confirmed => "Correct"
        }
      </a>
    }
    <EventMenu saved={saved} allowed={allowed} may_delete_draw={may_delete_draw}/>
  </div>
}

view EventMenu(saved: Event, allowed: List<Action>, may_delete_draw: Bool) {
  live decision = calls.deciding_on(saved)
  var is_editing = false

  action reopen() {
    skip if running

    detail =
      "Its points come off the scoreboard, and teachers can amend it, until you confirm it again."
    if await dialog.confirm("Reopen {saved.details.name}?", detail: detail, accept: "Reopen") {
      await Server.results.reopen(@decision.seen)
    }
  }

  action delete() {
    skip if running

    detail = if saved.stage is :to_run { "" } else { "Its finishing order and its points go too." }
    if await dialog.confirm(
      "Delete {saved.details.name}?",
      detail: detail,
      accept: "Delete",
      is_destructive: true,
    ) {
      await Server.events.remove(@decision.seen) catch e {
        if e.code != "changed_elsewhere" { fail e }

        // That says to try again, which is no help if the change has taken Delete away.
        latest = await Server.events.find(saved.id)
        if latest?.allowed.has(:delete) != false { fail e }
        fail calls.forbidden("Only the head judge can delete this event now.")
      }

      router.push("/events")
    }
  }

  <menus.Menu class="icon" aria-label="More">
    view label() { <Icon name={icons.ellipsis}/> }
    <menus.MenuItem on.click={@is_editing = true}>"Edit details"</menus.MenuItem>
    if allowed.has(:reopen) {
      <menus.MenuItem on.click={reopen()}>"Reopen event"</menus.MenuItem>
    }
    if allowed.has(:delete) {
      <menus.MenuItem on.click={delete()}>"Delete event"</menus.MenuItem>
    }
    if may_delete_draw {
      <menus.MenuItem on.click={delete_draw(saved.id)}>"Delete the whole draw"</menus.MenuItem>
    }
  </menus.Menu>
  if @is_editing {
    <EventEditor saved={saved} on.close={@is_editing = false}/>
  }
}

// This is outside the menu's view, so that staff are still told why nothing was deleted if a change
// takes the menu away while they're being asked.
action delete_draw(heat_id: Text) {
  skip if running

  // Only a change after the question counts, and `deciding_on` would also stop at an earlier one.
  deletion = await Server.draws.deletion(heat_id)
  if await dialog.confirm(
    "Delete the whole draw?",
    detail: what_goes(deletion.heats),
    accept: "Delete",
    is_destructive: true,
  ) {
    // allow(unchecked-edit): this is the copy that the question described, which no refresh changes
    await Server.draws.remove(Seen.of(deletion))
    router.push("/events")
  }
}

fn what_goes(heats: [Event]) -> Text {
  orders = match heats.count(heat => not heat.order.is_empty()) {
    0 => "None has a finishing order."
    1 => "1 heat has a finishing order, which goes too."
    count => "{count} heats have a finishing order, and those go too."
  }

  points = if heats.any(heat => heat.stage is :confirmed) {
    " Confirmed points come off the scoreboard."
  } else {
    ""
  }

  "{heats.size} heats will go, with their line-ups. {orders}{points}"
}
