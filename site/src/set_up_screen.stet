// What the head judge does before the day.
import calls
import icons { Icon }
import widgets/dialog
import widgets/toasts
import ../../src/set_up { Clearing, Contents }
import ./house_list { HouseList }
import ./layout { Shell }

view SetUpScreen() at "/set-up" in Shell {
  live overview = await Server.set_up.overview()

  <title>"Set up"</title>
  <header>
    <hgroup>
      <h1>"Set up"</h1><p>"Add the houses first, and then the children and the events."</p>
    </hgroup>
    <a class="button" href="/staff"><Icon name={icons.user_plus}/>"Invite teachers"</a>
  </header>
  <div class="columns">
    <HouseList teams={@overview.teams}/>
    <StartOver contents={@overview.contents}/>
  </div>
}

fn warning(away: Int) -> Text {
  if away == 0 { return "This can't be undone." }
  who = away.with_noun("child is", "children are")
  "{who} marked away. A new field day clears every away mark. This can't be undone."
}

view StartOver(contents: Contents) {
  live decision = calls.deciding_on(contents)
  live is_fresh = contents.results == 0 and contents.away == 0 and contents.steps == 0

  action clear(clearing: Clearing) {
    skip if running

    results = "the results of {contents.results.with_noun("event", "events")}"
    question = match clearing {
      :results if contents.results == 0 and contents.away == 0 => "Delete every event's history?"
      :results if contents.results == 0 => "Delete the away marks and any event history?"
      :results => "Delete {results}?"
      :results_and_roster =>
        "Delete {contents.children.with_noun("child", "children")} and {results}?"
    }

    if await dialog.confirm(
      question,
      detail: warning(contents.away),
      accept: "Delete",
      is_destructive: true,
    ) {
      await Server.set_up.start_over(@decision.seen, clearing)
      toasts.show("Ready for a new field day.", kind: :success)
    }
  }

  <section>
    <h2>"Start a new field day"</h2>
    <div class="stack">
      <p>
        "After a rehearsal, clear the results. For a new school year, clear the roster too, which empties the line-ups. The houses, the program and the staff all stay."
      </p>
      <div class="row">
        <button disabled={@is_fresh} on.click={clear(:results)}>"Clear the results"</button>
        <button disabled={contents.children == 0} on.click={clear(:results_and_roster)}>
          "Clear results and roster"
        </button>
      </div>
    </div>
  </section>
}
