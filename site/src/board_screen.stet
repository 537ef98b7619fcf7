// The public scoreboard, for a family's phone and for a big screen by the field.
import icons { Icon }
import ../../share/points { participation_bonus, points_for }
import ../../src/board { Outcome, Upcoming }
import ./event_parts { KindIcon, when_and_where }
import ./house_tag { HouseTag }
import ./layout { Layout, Shell }
import ./place_badge { ordinal }
import ./short_list { ShortList }
import ./track { Track }

view BoardScreen() at "/" in Shell {
  live current = await Server.board.current()
  live with_judge = @current.upcoming.filter(it => it.is_with_judge)
  live to_come = @current.upcoming.filter(it => not it.is_with_judge)

  <Track current={@current}/>
  <div class="columns">
    <LatestResults outcomes={@current.outcomes}/>
    if not @with_judge.is_empty() {
      <EventList class="with-judge" heading="With the head judge" listed={@with_judge}/>
    }
    <EventList class="upcoming" heading="Still to come" listed={@to_come}/>
  </div>
  <HowScoringWorks/>
}

view BigScreen() at "/big-screen" in Layout {
  live current = await Server.board.current()

  <main class="big-screen"><Track current={@current}/></main>
}

view LatestResults(outcomes: List<Outcome>) {
  <section>
    <h2>"Latest results"</h2>
    if outcomes.is_empty() {
      <p class="empty">"Results appear as the head judge confirms them."</p>
    }
    <ShortList class="list outcomes" items={outcomes} key_of={it => it.id} noun="results">
      view row(outcome) {
        <KindIcon kind={outcome.details.kind}/>
        <div>
          <b>{outcome.details.name}</b>
          <p class="medals">
            for at, medal in outcome.medals key at {
              <span class="medal">
                <span class="muted">"{ordinal(medal.place)} "</span>
                <HouseTag house={medal.house}/>
              </span>
            }
          </p>
        </div>
      }
    </ShortList>
  </section>
}

view EventList(heading: Str, listed: List<Upcoming>, ...section) {
  <section ...>
    <h2>{heading}</h2>
    if listed.is_empty() { <p class="empty">"No events are waiting to be run."</p> }
    <ShortList class="list" items={listed} key_of={it => it.id} noun="events">
      view row(next) {
        <KindIcon kind={next.details.kind}/>
        <div><b>{next.details.name}</b><small>{when_and_where(next.details)}</small></div>
      }
    </ShortList>
  </section>
}

view HowScoringWorks() {
  live scale = [1, 2, 3, 4, 5].map(place => "{points_for(place)} for {ordinal(place)}").join(", ")

  <section>
    <header>
      <h2>"How everyone counts"</h2>
      <a class="button ghost wide-only" href="/big-screen"><Icon name={icons.tv}/>"Big screen"</a>
    </header>
    <div class="columns rules">
      <div class="card stack">
        <h3><Icon name={icons.medal}/>"Every finish earns points"</h3>
        <p>"It's {@scale}, and {points_for(6)} for everyone else who finishes."</p>
      </div>
      <div class="card stack">
        <h3><Icon name={icons.list_ordered}/>"Only the best three count"</h3>
        <p>
          "A child's fourth result counts only if it replaces a lower one, so no star can win the day alone."
        </p>
      </div>
      <div class="card stack">
        <h3><Icon name={icons.heart_handshake}/>"Joining in earns a bonus"</h3>
        <p>
          "A house gets {participation_bonus} more points for each different child who finishes something."
        </p>
      </div>
    </div>
  </section>
}
