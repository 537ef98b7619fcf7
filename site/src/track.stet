// The standings, drawn as a race with a lane for each house.
import ../../src/board { Board, Standing }
import ./place_badge { PlaceBadge }

pub view Track(current: Board) {
  live confirmed = current.outcomes.size
  live event_count = current.outcomes.size + current.upcoming.size
  live longest = max(1, current.standings.first()?.total else 0)

  <section class="track">
    <Bunting standings={current.standings}/>
    <hgroup>
      <h1>{headline(current)}</h1>
      if @event_count > 0 {
        <p>"{@confirmed} of {@event_count.with_noun("event", "events")} confirmed"</p>
      }
    </hgroup>
    if not current.standings.is_empty() {
      <ol aria-label="House totals">
        for standing in current.standings key standing.house.id {
          <Lane standing={standing} longest={@longest} is_ranked={@confirmed > 0}/>
        }
      </ol>
      <p class="legend" aria-hidden="true">
        <span><i class="places"></i>"Points for places"</span>
        <span><i class="bonus"></i>"Bonus for taking part"</span>
      </p>
    }
  </section>
}

// This never names a winner, since another heat can always be added.
fn headline(current: Board) -> Text {
  leaders = current.standings.filter(it => it.place == 1).map(it => it.house.name)
  if leaders.is_empty() { return "Field day is being set up" }
  if current.outcomes.is_empty() { return "On your marks…" }
  match leaders {
    [only] => "{only} in the lead"
    [first, second] => "{first} and {second} neck and neck"
    else => "{leaders.size} houses neck and neck"
  }
}

view Lane(standing: Standing, longest: Int, is_ranked: Bool) {
  live score = standing.score

  <li class="lane house-{standing.house.color.name}">
    <div class="rank">
      if is_ranked { <PlaceBadge place={standing.place}/> }
    </div>
    <div class="team">
      <h2>{standing.house.name}</h2>
      <p class="turnout">"{@score.finishers} of {standing.taking_part} children scored"</p>
    </div>
    <div class="run">
      <div class="bar" aria-hidden="true">
        <i class="places" style.width="{percent(@score.place_points, longest)}%"></i>
        <i class="bonus" style.width="{percent(@score.bonus, longest)}%"></i>
      </div>
      <p class="sum">"{@score.place_points} for places + {@score.bonus} bonus"</p>
    </div>
    <strong class="total">"{standing.total}"</strong>
  </li>
}

fn percent(part: Int, whole: Int) -> F64 { F64(part * 1000 / whole) / 10.0 }

view Bunting(standings: List<Standing>) {
  live colors = standings.map(it => it.house.color).sorted_by(color => Int(color))

  <div class="bunting" aria-hidden="true">
    for i in 0..48 {
      color = @colors.get(i % max(1, @colors.size)) else :yellow
      <i class="house-{color.name}"></i>
    }
  </div>
}
