// One child's day.
import calls
import router
import widgets/dialog
import ../../src/children { Child }
import ../../src/houses { House }
import ../../src/progress { Turn }
import ./child_forms { ChildEditor }
import ./house_tag { HouseAndClass }
import ./layout { Shell }
import ./place_badge { PlaceBadge }

view ChildScreen(id: Text) at "/children/{id}" in Shell {
  live page = await Server.progress.of_child(id)
  live all_houses = await Server.houses.list()
  live child = @page.child

  // A title stays in the browser's history, which a visitor might read, so this one has no name.
  <title>"Scorecard"</title>
  <header>
    <hgroup>
      <h1>{@child.name}</h1>
      <p><HouseAndClass child={@child}/></p>
    </hgroup>
    if @page.may_edit { <JudgeButtons child={@child} all_houses={@all_houses}/> }
  </header>
  <dl class="stats">
    <div><dt>"Best three"</dt><dd>"{@page.place_points}"</dd></div>
    <div><dt>"Bonus"</dt><dd>"{@page.bonus}"</dd></div>
    <div><dt>"Total for {@child.house.name}"</dt><dd>"{@page.place_points + @page.bonus}"</dd></div>
  </dl>
  <section>
    <h2>"Turns"</h2>
    if @page.turns.is_empty() { <p class="empty">"{@child.name} hasn't had a turn yet."</p> }
    <ul class="list turns">
      for turn in @page.turns { <TurnRow turn={turn}/> }
    </ul>
  </section>
}

view TurnRow(turn: Turn) {
  <li>
    <PlaceBadge place={turn.place}/>
    <div>
      <a class="quiet" href="/events/{turn.event_id}">{turn.event_name}</a>
      match turn.status {
        :counted => <small class="success">"Counts"</small>
        :spare => <small>"Not in their best three"</small>
        :unconfirmed => <small class="warning">"Not confirmed yet"</small>
      }
    </div>
    <span
      class="points"
      class.spare={turn.status is :spare}
      class.muted={turn.status is :unconfirmed}
    >
      {turn.points.with_noun("point", "points")}
    </span>
  </li>
}

view JudgeButtons(child: Child, all_houses: List<House>) {
  live decision = calls.deciding_on(child)
  var is_editing = false

  <button on.click={@is_editing = true}>"Edit"</button>
  <button
    on.click={
      if await dialog.confirm(
        "Remove {child.name}?",
        accept: "Remove child",
        is_destructive: true,
      ) {
        await Server.children.remove(@decision.seen)
        router.push("/children")
      }
    }
  >
    "Remove"
  </button>
  if @is_editing {
    <ChildEditor child={child} all_houses={all_houses} on.close={@is_editing = false}/>
  }
}
