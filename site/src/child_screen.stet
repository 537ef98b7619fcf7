// One child's day.
import calls
import router
import widgets/dialog
import ../../src/children { Child }
import ../../src/houses { House }
import ../../src/progress
import ./child_forms { ChildEditor }
import ./house_tag { HouseTag }
import ./layout { Shell }

view ChildScreen(id: Text) at "/children/{id}" in Shell {
  live page = await Server.progress.of_child(id)
  live all_houses = await Server.houses.list()
  live child = @page.child

  // A title stays in the browser's history, which a visitor might read, so this one has no name.
  <title>"Scorecard"</title>
  <header>
    <hgroup>
      <h1>{@child.name}</h1>
      <p><HouseTag house={@child.house}/>" · {@child.class_name}"</p>
    </hgroup>
    if @page.may_edit { <JudgeButtons child={@child} all_houses={@all_houses}/> }
  </header>
}

view JudgeButtons(child: Child, all_houses: List<House>) {
  live decision = calls.deciding_on(child)
  var is_editing = false

  <button on.click={@is_editing = true}>"Edit"</button>
  <button
    on.click={
      if await dialog.confirm(
        "Remove {child.name}?",
        accept: "Remove child",
        is_destructive: true,
      ) {
        await Server.children.remove(@decision.seen)
        router.push("/children")
      }
    }
  >
    "Remove"
  </button>
  if @is_editing {
    <ChildEditor child={child} all_houses={all_houses} on.close={@is_editing = false}/>
  }
}
