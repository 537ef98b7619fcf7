// What the head judge does before the day.
import icons { Icon }
import ../../src/houses
import ./house_list { HouseList }
import ./layout { Shell }

view SetUpScreen() at "/set-up" in Shell {
  live all_houses = await Server.houses.to_set_up()

  <title>"Set up"</title>
  <header>
    <hgroup>
      <h1>"Set up"</h1><p>"Add the houses first, and then the children and the events."</p>
    </hgroup>
    <a class="button" href="/staff"><Icon name={icons.user_plus}/>"Invite teachers"</a>
  </header>
  <HouseList all_houses={@all_houses}/>
}
