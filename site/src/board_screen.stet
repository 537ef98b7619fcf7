// The first screen.
import ../../src/houses
import ./layout { Layout }

view BoardScreen() at "/" in Layout {
  live all_houses = await Server.houses.list()

  <h1>"Field Day"</h1>
  <button on.click={Server.sign_out("/")}>"Sign out"</button>
  <ul class="list">
    for house in @all_houses { <li>{house.name}</li> }
  </ul>
}
