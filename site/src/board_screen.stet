// The first screen.
import ./layout { Shell }

view BoardScreen() at "/" in Shell { <h1>"Field Day"</h1> }
