// Narrowing the roster to one class.
import extra/text_order
import ../../src/progress { Progress }

// A teacher mostly stays with one class, so their choice lasts from screen to screen.
var chosen_class = ""

pub fn class_names(roster: [Progress]) -> List<Text> {
  var names = Map.of(roster, row => (Text(row.child.class_name), true)).keys()
  text_order.sort_by(edit names, name => name)
  names
}

// Gives everyone if no class is chosen, or if the chosen one has since been emptied.
pub fn in_chosen_class(roster: List<Progress>) -> List<Progress> {
  members = roster.filter(row => row.child.class_name == @chosen_class)
  if members.is_empty() { roster } else { members }
}

pub view ClassSelect(roster: List<Progress>) {
  live names = class_names(roster)
  live shown: Text = if @names.has(@chosen_class) { @chosen_class } else { "" }

  <select aria-label="Class" value={@shown} on.change={@chosen_class = value}>
    <option value="">"All classes"</option>
    for name in @names { <option value={name}>{name}</option> }
  </select>
}
