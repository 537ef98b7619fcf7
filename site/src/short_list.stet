// A list that shows its first few rows, until someone asks for the rest.
const first_rows = 5

// `noun` finishes the button's label, as in "Show all 6 results".
pub view ShortList<T: Copy + Owned>(
  items: [T],
  key_of: fn(T) -> Text,
  noun: Str,
  row: view(T),
  ...ul,
) {
  var shows_all = false

  <ul ...>
    for i, item in items if @shows_all or i < first_rows key key_of(item) { <li>row(item)</li> }
  </ul>
  if items.size > first_rows and not @shows_all {
    <p><button on.click={@shows_all = true}>"Show all {items.size} {noun}"</button></p>
  }
}
