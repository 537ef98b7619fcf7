// How many heats a draw makes. The page shows this number before the server draws them.

pub type Lanes = Int where 3 <= it <= 12, "Choose from 3 to 12 lanes."

pub const fewest_children = 2

pub fn heat_count(children: Size, lanes: Lanes) -> Size {
  // Everyone fits, and wouldn't in one heat fewer.
  claim (result - 1) * lanes < children <= result * lanes

  children.ceil_div(lanes)
}
