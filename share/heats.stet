// How many heats a draw makes. The page shows this number before the server draws them.

pub const fewest_children = 2
pub const most_lanes = 12

pub type Lanes = Int where 3 <= it <= most_lanes, "Choose from 3 to 12 lanes."

pub fn heat_count(children: Size, lanes: Lanes) -> Size {
  // Everyone fits, and wouldn't in one heat fewer.
  claim (result - 1) * lanes < children <= result * lanes

  children.ceil_div(lanes)
}
