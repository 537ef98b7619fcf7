import ../../src/children { Child }
import ../../src/houses { House }

// A house's name beside a pennant in its color. The color never stands alone, since not everyone
// can tell red from green.
pub view HouseTag(house: House) {
  <span class="house-tag house-{house.color.name}">{house.name}</span>
}

// The line that goes under a child's name.
pub view HouseAndClass(child: Child) { <HouseTag house={child.house}/>" · {child.class_name}" }
