pub fn ordinal(place: Int) -> Text {
  suffix = match (place % 100, place % 10) {
    (11..=13, _) => "th"
    (_, 1) => "st"
    (_, 2) => "nd"
    (_, 3) => "rd"
    else => "th"
  }

  "{place}{suffix}"
}

expect [1, 2, 3, 4, 11, 13, 21, 112].map(ordinal).join(" ")
  == "1st 2nd 3rd 4th 11th 13th 21st 112th"

// A place, drawn as a medal if it's one of the first three.
pub view PlaceBadge(place: Int) { <span class="place place-{place}">{ordinal(place)}</span> }
