import test_tabs { css }
import server/scenarios
import ./main { play }
import ./school { School }

// Ada gets 7, 3, 5, 10 and 5 points, and then a win that isn't confirmed.
fn busy_day() -> School {
  school = School()
  _ = school.confirmed("Dash", "Cleo Ada")
  _ = school.confirmed("Toss", "Cleo Dev Ben Ada")
  _ = school.confirmed("Hop", "Cleo =Dev Ada")
  _ = school.confirmed("Skip", "Ada")
  _ = school.confirmed("Jump", "Dev Cleo Ada")
  _ = school.entered("Crawl", "Ada Esme")
  school
}

test "a scorecard shows which three results count, and one bonus" with scenarios, test_tabs {
  play(() => {
    tab = busy_day().teacher.open_tab("/children")
    tab.click("Ada")
    expect tab.texts(css(".stats dd")) == ["22", "5", "27"]
    expect tab.texts(css(".turns a")) == ["Dash", "Toss", "Hop", "Skip", "Jump", "Crawl"]
    expect tab.texts(css(".place")) == ["2nd", "4th", "3rd", "1st", "3rd", "1st"]
    expect tab.texts(css(".points"))
      == ["7 points", "3 points", "5 points", "10 points", "5 points", "10 points"]
    (counts, spare) = ("Counts", "Not in their best three")
    expect tab.texts(css(".turns small"))
      == [counts, spare, counts, counts, spare, "Not confirmed yet"]
    tab.back()
    tab.click("Finn")
    expect tab.texts(css(".stats dd")) == ["0", "0", "0"]
      and tab.is_visible("Finn hasn't had a turn yet.")
  })
}

test "the roster shows each child's turns and points" with scenarios, test_tabs {
  play(() => {
    tab = busy_day().teacher.open_tab("/children")
    expect tab.texts(css("tbody a")) == ["Ada", "Ben", "Cleo", "Dev", "Esme", "Finn"]
    expect tab.texts(css("td.turn-count")) == ["6", "1", "4", "3", "1", "0"]
    expect tab.texts(css("td.earned")) == ["27", "10", "35", "32", "0", "0"]
  })
}
