// A school that's halfway through its day, for looking at the screens with `stet eval`.
import calls { Edit }
import random
import time
import ../share/finishing { Finisher, Order }
import ./events
import ./houses
import ./results
import ./school { School }

const first_names = """
  Amara Ben Chloe Dev Elena Finn Grace Hugo Imani Jonas Kiara Leo Maya Noah Olive Pedro Quinn Rosa
  Sami Tara Umar Violet Wei Ximena Yusuf Zoë Anneliese Maximilian Priya
  """

const last_names = "Okafor Lind Nguyen Patel García Murphy Kim Haddad Rossi Fitzgerald-Moore Cohen"

pub fn big_school() -> School {
  school = School.empty()
  teams: List<(Text, houses.Color)> = [
    ("Foxes", :red), ("Herons", :blue), ("Otters", :green), ("Bumblebees", :yellow),
  ]
  for (name, color) in teams { school.add_house(name, color) }

  (firsts, lasts) = (first_names.words().list(), last_names.words().list())
  for grade in 2..=5 {
    for i, (house, _) in teams {
      start = grade * 24 + i * 6
      names = List.filled_by(
        6,
        n => "{firsts[(start + n) % firsts.size]} {lasts[(start + n) % lasts.size]}",
      )
      school.add_children(names.join("\n"), "Grade {grade}", house)
    }
  }

  for round in 0..6 {
    for grade in 2..=5 { hold_event(school, round, grade) }
  }

  school
}

fn hold_event(school: School, round: Int, grade: Int) {
  sports = ["50 m dash", "beanbag toss", "sack race", "softball throw", "egg and spoon", "frisbee"]
  details = events.Details {
    name: "Grade {grade} {sports[round]}",
    kind: if round % 2 == 0 { :race } else { :throw },
    starts: time.TimeOfDay.of(9 + round, (grade - 2) * 15, 0),
    location: if round % 2 == 0 { "Track" } else { "Top field" },
  }

  id = school.teacher.send(Server.events.add(details))
  number = round * 4 + grade - 2
  if number >= 18 { return }
  var entrants = school.roster().filter(child => child.class_name == "Grade {grade}")
  var chance = random.new(u64(number))
  chance.shuffle(edit entrants[1..])
  entrants.truncate(6 + grade)
  chance.shuffle(edit entrants)
  order: Order = entrants.map(child => Finisher { child_id: child.id })
  _ = school.teacher.send(Server.results.enter(id, Edit<Order>.of([], order)))
  if number < 16 { school.confirm(id) }
}
