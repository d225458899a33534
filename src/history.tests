import ./samples { history_of, on }

// One day of a class, with a letter for each child, as in `history_of`.
fn class_of(letters: Str) -> List<History> {
  List.filled_by(letters.size, i => history_of("child {i}", letters[i..i + 1]))
}

fn is_class_wide(class: [History]) -> Bool { class_wide_days(class).has(("oak", on("2027-01-04"))) }

test "much of a class is a third of those enrolled, for either half and for any reason" {
  expect is_class_wide(class_of(each("XXX......", "Eap......", "XXX??????")))
  expect is_class_wide(class_of(each("sss......", "Xas......")))
  expect not is_class_wide(class_of(each("XXX.......", "XXX???????", "X????????", "")))
}

test "one or two families can't set a day aside in a small class" {
  expect not is_class_wide(class_of(each("X", "XX.")))
  var class = class_of("XXXX..")
  for i in 0..2 { class[i].household = "Okafor" }
  expect is_class_wide(class)
  class[2].household = "Okafor"
  expect not is_class_wide(class)
}

type Seat = Int where 0 <= it < 10  // a class and a kind of day
type Home = Int where 0 <= it < 4

test "class-wide days agree with a plain count" (children: List<(Home?, [Seat; 2])>) {
  histories = children.map(((home, seats)) => {
    var history =
      history_of("child", seats.map(seat => ["X", "a", "s", ".", "?"][seat % 5]).join(""))
    history.household = home.map(number => "{number}")
    for i, seat in seats { history.days[i].class = "{seat / 5}" }
    history
  })

  found = class_wide_days(histories)
  for i, date in [on("2027-01-04"), on("2027-01-05")] {
    for class in 0..2 {
      enrolled = children.filter(child => child.1[i] / 5 == class)
      out = enrolled.filter(child => child.1[i] % 5 < 3)
      homes = out.count(child => child.0 is none) + Set.of(out.filter_map(child => child.0)).size
      expect found.has(("{class}", date)) == (homes > 2 and out.size >= enrolled.size.ceil_div(3))
    }
  }
}
