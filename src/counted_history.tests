import ./samples { history_of, weekday_number }

// Every one of these days counts, even if it's unmarked.
fn counted(letters: Str) -> CountedHistory {
  days = history_of("ada", letters).days
  CountedHistory { pupil: "ada", household: none, days, days_set_aside: [] }
}

test "an absence is one occasion until the child is next present" {
  for (letters, count) in [
    (".....", 0),
    ("XXXXX EEE..", 1),
    ("X?X", 1),
    ("pXa", 1),
    ("X.X", 2),
    ("aaa", 3),
  ] {
    history = counted(letters)
    expect history.occasions(history.days) == count
  }

  ada = counted("X.XX.X")
  expect ada.occasions(ada.days[2..4]) == 1
}

fn dates_of(days: [Day]) -> List<Date> { days.map(day => day.date) }

test "`within` trims the days that count, and those that are set aside" {
  set_aside = Map.of([0, 3], i => ((Text("oak"), weekday_number(i)), Headcount {}))
  ada = CountedHistory.of(history_of("ada", "X.?XA"), set_aside).within([weekday_number(2)])
  expect dates_of(ada.days) == [weekday_number(4)]
  expect dates_of(ada.days_set_aside) == [weekday_number(3)]
}
