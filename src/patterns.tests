import ./calendar { Closure }
import ./samples { history_of, term_of, weekday_number }

// A school whose days are written as for `history_of`, in which a dash is a holiday.
fn findings(letters: Str, histories: [History]) -> Findings {
  days = letters.replace(" ", "")
  var school = Calendar { terms: [term_of("2027-01-04", "2027-12-31")], closures: [] }
  for i, letter in days.bytes {
    date = weekday_number(i)
    if letter == '-' {
      school.closures.push(Closure { first: date, last: date, kind: :holiday })
    }
  }

  find(school, weekday_number(0).through(weekday_number(days.size - 1)), histories)
}

fn patterns_in(class: [Str]) -> List<Pattern> {
  findings(class[0], List.filled_by(class.size, i => history_of("child {i}", class[i]))).patterns
}

fn kinds_in(class: [Str]) -> List<Kind> { patterns_in(class).map(pattern => pattern.kind) }

fn dates_of(pattern: Pattern) -> Text { pattern.dates().map(date => "{date}").join(" ") }

test "three Mondays are a pattern, even if they're excused or half missed" {
  found = patterns_in(["X.... ..X.. E.... a...."])
  expect found.map(pattern => (pattern.kind, pattern.occasions))
    == [(:repeated_weekday(:monday), 3)]
  expect dates_of(found[0]) == "2027-01-04 2027-01-18 2027-01-25"
}

test "two Mondays, unmarked Mondays, one long illness and scattered days aren't patterns" {
  letters = each(
    "X.... X.... .....",
    "X.... X.... ?....",
    "XXXXX XXXXX X.... ..... ?.... ?.... ?.... ?....",
    "X.X.X .X.X. X.X.X .X.X. X.X.X .X.X.",
    "a???? a???? a????",
  )

  expect kinds_in([letters]).is_empty()
}

test "a weekday has to be missed twice as often as the others" {
  expect kinds_in(["X.XX. X.XX. XX..X"]) == [:repeated_weekday(:monday)]
  expect kinds_in(["XXXX. X.XX. XX..X"]).is_empty()
}

test "a weekday's pattern looks back 40 school days" {
  habit = "X.... ----- X.... X.... " + "..... ".repeat(5)
  expect kinds_in([habit]) == [:repeated_weekday(:monday)]
  expect kinds_in([habit + "."]).is_empty()
}

test "a day when much of the class was out doesn't count" {
  bug = "..... X.... ..... ....."
  expect kinds_in(["X.... X.... X.... .....", bug]) == [:repeated_weekday(:monday)]
  expect kinds_in(["X.... X.... X.... .....", bug, bug]).is_empty()
  expect patterns_in(["X.... X.... X.... X....", bug, bug]).map(dates_of)
    == ["2027-01-04 2027-01-18 2027-01-25"]
}

test "class-wide days don't hide a habit either" {
  bug = "..... ..... ..... .XXXX .XXXX"
  expect kinds_in(["X.... X.... X.... .XXXX .XXXX", bug, bug]) == [:repeated_weekday(:monday)]
}

test "a child who has left has no patterns, but still counts toward their class" {
  expect kinds_in(["..... ..... ..... .", "X.... X.... X...."]).is_empty()
  expect kinds_in(["X.... X.... X....", "X", "X"]).is_empty()
}

test "the most frequent patterns come first, and then the most recent" {
  found =
    patterns_in(["X.... X.... X.... .....", "..... ....X ....X ....X", ".X... .X... .X... .X..."])
  expect found.map(pattern => pattern.evidence[0].pupil) == ["child 2", "child 1", "child 0"]
}

test "a school with no children or no school days has no patterns" {
  expect findings(".....", []).patterns.is_empty() and kinds_in(["-----"]).is_empty()
}

test "stretching two of the last three holidays is a pattern" {
  found = patterns_in(["..... ....p ----- ..... -.... ..... ----- EE..."])
  expect found.map(pattern => (pattern.kind, pattern.occasions)) == [(:stretched_holidays, 2)]
  expect dates_of(found[0]) == "2027-01-15 2027-02-22"
}

test "further back, it takes three holidays" {
  since = "..-.. ..-.. ..-.."
  expect kinds_in([".X-.. ..-X. ..-.. " + since]).is_empty()
  expect kinds_in([".X-.. ..-X. .X-.. " + since]) == [:stretched_holidays]
}

test "these don't stretch two holidays" {
  letters = each(
    "..... ....X ----- X....",  // both sides of one
    "..... .-X-. ..... .....",  // one day between two
    "..... .a-.. ..-p. .X-..",  // in school for the half day that touches the holiday
    "..... .?-.. ..-?. .X-..",  // unmarked
    "....X X.... ....X X....",  // only weekends
    "XX-.X X.-XX ..X.. .X...",  // as often absent on other days
  )

  expect kinds_in([letters]).is_empty()
}

test "a holiday that much of the class stretched doesn't count" {
  others = "..... .X-.. ..-.."
  expect kinds_in(["..... .X-.. .X-..", others, others]).is_empty()
}
