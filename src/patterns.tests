import ./calendar { Closure }
import ./samples { history_of, term_of, weekday_number }

// A school whose days are written as for `history_of`, in which a dash is a holiday. They're in the
// middle of its term, so no other holiday is beside them.
fn findings(letters: Str, histories: [History]) -> Findings {
  days = letters.replace(" ", "")
  var school = Calendar { terms: [term_of("2026-12-28", "2027-12-31")], closures: [] }
  for i, letter in days.bytes {
    date = weekday_number(i)
    if letter == '-' {
      school.closures.push(Closure { first: date, last: date, kind: :holiday })
    }
  }

  find(school, weekday_number(0).through(weekday_number(days.size - 1)), histories)
}

fn patterns_in(class: [Str]) -> List<Pattern> {
  findings(class[0], List.filled_by(class.size, i => history_of("child {i}", class[i]))).patterns
}

fn kinds_in(class: [Str]) -> List<Kind> { patterns_in(class).map(pattern => pattern.kind) }

fn dates_of(pattern: Pattern) -> Text { pattern.dates().map(date => "{date}").join(" ") }

test "three Mondays are a pattern, even if they're excused or half missed" {
  found = patterns_in(["X.... ..X.. E.... a...."])
  expect found.map(pattern => (pattern.kind, pattern.occasions))
    == [(:repeated_weekday(:monday), 3)]
  expect dates_of(found[0]) == "2027-01-04 2027-01-18 2027-01-25"
}

test "two Mondays, unmarked Mondays, a past illness and scattered days aren't a weekday's pattern" {
  letters = each(
    "X.... X.... .....",
    "X.... X.... ?....",
    "XXXXX XXXXX X.... ..... ?.... ?.... ?.... ?....",
    "a???? a???? a????",
  )

  expect kinds_in([letters]).is_empty()
  expect kinds_in(["X.X.X .X.X. X.X.X .X.X. X.X.X .X.X."]) == [:frequent_absence]
}

test "a weekday has to be missed twice as often as the others" {
  expect kinds_in(["X.XX. X.XX. XX..X"]) == [:frequent_absence, :repeated_weekday(:monday)]
  expect kinds_in(["XXXX. X.XX. XX..X"]) == [:frequent_absence]
}

test "a weekday's pattern looks back 40 school days" {
  habit = "X.... ----- X.... X.... " + "..... ".repeat(5)
  expect kinds_in([habit]) == [:repeated_weekday(:monday)]
  expect kinds_in([habit + "."]).is_empty()
}

test "a day when much of the class was out doesn't count" {
  bug = "..... X.... ..... ....."
  expect kinds_in(["X.... X.... X.... .....", bug]) == [:repeated_weekday(:monday)]
  expect kinds_in(["X.... X.... X.... .....", bug, bug]).is_empty()
  expect patterns_in(["X.... X.... X.... X....", bug, bug]).map(dates_of)
    == ["2027-01-04 2027-01-18 2027-01-25"]
}

test "class-wide days don't hide a habit either" {
  bug = "..... ..... ..... .XXXX .XXXX"
  expect kinds_in(["X.... X.... X.... .XXXX .XXXX", bug, bug]) == [:repeated_weekday(:monday)]
}

test "a child who has left has no patterns, but still counts toward their class" {
  expect kinds_in(["..... ..... ..... .", "X.... X.... X...."]).is_empty()
  expect kinds_in(["X.... X.... X....", "X", "X"]).is_empty()
}

test "the most frequent patterns come first, and then the most recent" {
  found =
    patterns_in(["X.... X.... X.... .....", "..... ....X ....X ....X", ".X... .X... .X... .X..."])
  expect found[0].kind is :frequent_absence
  expect found[1..].map(pattern => pattern.evidence[0].pupil) == ["child 2", "child 1", "child 0"]
}

test "a school with no children or no school days has no patterns" {
  expect findings(".....", []).patterns.is_empty() and kinds_in(["-----"]).is_empty()
}

test "five days missed since the child was last back are a long absence" {
  found = patterns_in(["X...p XE?AP X"])
  expect found.map(pattern => (pattern.kind, pattern.occasions)) == [(:long_absence, 1)]
  expect dates_of(found[0]) == "2027-01-11 2027-01-12 2027-01-14 2027-01-15 2027-01-18"
  expect kinds_in([each("..... .XXXX", "..... pXXXX", "..... aXXXX", "..... XXXXX a")]).is_empty()
}

test "five days of a long absence fall in the last ten, among which are unmarked ones" {
  expect patterns_in(["XXXXX XXXXX ?????"]).map(pattern => pattern.dates().size) == [10]
  expect kinds_in(["XXXXX XXXXX ????? ?"]).is_empty()
}

test "holidays and set-aside days aren't among a long absence's ten" {
  expect kinds_in(["..... XXXXX ----- ----- ?????"]) == [:long_absence]
  bug = "..... ..... XXXXX XXXXX ....."
  expect patterns_in(["..... XXXXX XXXXX ????? ?????", bug, bug, bug]).map(dates_of)
    == ["2027-01-11 2027-01-12 2027-01-13 2027-01-14 2027-01-15"]
}

test "four occasions and a fifth of the marked half days are a frequent absence" {
  found = patterns_in(["X.... .E... ..X.. ...X."])
  expect found.map(pattern => (pattern.kind, pattern.occasions)) == [(:frequent_absence, 4)]
  expect dates_of(found[0]) == "2027-01-04 2027-01-12 2027-01-20 2027-01-28"
  expect kinds_in(["X.... .E... ..X.. ...X. ?????"]) == [:frequent_absence]
  letters = each(
    "X.... .E... ..X.. ...X. .",  // under a fifth
    "X.... .E... ..X.. ...A.",    // 7 of 39, since the unmarked half isn't an absence
    "XX... ..XX. ....X X....",    // three occasions
  )

  expect kinds_in([letters]).is_empty()
}

test "a frequent absence looks back 40 school days" {
  habit = "XX... ..XX. ....X X.... .XX.. " + "..... ".repeat(3)
  expect kinds_in([habit]) == [:frequent_absence]
  expect kinds_in([habit + "."]).is_empty()
}

test "six days cut short in the last 40 are a pattern, unless one is set aside" {
  habit = "sss.. .s.ss " + "..... ".repeat(6)
  expect patterns_in([habit]).map(pattern => (pattern.kind, pattern.occasions))
    == [(:short_days, 6)]
  expect kinds_in([habit + "."]).is_empty()
  expect kinds_in([habit, "X", "X", "X"]).is_empty()
}

test "long absences come first and then frequent ones, by their dates and then the most recent" {
  children = family_of([
    "X.... X.... X.... ..... .....",
    "X.X.X .X.X. ..... ..... .....",
    "..... .X.X. X.X.X ..... .....",
    "XX... ..XX. ....X X.... .XX..",
    "..... ..... ..... ..... XXXXX",
    "..... ..... ..... ...XX XXXX?",
  ]).map(child => History { ..child, household: none })

  found = findings(".".repeat(25), children).patterns
  expect found.map(pattern => pattern.evidence[0].pupil)
    == [5, 4, 3, 2, 1, 0].map(i => "sibling {i}")
}

test "stretching two of the last three holidays is a pattern" {
  found = patterns_in(["..... ....p ----- ..... -.... ..... ----- EE..."])
  expect found.map(pattern => (pattern.kind, pattern.occasions)) == [(:stretched_holidays, 2)]
  expect dates_of(found[0]) == "2027-01-15 2027-02-22"
}

test "further back, it takes three holidays" {
  since = "..-.. ..-.. ..-.."
  expect kinds_in([".X-.. ..-X. ..-.. " + since]).is_empty()
  expect kinds_in([".X-.. ..-X. .X-.. " + since]) == [:stretched_holidays]
}

test "these don't stretch two holidays" {
  letters = each(
    "..... ....X ----- X....",  // both sides of one
    "..... .-X-. ..... .....",  // one day between two
    "..... .a-.. ..-p. .X-..",  // in school for the half day that touches the holiday
    "..... .?-.. ..-?. .X-..",  // unmarked
    "....X X.... ....X X....",  // only weekends
  )

  expect kinds_in([letters]).is_empty()

  // This child is as often absent on other days.
  expect kinds_in(["XX-.X X.-XX ..X.. .X..."]) == [:frequent_absence]
}

test "an unmarked half day doesn't join an absence to a holiday" {
  expect kinds_in(["..... ..-X. .X-.."]) == [:stretched_holidays]
  expect kinds_in([each("..... ..-P. ..-P.", "..... .A-.. .A-..", "..... ..-P. .X-..")]).is_empty()
}

test "an absence that touches a holiday counts, even if its day's other half is unmarked" {
  expect kinds_in(["..... ..-A. .P-.."]) == [:stretched_holidays]
}

test "a holiday that much of the class stretched doesn't count" {
  others = "..... .X-.. ..-.."
  expect kinds_in(["..... .X-.. .X-..", others, others]).is_empty()
}

// Siblings, each in a class of their own. The first is in Oak.
fn family_of(letters: [Str]) -> List<History> {
  List.filled_by(letters.size, i => {
    var child = History { ..history_of("sibling {i}", letters[i]), household: "Okafor" }
    if i > 0 {
      for edit day in child.days { day.class = "class {i}" }
    }

    child
  })
}

fn family_patterns(letters: [Str]) -> List<Pattern> {
  findings(letters[0], family_of(letters)).patterns
}

test "a household has one pattern, with each child who is often absent with another" {
  found = family_patterns(["X.X.. .X..X", "X.a.. .E...", "..X.. .X..X", "X.... ....."])
  expect found.map(pattern => (pattern.kind, pattern.occasions))
    == [(:frequent_absence, 4), (:siblings_together, 3)]
  expect dates_of(found[1]) == "2027-01-04 2027-01-06 2027-01-12 2027-01-15"
  expect found[1].evidence.map(child => (child.pupil, child.days.size))
    == [("sibling 0", 4), ("sibling 1", 3), ("sibling 2", 3)]
}

test "these siblings aren't a pattern" {
  (older, younger) = each(
    ("XXXXX ..... .....", "XXXXX ..... ....."),  // one illness
    ("XXXXX XXXXX .....", "X.X.. .X... ....."),  // one of them is absent throughout
    ("a.a.. .a... .....", "p.p.. .p... ....."),  // different halves
    ("X.X.. .X... .....", "X.X.. .?... ....."),  // unmarked
  )

  expect family_patterns([older, younger]).is_empty()

  mostly_absent_apart = family_patterns(["X.X.X XXXX. .....", "X.X.X ..... .XXXX"])
  expect mostly_absent_apart.map(pattern => pattern.kind) == [:frequent_absence]
}

test "children with different households, or none, aren't siblings" {
  var children = family_of(["X.X.X", "X.X.X"])
  children[0].household = each(some("Smith"), none)
  children[1].household = each(some("Jones"), none)
  expect findings(".....", children).patterns.is_empty()
}

test "a day doesn't count for siblings if much of either's class was out" {
  classmates = [history_of("ben", "X...."), history_of("cy", "X....")]
  expect findings(".....", family_of(["X.X.X", "X.X.X"]) + classmates).patterns.is_empty()
}

test "siblings' patterns look back 60 school days" {
  habit = "X.X.X" + ".".repeat(55)
  expect family_patterns([habit, habit]).size == 1
  expect family_patterns([habit + ".", habit + "."]).is_empty()
}

type Letter = Int where 0 <= it < 8

fn spelled(days: [Letter]) -> Text { days.map(day => "X..aEp?."[day..day + 1]).join("") }

fn is_long_absence_of(pupil: Str, pattern: Pattern) -> Bool {
  pattern.kind is :long_absence and pattern.evidence[0].pupil == pupil
}

test "what a child did on a class-wide day changes no pattern, but to end a long absence" (
  older: [Letter; 18],
  younger: [Letter; 18],
  at: Letter,
) {
  // There are holidays on two Wednesdays, and the rest of Oak is absent on one of the other days.
  weeks = [older, younger].map(
    days => "{spelled(days[..2])}-{spelled(days[2..11])}-{spelled(days[11..])}"
  )
  bug_day = at + 3
  classmates = ["ben", "cy", "di"].map(name => history_of(name, "-".repeat(bug_day) + "X"))
  results = ["X", "a", ".", "?"].map(letter => {
    changed = weeks[0][..bug_day] + letter + weeks[0][bug_day + 1..]
    findings(changed, family_of([changed, weeks[1]]) + classmates).patterns
  })

  expect results[3] == results[0] and results[2] == results[1]
  (absent, back) = (results[0], results[1])
  expect back.filter(found => not is_long_absence_of("sibling 0", found))
    == absent.filter(found => not is_long_absence_of("sibling 0", found))
  for found in back.filter(found => is_long_absence_of("sibling 0", found)) {
    longer = absent.first_where(other => is_long_absence_of("sibling 0", other))
    expect longer?.dates().filter(date => date > weekday_number(bug_day)) == found.dates()
  }
}
