import ./calendar { Closure }
import ./roster { Enrollments }
import ./samples { at, on, enrollment_in, term_of }

// Two weeks, in which Wednesday the 6th and the afternoon of Friday the 8th are closed.
fn fortnight(enrollments: Enrollments, reports: Reports) -> Record {
  calendar = Calendar {
    terms: [term_of("2027-01-04", "2027-01-15")],
    closures: [
      Closure { first: on("2027-01-06"), last: on("2027-01-06"), kind: :unplanned },
      Closure {
        first: on("2027-01-08"),
        last: on("2027-01-08"),
        session: :afternoon,
        kind: :holiday,
      },
    ],
  }

  pupil = Pupil { name: "Ada", household: none, guardians: [], enrollments }
  record_of(calendar, pupil, reports, on("2027-01-01").through(on("2027-01-31")))
}

fn absent_on(dates: [Str]) -> Map<Date, Marks> {
  Map.of(dates, date => (on(date), Marks { morning: :absent, afternoon: :absent }))
}

test "with no registers, every open half day is unmarked" {
  record = fortnight([enrollment_in("oak", "2026-09-01")], Reports {})
  expect record.totals == Totals { unmarked: 17 } and record.days.size == 9
}

test "marks from days when school was closed, or the child wasn't enrolled, don't count" {
  marks = absent_on(["2027-01-04", "2027-01-06", "2027-01-08", "2027-01-11", "2027-01-18"])
  record = fortnight(
    [enrollment_in("oak", "2027-01-05", "2027-01-08"), enrollment_in("elm", "2027-01-15")],
    Reports { marks },
  )

  expect record.totals == Totals { unexplained: 1, unmarked: 6 }
  expect record.days.map(day => day.class) == ["oak", "oak", "oak", "elm"]
}

test "each report applies to its own dates and half days" {
  reports = Reports {
    marks: absent_on(["2027-01-11", "2027-01-12", "2027-01-13", "2027-01-14"]),
    movements: Map.of_pairs([(on("2027-01-14"), [Movement { kind: :arrival, time: at("10:00") }])]),
    notes: [
      Note {
        author: "pat",
        first: on("2027-01-12"),
        last: on("2027-01-13"),
        session: :afternoon,
        text: "Clinic",
      },
    ],
  }

  record = fortnight([enrollment_in("oak", "2027-01-11")], reports)
  expect record.totals == Totals { present: 1, excused: 2, unexplained: 5, unmarked: 2 }
  expect record.days[1].afternoon?.status == :excused and record.days[3].morning?.late == true
}

fn days_cut_short(kind: facts.Direction, clock: Str) -> List<Date> {
  log: List<Movement> = [Movement { kind, time: at(clock) }]
  movements = Map.of(["2027-01-06", "2027-01-07", "2027-01-08"], date => (on(date), copy log))
  record = fortnight([enrollment_in("oak", "2027-01-04")], Reports { movements })
  record.days.filter(day => day.is_cut_short()).map(day => day.date)
}

test "either half can cut a day short, but only if school was open for it" {
  kind = each(facts.Direction.all)
  expect days_cut_short(kind, "10:00") == [on("2027-01-07"), on("2027-01-08")]
  expect days_cut_short(kind, "14:00") == [on("2027-01-07")]
}

test "a day's JSON doesn't say whether it was cut short" {
  morning = Outcome { status: :present, late: true, conflict: false, is_cut_short: true }
  day = Day { date: on("2027-01-07"), class: "oak", morning, afternoon: none }
  expect json.encode(day)
    == `{"date":"2027-01-07","class":"oak",`
      + `"morning":{"status":"present","late":true,"conflict":false}}`
}
