import server/scenarios
import /src/forms { term_form }
import /src/scene { add_person, log_in, with_server }

with scenarios

test "terms can't overlap, even by a day" {
  with_server(() => {
    head = log_in("head")
    spring = head.post("/terms", term_form("2027-01-04", "2027-03-25")).text_at("id")
    expect head.post("/terms", term_form("2026-09-01", "2027-01-04")).status() == 409
    autumn = head.post("/terms", term_form("2026-09-01", "2027-01-03")).text_at("id")
    expect head.put("/terms/{spring}", term_form("2027-01-03", "2027-03-25")).status() == 409
    expect head.put("/terms/{spring}", term_form("2027-01-05", "2027-03-26")).status() == 200
    expect head.get("/calendar").text_at("terms.1.last") == "2027-03-26"

    expect head.delete("/terms/{autumn}").status() == 204
    expect head.get("/calendar").int_at("terms.size") == 1
  })
}

test "dates and hours have to be in order" {
  with_server(() => {
    head = log_in("head")
    form = term_form("2027-01-04", "2027-03-25")
    for (right, wrong) in [("2027-03", "2026-03"), ("12:00", "08:00"), ("13:00", "11:00")] {
      expect head.post("/terms", form.replace(right, wrong)).status() == 400
    }

    backward = `{"first":"2027-02-19","last":"2027-02-15","kind":"holiday"}`
    expect head.post("/closures", backward).status() == 400
  })
}

test "a parent reads closures, but can't change them" {
  with_server(() => {
    head = log_in("head")
    pat = add_person(head, "pat", "parent").client
    half_term = `{"first":"2027-02-15","last":"2027-02-19","kind":"holiday"}`
    expect pat.post("/closures", half_term).status() == 403
    id = head.post("/closures", half_term).text_at("id")
    expect pat.get("/calendar").text_at("closures.0.first") == "2027-02-15"
    expect pat.delete("/closures/{id}").status() == 403
    expect head.delete("/closures/{id}").status() == 204
    expect pat.get("/calendar").int_at("closures.size") == 0
  })
}
