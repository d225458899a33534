import server/scenarios { anonymous }
import /src/forms { class_form }
import /src/scene { add_person, log_in, with_server }

with scenarios

test "the principal adds a class, and a stranger can't" {
  with_server(() => {
    head = log_in("head")
    expect head.post("/classes", class_form("Oak", [])).text_at("name") == "Oak"
    expect head.post("/classes", class_form(" ", [])).status() == 400
    expect anonymous().post("/classes", class_form("Elm", [])).status() == 401
  })
}

test "a class's teachers are staff, whom the office chooses" {
  with_server(() => {
    head = log_in("head")
    (tess, pat) = (add_person(head, "tess", "teacher"), add_person(head, "pat", "parent"))
    oak = head.post("/classes", class_form("Oak", [])).text_at("id")
    expect head.put("/classes/{oak}", class_form("Oak", [pat.id])).status() == 400
    expect head.put("/classes/{oak}", class_form("Oak", ["nobody"])).status() == 400
    expect tess.client.put("/classes/{oak}", class_form("Oak", [tess.id])).status() == 403
    expect head.put("/classes/{oak}", class_form("Oak", [tess.id])).status() == 200
    expect tess.client.get("/classes").text_at("classes.0.teachers.0") == tess.id
    expect pat.client.get("/classes").status() == 403
  })
}
