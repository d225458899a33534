import server/scenarios { anonymous }
import /src/scene { log_in, with_server }

with scenarios

test "the principal adds a class, and a stranger can't" {
  with_server(() => {
    head = log_in("head")
    expect head.post("/classes", `{"name":"Oak"}`).text_at("name") == "Oak"
    expect head.post("/classes", `{"name":" "}`).status() == 400
    expect anonymous().post("/classes", `{"name":"Elm"}`).status() == 401
  })
}
