// Draws histories in which people are given codes, shut out and let back in, and compares every
// code that was ever made with what NOTES.md says of it.
import server/scenarios { Reply, TestClient, kill, start }
import ./scene { accept, add_person, log_in, with_server }

with scenarios

// The head does the shutting out and letting in, and is never managed.
table Account | role: Str {
  deputy      | "principal"
  olive       | "office"
  pat         | "parent"
}

type Maker = deputy | olive

type Step =
  | invite_parent(Maker)
  | new_code_for_pat(Maker)
  | deputy_gives_olive_a_code
  | shut_out(Account)
  | head_gives_a_code(Account, joins: Bool)
  | shut_out_and_let_in(Account)
  | restart

type Steps = List<Step> where it.size <= 12

data Code { maker: Text, holder: Text, invitation: Reply, works: Bool = true }

// `clients` has those who are signed in.
data Office { ids: Map<Text, Text>, clients: Map<Text, TestClient>, codes: List<Code> = [] }

// Someone who isn't signed in does nothing.
fn Office.give_code(edit self, maker: Str, holder: Str) {
  client = @clients.get(maker) else return
  invitation = match @ids.get(holder) {
    some(id) => client.post("/people/{id}/invitation", "")
    none => scene.invite(client, holder, "parent")
  }

  expect invitation.status() == 201
  _ = @clients.swap_remove(holder)
  for edit code in @codes {
    if code.holder == holder { code.works = false }
  }

  @codes.push(Code { maker, holder, invitation })
}

fn Office.shut_out(edit self, name: Str) {
  expect @clients["head"].delete("/people/{@ids[name]}").status() == 204
  _ = @clients.swap_remove(name)
  for edit code in @codes {
    if code.maker == name or code.holder == name { code.works = false }
  }
}

fn Code.try_joining(edit self) {
  reply = accept(@invitation)
  answer = if reply.status() == 204 { "joined" } else { reply.text_at("error") }
  expect (reply.status(), answer) == if @works { (204, "joined") } else { (403, "bad_code") }
  @works = false
}

fn Office.let_in(edit self, name: Str) {
  @give_code("head", name)
  @codes[@codes.size - 1].try_joining()
  @clients[name] = log_in(name)
}

fn Office.take_step(edit self, step: Step) {
  match step {
    :invite_parent(maker) => @give_code(maker.name, "parent{@codes.size}")
    :new_code_for_pat(maker) => @give_code(maker.name, "pat")
    :deputy_gives_olive_a_code => @give_code("deputy", "olive")
    :shut_out(account) => @shut_out(account.name)
    :head_gives_a_code(account, true) => @let_in(account.name)
    :head_gives_a_code(account, false) => @give_code("head", account.name)
    :shut_out_and_let_in(account) => {
      @shut_out(account.name)
      @let_in(account.name)
    }
    :restart => {
      kill()
      start([])
    }
  }
}

test "a code works until it's used or replaced, or its maker or holder is shut out" (steps: Steps) {
  set_time_limit(5m)
  with_server(() => {
    head = log_in("head")
    var office = Office { ids: Map(), clients: Map.of_pairs([("head", head)]) }
    for account in Account.all {
      person = add_person(head, account.name, account.role)
      office.ids[account.name] = person.id
      office.clients[account.name] = person.client
    }

    for step in steps { office.take_step(step) }
    for edit code in office.codes { code.try_joining() }
  })
}
