// What a write gets when it's sent again with the same idempotency key.
import tasks
import server/scenarios { Call, Reply, TestClient, kill, start, stored_rows, wait }
import ./clients { add_alphabet, add_word, invite, new_bank, sign_up, with_server }

with scenarios

test "a bank is made once for each idempotency key, even across a crash" {
  with_server(() => {
    ann = sign_up("ann").with_header("idempotency-key", "k")
    bank = new_bank(ann)
    kill()
    start([])
    expect new_bank(ann) == bank
  })
}

test "being removed from a bank, or leaving it, doesn't affect a retry in another" {
  with_server(() => {
    (ann, eve) = (sign_up("ann"), sign_up("eve"))
    (of_ann, of_eve) = (new_bank(ann), new_bank(eve))
    importing = ann.with_header("idempotency-key", "k")
      .new_request("POST", "{of_ann}/imports", `{"entries":[{"word":"tea"}]}`)
    id = importing.send().text_at("ids.0")

    for remover in [eve, ann] {
      expect remover.delete("{of_eve}/people/{invite(eve, of_eve, ann, "setter")}").status() == 204
      retry = importing.send()
      expect retry.status() == 201 and retry.text_at("ids.0") == id
      expect ann.get("{of_ann}/entries").int_at("entries.size") == 1
    }
  })
}

test "a retry shows nothing of a bank to someone who's no longer in it" {
  is_deleted = each(false, true)
  with_server(() => {
    (ann, eve) = (sign_up("ann"), sign_up("eve"))
    bank = new_bank(eve)
    ann_id = invite(eve, bank, ann, "setter")
    entry = "{bank}/entries/{add_word(eve, bank, "secret")}"
    adding = ann.with_header("idempotency-key", "k")
      .new_request("POST", "{entry}/clues", `{"clue":"Hush-hush"}`)
    expect adding.send().contains("secret")

    expect eve.delete(if is_deleted { bank } else { "{bank}/people/{ann_id}" }).status() == 204
    retry = adding.send()
    expect not retry.contains("secret") and not retry.contains("Hush") and retry.status() == 404
    if not is_deleted { expect eve.get(entry).json_at("clues") == `["Hush-hush"]` }
  })
}

test "a write and its retry that race with Ann's removal are done at most once" {
  with_server(() => {
    (ann, eve) = (sign_up("ann"), sign_up("eve"))
    bank = new_bank(eve)
    removal = eve.new_request("DELETE", "{bank}/people/{invite(eve, bank, ann, "setter")}", "")
    entry = "{bank}/entries/{add_word(eve, bank, "secret")}"
    adding = ann.with_header("idempotency-key", "k")
      .new_request("POST", "{entry}/clues", `{"clue":"Hush-hush"}`)
    calls = [adding, removal, adding]
    replies = simulate(only: [], () => tasks.map_index(3, i => calls[i].send()))

    was_added = replies.any(reply => reply.status() == 200)
    expect eve.get(entry).int_at("clues.size") == if was_added { 1 } else { 0 }
    expect adding.send().status() == 404
  })
}

// In the rest, Ann sends every kind of write to two banks, each with a key. The banks' people then
// change, and she retries them all after each change.
type Step = add | demote | remove | leave | delete_eves | close_eves_account | delete_anns | restart
type Steps = List<Step> where it.size <= 5

// `bank` is none if the write took Ann out of its bank. Its reply is empty, so she always gets it.
data Sent { bank: Text?, route: Text, call: Call, reply: Reply }

type Writer { client: TestClient, sent: List<Sent> = [] }

fn Writer.send(edit self, bank: Str, route: Str, id: Str = "", body: Str = "", entry_id: Str = "") {
  [method, pattern] = route.words().list() else panic("a route is a method and a path")
  path = pattern.replace("/banks/:bank", bank).replace(":id", id).replace(":entry", entry_id)
  call = @client.with_header("idempotency-key", "{@sent.size}").new_request(method, path, body)
  reply = call.send()
  expect reply.status() < 300
  is_in_bank = @client.get(bank).status() == 200
  @sent.push(Sent { bank: if is_in_bank { bank } else { none }, route, call, reply })
}

fn Writer.send_an_editors_writes(edit self, bank: Str) {
  entry = add_word(@client, bank, "secret")
  paper = add_alphabet(@client, bank, `{}`).trim_prefix("{bank}/alphabets/")
  @send(bank, "POST /banks/:bank/entries", body: `{"word":"tea"}`)
  @send(bank, "POST /banks/:bank/imports", body: `{"entries":[{"word":"milk"}]}`)
  @send(bank, "POST /banks/:bank/entries/:id/clues", entry, `{"clue":"Hush-hush"}`)
  @send(bank, "PATCH /banks/:bank/entries/:id", entry, `{"fields":{"score":"50"}}`)
  exception = "/banks/:bank/alphabets/:id/exceptions/:entry"
  @send(bank, "PUT {exception}", paper, `{"spellings":["sekret"]}`, entry_id: entry)
  @send(bank, "DELETE {exception}", paper, entry_id: entry)
  @send(bank, "DELETE /banks/:bank/entries/:id", entry)
  @send(bank, "POST /banks/:bank/alphabets", body: `{"name":"Daily","rules":{}}`)
  @send(bank, "PUT /banks/:bank/alphabets/:id", paper, `{"name":"Daily","rules":{"ignore":["-"]}}`)
  @send(bank, "DELETE /banks/:bank/alphabets/:id", paper)
}

fn Writer.expect_retries(self, her_banks: Set<Text>) {
  wait(10s)  // for the work that's done in the background
  saved = stored_rows()
  missing = @client.get("/banks/none")
  for sent in @sent {
    expected = if sent.bank is some(bank) and not her_banks.has(bank) {
      missing
    } else {
      sent.reply
    }

    retry = sent.call.send()
    expect (retry.status(), retry.body) == (expected.status(), expected.body)
  }

  expect stored_rows() == saved
}

// Returns the routes that Ann wrote to.
fn play(steps: [Step]) -> Set<Text> {
  (ann, eve) = (sign_up("ann"), sign_up("eve"))
  (of_ann, of_eve) = (new_bank(ann), new_bank(eve))
  ann_id = invite(eve, of_eve, ann, "editor")
  eve_id = eve.get(of_eve).text_at("people.0.id")
  var writer = Writer { client: ann }, her_banks = Set.of([of_ann, of_eve]), has_eves = true
  for bank in her_banks { writer.send_an_editors_writes(bank) }
  writer.send(of_ann, "POST /banks/:bank/people", body: `{"name":"eve","role":"setter"}`)
  writer.send(of_ann, "DELETE /banks/:bank/people/:id", eve_id)

  for step in steps {
    match step {
      :add | :demote => if has_eves {
        _ = invite(eve, of_eve, ann, if step is :add { "editor" } else { "setter" })
        her_banks.add(of_eve)
      }
      :remove => if her_banks.swap_remove(of_eve) {
        expect eve.delete("{of_eve}/people/{ann_id}").status() == 204
      }
      :leave => if her_banks.swap_remove(of_eve) {
        writer.send(of_eve, "DELETE /banks/:bank/people/:id", ann_id)
      }
      :delete_eves | :close_eves_account => if has_eves {
        expect eve.delete(if step is :delete_eves { of_eve } else { "/me" }).status() == 204
        _ = her_banks.swap_remove(of_eve)
        has_eves = false
      }
      :delete_anns => if her_banks.swap_remove(of_ann) {
        writer.send(of_ann, "DELETE /banks/:bank")
      }
      :restart => {
        kill()
        start([])
      }
    }

    writer.expect_retries(her_banks)
  }

  Set.of(writer.sent.map(sent => sent.route))
}

test "a retry changes nothing, and gets its first reply just while its sender is in that bank" (
  steps: Steps,
) {
  with_server(() => _ = play(steps))
}

// A new route fails this until Ann sends it too.
test "every route that writes in a bank is safe to retry, however its sender leaves" {
  going = each(Step.remove, :leave, :delete_eves, :close_eves_account)
  with_server(() => {
    tried = play([going, :restart, :add, :delete_anns])
    for (method, pattern) in scenarios.served_routes() {
      if method != "GET" and pattern.starts_with("/banks/") {
        expect tried.has("{method} {pattern}")
      }
    }
  })
}
