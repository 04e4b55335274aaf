import server/scenarios { wait }
import ./clients { add_word, invite, new_bank, sign_up, with_server }

with scenarios

test "a bank is only for its people, and only its owner chooses them" {
  with_server(() => {
    (ann, bo, cy) = (sign_up("ann"), sign_up("bo"), sign_up("cy"))
    bank = new_bank(ann)
    expect bo.get(bank).status() == 404 and bo.get("/banks").int_at("banks.size") == 0

    bo_id = invite(ann, bank, bo, "editor")
    expect bo.get(bank).text_at("people.1.role") == "editor"
    expect bo.get("/banks").text_at("banks.0.name") == "Words of ann"
    expect bo.post("{bank}/people", `{"name":"cy","role":"setter"}`).status() == 403
    expect bo.delete(bank).status() == 403

    cy_id = invite(ann, bank, cy, "setter")
    expect bo.delete("{bank}/people/{cy_id}").status() == 403
    expect cy.delete("{bank}/people/{cy_id}").status() == 204
    expect ann.delete("{bank}/people/{bo_id}").status() == 204
    expect bo.get(bank).status() == 404 and cy.get(bank).status() == 404
  })
}

test "the owner stays the owner, and only members can be added" {
  with_server(() => {
    ann = sign_up("ann")
    bank = new_bank(ann)
    expect ann.post("{bank}/people", `{"name":"ann","role":"setter"}`).status() == 409
    expect ann.delete("{bank}/people/{ann.get(bank).text_at("people.0.id")}").status() == 409
    expect ann.post("{bank}/people", `{"name":"nobody","role":"setter"}`).status() == 400
  })
}

test "banks are listed in pages" {
  with_server(() => {
    ann = sign_up("ann")
    banks = List.filled_by(3, _ => new_bank(ann))
    first = ann.get("/banks?limit=2")
    second = ann.get("/banks?limit=2&after={first.text_at("next")}")
    expect first.int_at("banks.size") == 2 and second.json_at("next") == "null"
    expect "/banks/{second.text_at("banks.0.id")}" == banks[2]
  })
}

test "deleting an account deletes its banks, and leaves the others" {
  with_server(() => {
    (ann, bo) = (sign_up("ann"), sign_up("bo"))
    (of_ann, of_bo) = (new_bank(ann), new_bank(bo))
    _ = invite(ann, of_ann, bo, "setter")
    _ = invite(bo, of_bo, ann, "setter")
    expect ann.delete("/me").status() == 204
    wait(10s)
    expect bo.get(of_ann).status() == 404 and bo.get(of_bo).int_at("people.size") == 1
  })
}

test "being removed from a bank, or leaving it, doesn't affect a retry in another" {
  with_server(() => {
    (ann, eve) = (sign_up("ann"), sign_up("eve"))
    (of_ann, of_eve) = (new_bank(ann), new_bank(eve))
    importing = ann.with_header("idempotency-key", "k")
      .new_request("POST", "{of_ann}/imports", `{"entries":[{"word":"tea"}]}`)
    id = importing.send().text_at("ids.0")

    for remover in [eve, ann] {
      expect remover.delete("{of_eve}/people/{invite(eve, of_eve, ann, "setter")}").status() == 204
      retry = importing.send()
      expect retry.status() == 201 and retry.text_at("ids.0") == id
      expect ann.get("{of_ann}/entries").int_at("entries.size") == 1
    }
  })
}

test "a retry shows nothing of a bank to someone who's no longer in it" {
  is_deleted = each(false, true)
  with_server(() => {
    (ann, eve) = (sign_up("ann"), sign_up("eve"))
    bank = new_bank(eve)
    ann_id = invite(eve, bank, ann, "setter")
    entry = "{bank}/entries/{add_word(eve, bank, "secret")}"
    adding = ann.with_header("idempotency-key", "k")
      .new_request("POST", "{entry}/clues", `{"clue":"Hush-hush"}`)
    expect adding.send().contains("secret")

    expect eve.delete(if is_deleted { bank } else { "{bank}/people/{ann_id}" }).status() == 204
    retry = adding.send()
    expect not retry.contains("secret") and not retry.contains("Hush") and retry.status() == 404
    if not is_deleted { expect eve.get(entry).json_at("clues") == `["Hush-hush"]` }
  })
}
