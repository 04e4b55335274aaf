import unicode
import server/scenarios { as_user, wait }
import ./clients {
  add_alphabet, add_word, invite, join_code, new_bank, sign_up, try_to_invite, try_to_join,
  try_to_log_in, with_server,
}

with scenarios

test "a bank is only for its people, and only its owner chooses them" {
  with_server(() => {
    (ann, bo, cy) = (sign_up("ann"), sign_up("bo"), sign_up("cy"))
    bank = new_bank(ann)
    expect bo.get(bank).status() == 404 and bo.get("/banks").int_at("banks.size") == 0

    bo_id = invite(ann, bank, bo, "editor")
    expect bo.get(bank).text_at("people.1.role") == "editor"
    expect bo.get("/banks").text_at("banks.0.name") == "Words of ann"
    expect bo.post("{bank}/people", `{"name":"cy","role":"setter"}`).status() == 403
    expect bo.delete(bank).status() == 403

    cy_id = invite(ann, bank, cy, "setter")
    expect bo.delete("{bank}/people/{cy_id}").status() == 403
    expect cy.delete("{bank}/people/{cy_id}").status() == 204
    expect ann.delete("{bank}/people/{bo_id}").status() == 204
    expect bo.get(bank).status() == 404 and cy.get(bank).status() == 404
  })
}

test "the owner stays the owner, and only members can be added" {
  with_server(() => {
    ann = sign_up("ann")
    bank = new_bank(ann)
    expect ann.post("{bank}/people", `{"name":"ann","role":"setter"}`).status() == 409
    expect ann.delete("{bank}/people/{ann.get(bank).text_at("people.0.id")}").status() == 409
    expect ann.post("{bank}/people", `{"name":"nobody","role":"setter"}`).status() == 400
  })
}

test "a member whose name has an @ can be added" {
  with_server(() => {
    ann = sign_up("ann")
    bank = new_bank(ann)
    paper = add_alphabet(ann, bank, `{}`)
    _ = add_word(ann, bank, "tea")
    for name in ["bo@example.com", "dj@home"] {
      member = sign_up(name)
      expect try_to_invite(ann, bank, name).status() == 200
      expect member.get("{paper}/search?length=3").text_at("entries.0.word") == "tea"
    }

    refusal = try_to_invite(ann, bank, "nobody@example.com")
    expect refusal.status() == 400 and refusal.text_at("field") == "name"
  })
}

type NamePart = any(Char) | at | domain | space | letter | capital | accent | accented
type NameParts = List<NamePart> where 1 <= it.size <= 4

fn name_of(parts: NameParts) -> Text {
  parts
    .map(part => match part {
      :any(c) => "{c}"
      :at => "@"
      :domain => "@example.com"
      :space => " "
      :letter => "e"
      :capital => "E"
      :accent => "\u{301}"
      :accented => "\u{e9}"
    })
    .join("")
}

test "any name that logs someone in adds that same member to a bank" (drawn: NameParts) {
  with_server(() => {
    owner = sign_up("the owner")
    bank = new_bank(owner)
    (name, password) = (name_of(drawn), "a long password")
    if try_to_join(name, join_code, password).status() == 400 { return }

    for typed in [name, unicode.upper(name), unicode.nfd(name), " {name} "] {
      login = try_to_log_in(typed, password)
      if typed != name and login.status() != 200 { continue }

      expect try_to_invite(owner, bank, typed).text_at("id") == login.text_at("id")
      expect as_user("member").with_login(login).get(bank).status() == 200
    }
  })
}

test "banks are listed in pages" {
  with_server(() => {
    ann = sign_up("ann")
    banks = List.filled_by(3, _ => new_bank(ann))
    first = ann.get("/banks?limit=2")
    second = ann.get("/banks?limit=2&after={first.text_at("next")}")
    expect first.int_at("banks.size") == 2 and second.json_at("next") == "null"
    expect "/banks/{second.text_at("banks.0.id")}" == banks[2]
  })
}

test "deleting an account deletes its banks, and leaves the others" {
  with_server(() => {
    (ann, bo) = (sign_up("ann"), sign_up("bo"))
    (of_ann, of_bo) = (new_bank(ann), new_bank(bo))
    _ = invite(ann, of_ann, bo, "setter")
    _ = invite(bo, of_bo, ann, "setter")
    expect ann.delete("/me").status() == 204
    wait(10s)
    expect bo.get(of_ann).status() == 404 and bo.get(of_bo).int_at("people.size") == 1
  })
}
