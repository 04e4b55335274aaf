// These tests run the real server on a simulated network, disk and clock.
import tasks
import server/access_test { Customer }
import server/request_search
import server/scenarios { anonymous, day, wait }
import server/two_worlds
import ./clients {
  add_alphabet, add_word, import_words, invite, log_in, new_bank, set_exception, set_rules, sign_up,
  with_server,
}
import ./samples { hebrew }

// This runs many times, each with a different fault inside `simulate`: a crash, a power loss, a
// full disk or a failed sync.
test "whatever fails, what was acknowledged is kept, and the index agrees with the bank"
    with scenarios {
  set_time_limit(5m)
  with_server(() => {
    ann = sign_up("ann")
    bank = new_bank(ann)
    paper = add_alphabet(ann, bank, `{}`)
    _ = add_word(ann, bank, "a-b")
    send = [
      ann.with_header("idempotency-key", "k")
        .new_request("POST", "{bank}/entries", `{"word":"ab"}`),
      ann.new_request("PUT", paper, `{"name":"Paper","rules":{"ignore":["-"]}}`),
    ]
    replies = simulate(() => tasks.map_index(2, i => send[i].send()))

    entries = ann.get("{bank}/entries").int_at("entries.size")
    found = ann.get("{paper}/search?anagram=ba")
    if replies[0].end is :status(201) { expect entries == 2 }
    if replies[1].end is :status(200) { expect found.int_at("version") == 2 }
    expect found.int_at("entries.size")
      == if found.int_at("version") == 2 { entries } else { entries - 1 }

    // A client that got no reply tries again.
    expect send[0].send().status() == 201 and send[1].send().status() == 200
    found_again = ann.get("{paper}/search?anagram=ba")
    expect found_again.int_at("version") == 2 and found_again.int_at("entries.size") == 2
  })
}

// The access test and the request search find each route, starting from what this sets up.
fn set_up_customer(name: Str) -> Customer {
  (owner, spare) = (sign_up(name), log_in(name))
  (setter, leaver) = (sign_up("{name}-setter"), sign_up("{name}-leaver"))
  bank = new_bank(owner)
  _ = invite(owner, bank, setter, "setter")
  first = add_word(setter, bank, "{name} tea")
  _ = add_word(setter, bank, "tea of {name}")
  paper = add_alphabet(owner, bank, `{}`)
  _ = set_rules(owner, paper, hebrew)
  expect set_exception(owner, paper, first, ["{name} tee"]).status() == 200
  terms = "length={name.size + 5}&pattern=%3Feaof{name}&anagram={name}oftea&crosses=tea&at=1"
  found = owner.get("{paper}/search?{terms}&position=1&after={first}&limit=1")
  expect found.text_at("entries.0.word") == "tea of {name}"
  leaver_id = invite(owner, bank, leaver, "editor")
  Customer {
    people: [owner, setter],
    refused: [
      (setter, "POST PUT DELETE /banks/:bank/alphabets/*"),
      (setter, "POST /banks/:bank/people"),
      (setter, "DELETE /banks/:bank"),
    ],
    leavers: [
      (spare, spare.new_request("POST", "/logout", "")),
      (leaver, owner.new_request("DELETE", "{bank}/people/{leaver_id}", "")),
    ],
  }
}

test "each route keeps customers apart" with scenarios {
  set_time_limit(5m)

  // An owner may add any member to their own bank, by name.
  access_test.run(with_server, set_up_customer, [:shared_input("POST /banks/:bank/people", "name")])
}

// The test above still notes that five of a search's inputs never work, although its set-up sends
// them. They're the ones that mean nothing alone. So this sends every combination of inputs.
test "whatever a search's terms are, it shows a bank only to its people" with scenarios {
  set_time_limit(5m)
  with_server(() => {
    (ann, bo, leaver) = (sign_up("ann"), sign_up("bo"), sign_up("leaver"))
    (of_ann, of_bo) = (new_bank(ann), new_bank(bo))
    (anns_paper, bos_paper) = (add_alphabet(ann, of_ann, `{}`), add_alphabet(bo, of_bo, `{}`))
    ids = import_words(ann, of_ann, ["tea", "tea", "tea"])
    _ = add_word(bo, of_bo, "Tea")
    expect ann.delete("{of_ann}/people/{invite(ann, of_ann, leaver, "editor")}").status() == 204

    var queries: List<Text> = [""]
    for term in [
      "length=3",
      "pattern=t%3Fa",
      "anagram=eat",
      "crosses=it",
      "at=2",
      "position=1",
      "after={ids[0]}"[..],
      "limit=1",
    ] {
      queries += queries.map(query => "{query}{term}&")
    }

    missing = bo.get("/banks/none/alphabets/none/search").body
    var answered = 0
    for query in queries {
      for (outsider, paper) in [
        (bo, anns_paper),
        (leaver, anns_paper),
        (bo, anns_paper.replace(of_ann, of_bo)),
      ] {
        refusal = outsider.get("{paper}/search?{query}")
        expect refusal.status() == 404 and refusal.body == missing
      }

      // The id of Ann's entry is only a place to start from in Bo's own bank.
      own = bo.get("{bos_paper}/search?{query}")
      if own.status() == 400 { continue }

      answered += 1
      expect own.int_at("entries.size") == 1 and own.text_at("entries.0.word") == "Tea"
      expect ann.get("{anns_paper}/search?{query}").text_at("entries.0.word") == "tea"
    }

    // Any of three terms, with no crossing or one of two, but not nothing at all, paged in four
    // ways.
    expect answered == (8 * 3 - 1) * 4
  })
}

// This sends thousands of generated requests, and fails if one breaks a rule in state.stet, causes
// a panic or gets a 500.
test "no sequence of requests breaks a rule" (seed: request_search.Seed) with scenarios {
  request_search.run(with_server, seed, set_up_customer)
}

// Ann makes her bank in only one of two worlds, and the others must be sent the same in both.
test "nobody else can tell that Ann has a bank" with scenarios {
  set_time_limit(5m)
  two_worlds.run(with_server, worlds => {
    (ann, bo) = (sign_up("ann"), sign_up("bo"))
    _ = add_alphabet(bo, new_bank(bo), `{}`)
    _ = worlds.secretly(owner: ann, outsiders: [bo, anonymous()], () => {
      bank = new_bank(ann)
      _ = add_alphabet(ann, bank, `{}`)
      ann.post("{bank}/entries", `{"word":"tea"}`)
    })
  })
}

// Here both worlds have her bank, where Bo was once an editor. In one, it has a word like his.
test "someone who has left can't tell what's in Ann's bank" with scenarios {
  set_time_limit(5m)
  two_worlds.run(with_server, worlds => {
    (ann, bo) = (sign_up("ann"), sign_up("bo"))
    (of_ann, of_bo) = (new_bank(ann), new_bank(bo))
    bo_id = invite(ann, of_ann, bo, "editor")
    papers = [add_alphabet(bo, of_ann, `{}`), add_alphabet(bo, of_bo, `{}`)]
    _ = add_word(bo, of_bo, "t ea")
    _ = set_rules(bo, papers[1], hebrew)
    _ = ann.delete("{of_ann}/people/{bo_id}")
    _ = worlds.secretly(
      owner: ann,
      outsiders: [bo],
      () => ann.post("{of_ann}/entries", `{"word":"tea"}`),
    )
    for paper in papers {
      worlds.also_get([
        "{paper}/search?anagram=eat&limit=1",
        "{paper}/search?length=3&limit=1",
        "{paper}/search?length=2..4&limit=1",
        "{paper}/search?crosses=it&at=2&position=1&limit=1",
      ])
    }
  })
}

test "an old session needs the password to delete the account" with scenarios {
  with_server(() => {
    ann = sign_up("ann")
    wait(day)
    expect ann.delete("/me").status() == 403
    expect ann.call("DELETE", "/me", `{"password":"ann password"}`).status() == 204
  })
}
