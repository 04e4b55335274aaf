// These tests run the real server on a simulated network, disk and clock.
import tasks
import server/access_test { Customer }
import server/request_search
import server/scenarios { anonymous, day, kill, start, wait }
import server/two_worlds
import ./clients {
  add_alphabet, add_word, hebrew, invite, log_in, new_bank, set_rules, sign_up, with_server,
}

test "a bank is made once for each idempotency key, even across a crash" with scenarios {
  with_server(() => {
    ann = sign_up("ann").with_header("idempotency-key", "k")
    bank = new_bank(ann)
    kill()
    start([])
    expect new_bank(ann) == bank
  })
}

// This runs many times, each with a different fault inside `simulate`: a crash, a power loss, a
// full disk or a failed sync.
test "whatever fails, what was acknowledged is kept, and the index agrees with the bank"
    with scenarios {
  set_time_limit(5m)
  with_server(() => {
    ann = sign_up("ann")
    bank = new_bank(ann)
    paper = add_alphabet(ann, bank, `{}`)
    _ = add_word(ann, bank, "a-b")
    send = [
      ann.with_header("idempotency-key", "k")
        .new_request("POST", "{bank}/entries", `{"word":"ab"}`),
      ann.new_request("PUT", paper, `{"name":"Paper","rules":{"ignore":["-"]}}`),
    ]
    replies = simulate(() => tasks.map_index(2, i => send[i].send()))

    entries = ann.get("{bank}/entries").int_at("entries.size")
    found = ann.get("{paper}/search?anagram=ba")
    if replies[0].end is :status(201) { expect entries == 2 }
    if replies[1].end is :status(200) { expect found.int_at("version") == 2 }
    expect found.int_at("entries.size")
      == if found.int_at("version") == 2 { entries } else { entries - 1 }

    // A client that got no reply tries again.
    expect send[0].send().status() == 201 and send[1].send().status() == 200
    found_again = ann.get("{paper}/search?anagram=ba")
    expect found_again.int_at("version") == 2 and found_again.int_at("entries.size") == 2
  })
}

// The next three tests find each route by themselves, starting from what this sets up.
fn set_up_customer(name: Str) -> Customer {
  (owner, spare) = (sign_up(name), log_in(name))
  (setter, leaver) = (sign_up("{name}-setter"), sign_up("{name}-leaver"))
  bank = new_bank(owner)
  _ = invite(owner, bank, setter, "setter")
  _ = add_word(setter, bank, "{name} tea")
  paper = add_alphabet(owner, bank, `{}`)
  _ = set_rules(owner, paper, hebrew)
  _ = owner.get("{paper}/search?crosses=tea&at=1")
  leaver_id = invite(owner, bank, leaver, "editor")
  Customer {
    people: [owner, setter],
    leavers: [
      (spare, spare.new_request("POST", "/logout", "")),
      (leaver, owner.new_request("DELETE", "{bank}/people/{leaver_id}", "")),
    ],
  }
}

test "each route keeps customers apart" with scenarios {
  set_time_limit(5m)

  // An owner may add any member to their own bank, by name.
  access_test.run(with_server, set_up_customer, [:shared_input("POST /banks/:bank/people", "name")])
}

// This sends thousands of generated requests, and fails if one breaks a rule in state.stet, causes
// a panic or gets a 500.
test "no sequence of requests breaks a rule" (seed: request_search.Seed) with scenarios {
  request_search.run(with_server, seed, set_up_customer)
}

// Ann makes her bank in only one of two worlds, and the others must be sent the same in both.
test "nobody else can tell that Ann has a bank" with scenarios {
  set_time_limit(5m)
  two_worlds.run(with_server, worlds => {
    (ann, bo) = (sign_up("ann"), sign_up("bo"))
    _ = add_alphabet(bo, new_bank(bo), `{}`)
    _ = worlds.secretly(owner: ann, outsiders: [bo, anonymous()], () => {
      bank = new_bank(ann)
      _ = add_alphabet(ann, bank, `{}`)
      ann.post("{bank}/entries", `{"word":"tea"}`)
    })
  })
}

test "an old session needs the password to delete the account" with scenarios {
  with_server(() => {
    ann = sign_up("ann")
    wait(day)
    expect ann.delete("/me").status() == 403
    expect ann.call("DELETE", "/me", `{"password":"ann password"}`).status() == 204
  })
}
