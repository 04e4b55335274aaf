import json
import server/scenarios {
  anonymous, as_user, checkpoint, count_writes_containing, kill, run_command, start, start_command,
  stored_rows, wait,
}
import ./clients { join_code, sign_up, try_to_join, try_to_log_in, with_server }
import ./main

with scenarios

test "only someone with the code can join" {
  with_server(() => {
    ann = as_user("ann").with_login(try_to_join("ann", join_code))
    expect ann.get("/banks").status() == 200

    saved = stored_rows()
    for code in [none, some(""), some("sixteen-or-more-letter")] {
      expect try_to_join("bo", code).status() == 403
    }

    expect stored_rows() == saved
    expect try_to_log_in("bo").status() == 401
    expect try_to_join("bo", join_code).status() == 200
  })
}

test "a wrong code doesn't tell whether a name is taken" {
  with_server(() => {
    _ = sign_up("ann")
    (taken, free) = (try_to_join("ann", "wrong"), try_to_join("cy", "wrong"))
    expect taken.status() == 403 and free.status() == 403 and taken.body == free.body
  })
}

test "members stay when the code is unset, emptied or changed, and the old one lets nobody in" {
  scenarios.run(main.main, () => {
    // A variable that's given to `start` can't be unset again, so this run is a command.
    kill()
    first_run = start_command("JOIN_CODE={join_code}")
    wait(1s)
    ann = sign_up("ann")
    first_run.signal(:kill)
    _ = first_run.wait_for_exit(1s)

    changes: List<List<Text>> = [[], ["JOIN_CODE="], ["JOIN_CODE=another-code-altogether"]]
    for change in changes {
      start(change)
      expect ann.get("/banks").status() == 200
        and clients.log_in("ann").get("/banks").status() == 200
      for code in [some(join_code), some(""), none] {
        expect try_to_join("cy", code).status() == 403
      }
    }
  })
}

test "the server doesn't start with a code of under 16 characters" {
  with_server(() => {
    kill()

    // The last has 30 bytes.
    for code in ["short", "q", "fifteen-letters", "א".repeat(15)[..]] {
      server = start_command("JOIN_CODE={code}")
      expect server.wait_for_exit(5s) == 2 and server.stderr().contains("JOIN_CODE")
      if code.size > 5 { expect not server.stderr().contains(code) }
    }

    start(["JOIN_CODE={"א".repeat(16)}"])
    expect try_to_join("ann", "א".repeat(16)).status() == 200
  })
}

test "the code is never in a reply, a log or the saved data" {
  with_server(() => {
    since = checkpoint()
    start([])
    keyed = anonymous().with_header("idempotency-key", "k")
    form = "name=annabel&password=a+long+password&code={join_code}"
    replies = [
      keyed.post("/join", form, :form),
      keyed.post("/join", form, :form),
      try_to_join("annabel", join_code),
      try_to_join("", join_code),
      try_to_join("bo", "{join_code}!"),
      anonymous().post("/join?code={join_code}", "\{\"code\":\"{join_code}\","),
    ]
    wait(1m)
    expect not replies.any(reply => reply.contains(join_code))
    expect since.places_reached(join_code) == [] and not since.output().contains(join_code)
    expect count_writes_containing(join_code) == 0 and count_writes_containing("annabel") > 0
  })
}

// What someone who hasn't been given the code might send as `code`.
type Guess =
  | nothing
  | text(Text)
  | start_of_code(u8)
  | end_of_code(u8)
  | code_and_more(Char)
  | code_with_a_slip(u8, Char)
  | code_in_capitals
  | code_in_a_list
  | null
  | yes
  | number(Int)

type Guesses = List<Guess> where it.size <= 6

// Returns the body's last field, as JSON.
fn Guess.field(self) -> Text {
  value: Text = match self {
    :nothing => return ""
    :text(text) => json.quote(text)
    :start_of_code(at) => json.quote(join_code[..Int(at) % join_code.size])
    :end_of_code(at) => json.quote(join_code[Int(at) % join_code.size + 1..])
    :code_and_more(c) => json.quote("{join_code}{c}")
    :code_with_a_slip(at, c) => {
      i = Int(at) % join_code.size
      json.quote("{join_code[..i]}{c}{join_code[i + 1..]}")
    }
    :code_in_capitals => json.quote(join_code.upper_ascii())
    :code_in_a_list => json.encode([join_code])
    :null => "null"
    :yes => "true"
    :number(n) => "{n}"
  }

  ",\"code\":{value}"
}

// This finds a new route by itself.
test "without the code, no route saves anything for a stranger, and joining gets one reply" (
  guesses: Guesses,
  is_closed: Bool,
) {
  with_server(() => {
    _ = sign_up("ann")
    if is_closed { start(["JOIN_CODE="]) }

    saved = stored_rows()
    refusal = try_to_join("bo", none)
    expect refusal.status() == 403
    for guess in guesses {
      if not is_closed and guess.field() == Guess.text(join_code).field() { continue }

      login = "\"password\":\"a long password\"{guess.field()}"
      for name in ["ann", "bo", ""] {
        reply = anonymous().post("/join", "\{\"name\":\"{name}\",{login}}")
        expect reply.status() == 403 and reply.body == refusal.body
      }
    }

    body = "\{\"name\":\"bo\",\"password\":\"a long password\"{guesses.first()?.field() else ""}}"
    for (method, pattern) in scenarios.served_routes() {
      if pattern != "/join" { _ = anonymous().call(method, pattern, body) }
    }

    expect stored_rows() == saved
  })
}
