// Helpers for the tests that run the real server on a simulated network, disk and clock.
import json
import server/scenarios { BodyType, Reply, TestClient, anonymous, as_user }
import ./main

pub const join_code = "sixteen-or-more-letters"

pub fn with_server(scene: fn()) {
  scenarios.run(main.main, settings: ["JOIN_CODE={join_code}"], scene)
}

// A member's password is their name and " password", unless a test gives another.
fn send_login(path: Str, name: Str, password: Str?, code: Str?, body_type: BodyType) -> Reply {
  var fields = Map<Text, Text>()
  fields["name"] = name
  fields["password"] = password else "{name} password"
  if code is some(text) { fields["code"] = text }

  form = fields.map((field, value) => "{field}={value.percent_encode()}").join("&")
  anonymous().post(path, if body_type is :form { form } else { json.encode(fields) }, body_type)
}

pub fn try_to_join(name: Str, code: Str? = join_code, password: Str? = none) -> Reply {
  send_login("/join", name, password, code, :json)
}

pub fn try_to_log_in(name: Str, password: Str? = none) -> Reply {
  send_login("/login", name, password, none, :json)
}

// These two send forms. With JSON, the tests of two worlds in main.tests outgrow their limit.
pub fn sign_up(name: Str) -> TestClient {
  as_user(name).with_login(send_login("/join", name, none, join_code, :form))
}

pub fn log_in(name: Str) -> TestClient {
  as_user(name).with_login(send_login("/login", name, none, none, :form))
}

// Returns the new bank's path.
pub fn new_bank(owner: TestClient) -> Text {
  reply = owner.post("/banks", json.object().put("name", "Words of {owner.name}").finish())
  "/banks/{reply.text_at("id")}"
}

pub fn try_to_invite(owner: TestClient, bank: Str, name: Str, role: Str = "setter") -> Reply {
  owner.post("{bank}/people", json.object().put("name", name).put("role", role).finish())
}

// Returns the person's id.
pub fn invite(owner: TestClient, bank: Str, person: TestClient, role: Str) -> Text {
  try_to_invite(owner, bank, person.name, role).text_at("id")
}

// Returns the entry's id.
pub fn add_word(setter: TestClient, bank: Str, word: Str) -> Text {
  setter.post("{bank}/entries", json.object().put("word", word).finish()).text_at("id")
}

// Returns the entries' ids.
pub fn import_words(setter: TestClient, bank: Str, words: [Text]) -> List<Text> {
  entries = words.map(word => Map.of_pairs([("word", word)]))
  reply = setter.post("{bank}/imports", json.object().put("entries", entries).finish())
  json.decode<List<Text>>(reply.json_at("ids"))
}

fn alphabet_body(editor: TestClient, rules: Str) -> Text {
  "\{\"name\":\"Paper of {editor.name}\",\"rules\":{rules}}"
}

// Returns the alphabet's path.
pub fn add_alphabet(editor: TestClient, bank: Str, rules: Str) -> Text {
  "{bank}/alphabets/{editor.post("{bank}/alphabets", alphabet_body(editor, rules)).text_at("id")}"
}

pub fn set_rules(editor: TestClient, alphabet: Str, rules: Str) -> Reply {
  editor.put(alphabet, alphabet_body(editor, rules))
}

pub fn set_exception(editor: TestClient, alphabet: Str, entry_id: Str, texts: List<Text>) -> Reply {
  editor.put("{alphabet}/exceptions/{entry_id}", json.object().put("spellings", texts).finish())
}

// The words of a page's entries.
pub fn words(reply: Reply) -> List<Text> {
  List.filled_by(Size(reply.int_at("entries.size")), i => reply.text_at("entries.{i}.word"))
}
