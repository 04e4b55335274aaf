// Helpers for the tests that run the real server on a simulated network, disk and clock.
import json
import server/scenarios { TestClient, anonymous, as_user }
import ./main

pub const join_code = "sixteen-or-more-letters"

pub fn with_server(scene: fn()) {
  scenarios.run(main.main, settings: ["JOIN_CODE={join_code}"], scene)
}

pub fn sign_up(name: Str) -> TestClient {
  form = "name={name}&password={name}+password&code={join_code}"
  as_user(name).with_login(anonymous().post("/join", form, :form))
}

pub fn log_in(name: Str) -> TestClient {
  as_user(name)
    .with_login(anonymous().post("/login", "name={name}&password={name}+password", :form))
}

// Returns the new bank's path.
pub fn new_bank(owner: TestClient) -> Text {
  reply = owner.post("/banks", json.object().put("name", "Words of {owner.name}").finish())
  "/banks/{reply.text_at("id")}"
}

// Returns the person's id.
pub fn invite(owner: TestClient, bank: Str, person: TestClient, role: Str) -> Text {
  body = json.object().put("name", person.name).put("role", role).finish()
  owner.post("{bank}/people", body).text_at("id")
}

// Returns the entry's id.
pub fn add_word(setter: TestClient, bank: Str, word: Str) -> Text {
  setter.post("{bank}/entries", json.object().put("word", word).finish()).text_at("id")
}

// Returns the entries' ids.
pub fn import_words(setter: TestClient, bank: Str, words: [Text]) -> List<Text> {
  entries = words.map(word => Map.of_pairs([("word", word)]))
  reply = setter.post("{bank}/imports", json.object().put("entries", entries).finish())
  json.decode<List<Text>>(reply.json_at("ids"))
}

// Rules that ignore points and spaces, and give final letters their ordinary squares.
pub const hebrew = `
  {"ignore": ["\u0591..\u05c7", " "],
   "squares": [{"square": "כ", "forms": ["ך"]}, {"square": "מ", "forms": ["ם"]},
               {"square": "נ", "forms": ["ן"]}, {"square": "פ", "forms": ["ף"]},
               {"square": "צ", "forms": ["ץ"]}]}
  `

// Hebrew full spelling, which adds a vav or a yod for some points, where there isn't one already.
pub const full_spelling = `
  {"ignore": ["\u0591..\u05c7", " "],
   "squares": [{"square": "מ", "forms": ["ם"]}],
   "alternatives": [
     {"written": "\u05b9", "also": "ו", "not_on": ["ו"], "not_before": ["א", "ה"]},
     {"written": "\u05b4", "also": "י", "not_before": ["י", "\u05b0"]},
     {"written": "\u05bb", "also": "ו"}]}
  `

fn definition(editor: TestClient, rules: Str) -> Text {
  "\{\"name\":\"Paper of {editor.name}\",\"rules\":{rules}}"
}

// Returns the alphabet's path.
pub fn add_alphabet(editor: TestClient, bank: Str, rules: Str) -> Text {
  "{bank}/alphabets/{editor.post("{bank}/alphabets", definition(editor, rules)).text_at("id")}"
}

pub fn set_rules(editor: TestClient, alphabet: Str, rules: Str) -> scenarios.Reply {
  editor.put(alphabet, definition(editor, rules))
}

pub fn set_exception(
  editor: TestClient,
  alphabet: Str,
  entry_id: Str,
  texts: List<Text>,
) -> scenarios.Reply {
  editor.put("{alphabet}/exceptions/{entry_id}", json.object().put("spellings", texts).finish())
}
