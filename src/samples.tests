// Rules that several files' tests use, with or without a server.
import ./alphabet { Alphabet, Rules }
import ./state { Definition, Name }

// Rules that ignore points and spaces, and give final letters their ordinary squares.
pub const hebrew = `
  {"ignore": ["\u0591..\u05c7", " "],
   "squares": [{"square": "כ", "forms": ["ך"]}, {"square": "מ", "forms": ["ם"]},
               {"square": "נ", "forms": ["ן"]}, {"square": "פ", "forms": ["ף"]},
               {"square": "צ", "forms": ["ץ"]}]}
  `

// Hebrew full spelling, which adds a vav or a yod for some points, where there isn't one already.
pub const full_spelling = `
  {"ignore": ["\u0591..\u05c7", " "],
   "squares": [{"square": "מ", "forms": ["ם"]}],
   "alternatives": [
     {"written": "\u05b9", "also": "ו", "not_on": ["ו"], "not_before": ["א", "ה"]},
     {"written": "\u05b4", "also": "י", "not_before": ["י", "\u05b0"]},
     {"written": "\u05bb", "also": "ו"}]}
  `

// What the routes would save for these rules.
pub fn definition(rules: Rules, name: Name = "Paper") -> Definition {
  Definition { name, rules, alphabet: Alphabet(rules) catch _ { panic("the rules are bad") } }
}
