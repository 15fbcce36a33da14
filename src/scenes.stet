// What a turning point is made of. The scenes themselves are in lives/, a file for each generation.
//
// Their text has blanks, such as <spouse>, which a `Cast` fills. A deed or a result is told to the
// player and again in the memoir, so it's in the past tense, and a `Voice` fills its <you> and
// <your>. A first result has to be something that a child could see at the time.
import ./tales { Results }
import ./ways { Way }

pub data Choice {
  way: Way,
  label: Text,
  deed: Text,  // This follows a subject, as in "Anton took the barge".
  sign: Text,  // A hint that this is the choice that will end well.
  ends_well: Results,
  ends_badly: Results,
}

// Its day of the month is drawn, so its text can't say which day of the week or the year it is.
pub data Scene {
  title: Text,
  month: Int,
  setup: Text,
  choices: [Choice; 2],
  can_estrange: Bool = false,  // If pride goes badly, the player and <sibling> stop speaking.
}

// A choice that a brother or sister makes on a birthday, which may be in any season. Its only
// blanks are <you> and <your>, and it has to leave them free to turn up in the player's scenes.
pub data Anecdote { way: Way, deed: Text, went_well: Text, went_badly: Text }

// The scenes of one generation. Those in `household` can come in any order, and only they may name
// a <spouse>. Only `youth` may name a <parent>, who might not live to see the others.
pub data Script {
  opening: Text,
  youth: Scene,
  household: [Scene; 4],
  anecdotes: List<Anecdote> = [],  // Two for each way, since both siblings may have one trait.
}

// The names that fill a scene's blanks, as in ("spouse", "Marta").
pub data Cast { blanks: List<(Text, Text)> }

// Joins the lines that a text was broken into in its source.
pub fn one_line(text: Str) -> Text { text.replace("\n", " ") }

// The result is one line.
pub fn Cast.fill(self, text: Str) -> Text {
  var filled = one_line(text)
  for (blank, name) in @blanks { filled = filled.replace("<{blank}>", name) }
  filled
}

pub fn Cast.fill_results(self, results: Results) -> Results {
  Results { first: @fill(results.first), late: results.late.map(text => @fill(text)) }
}

// How the person who chose is spoken of.
pub data Voice { name: Text, possessive: Text }

pub const first_person = Voice { name: "I", possessive: "my" }
pub const second_person = Voice { name: "you", possessive: "your" }

pub fn Voice.fill(self, text: Str) -> Text {
  text.replace("<you>", @name).replace("<your>", @possessive)
}

pub fn Voice.sentence(self, text: Str) -> Text { capitalized(@fill(text)) }

pub fn capitalized(text: Str) -> Text {
  text.first_bytes(1).upper_ascii() + text[min(1, text.size)..]
}

expect Cast { blanks: [("home", "Alderford")] }.fill("<home>,\n<you>") == "Alderford, <you>"
expect second_person.sentence("<you> kept <your> word.") == "You kept your word."

expect Voice { name: "Ida", possessive: "her" }.sentence("<you> kept <your> word.")
  == "Ida kept her word."
