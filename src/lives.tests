// These tests hold the scenes' deeds and results to who could have been there.
import ./scenes { Scene, one_line }

// Returns every deed and result of a scene, each on one line.
fn deeds_and_results(scene: Scene) -> List<Text> {
  var texts = List<Text>()
  for choice in scene.choices {
    texts.push(choice.deed)
    for results in [choice.ends_well, choice.ends_badly] {
      texts.push(results.first)
      if results.late is some(text) { texts.push(text) }
    }
  }

  texts.map(text => one_line(text))
}

fn has_any_word(text: Str, words: Str) -> Bool {
  text.lower_ascii()
    .split_in(ascii_set_where(c => not c.is_letter()))
    .any(word => words.words().has(word))
}

// These are as in the scenes' blanks, or in plain words.
const sibling_words = """
  sibling siblings kin brother brothers sister sisters aunt aunts uncle uncles relation relations
  relative relatives
  """

// A life's household scenes come in any order, so any of the others may follow the quarrel.
test "a scene that can come during an estrangement has no brother or sister take part" {
  var texts = List<Text>()
  for script in scripts.filter(script => script.household.any(scene => scene.can_estrange)) {
    for scene in script.household.filter(scene => not scene.can_estrange) {
      texts += deeds_and_results(scene)
    }
  }

  expect not texts.is_empty()
  expect texts.filter(text => has_any_word(text, sibling_words)) == []
}

// Any of these could take in the whole household.
const sweeping_phrases: List<Text> = [
  "everyone", "everybody", "every living", "whole", "entire", "family", "household", "child",
  "all round", "all of", "all three", "they all", "<you> all",
]

// Each of these has been read in its place, and doesn't say that the household took part.
const harmless_phrases: List<Text> = [
  "a whole calfskin",
  "in front of the whole table",  // A child who's elsewhere isn't at it.
  "no family to send for",
  "calling the family too grand",
  "the family name",
  "the easiest family dinner",
  "the great family reunion",
  "had gone round the family",
]

fn is_sweeping(text: Str) -> Bool {
  var rest = text.lower_ascii()
  for phrase in harmless_phrases { rest = rest.replace(phrase, "") }
  sweeping_phrases.any(phrase => rest.contains(phrase))
}

// No child is born by the youth's scene, and none can miss one about moving house.
test "no deed or result of a scene that a child can miss has all the household take part" {
  texts = scripts
    .flat_map(script => script.household.filter(scene => scene.choices[0].way.theme != :home))
    .flat_map(scene => deeds_and_results(scene))
  expect harmless_phrases.all(phrase => texts.any(text => text.contains(phrase)))
  expect texts.filter(text => is_sweeping(text)) == []
}
