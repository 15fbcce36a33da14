// Two digests pin forty games without `invite`, to catch a change that nobody meant to make.
import codec
import random
import sha256
import ./calendar { in_words }
import ./testing/players { Answers }
import ./testing/playing { Turn, last_of, turns }

// Plays a game without `invite`, whose answers come from its seed.
fn pinned_game(seed: Int) -> List<Turn> {
  var rng = random.new(seed), numbers = [u8(0); 34]
  for edit number in numbers { number = u8(rng.below(256)) }

  turns(seed, Answers { numbers })
}

// Returns a game's luck and its whole record, which has none of its prose.
fn facts_of(seed: Int) -> Text {
  played = pinned_game(seed)
  luck = played.filter_map(turn => {
    :dilemma(dilemma) = turn.question else return none
    (dilemma.lucky, dilemma.hinted, dilemma.sibling, dilemma.absent)
  })

  record = last_of(played).after.family

  // A record prints its fields' names, and this one had another when the digest was taken.
  events = "{record.events}".replace("late_date:", "turns:")
  "{luck} {record.today} {record.people} {events} {record.tellings} {record.lessons}"
}

// No rewording changes this digest, so it should never need taking again.
test "facts: forty games keep their people, dates, luck, lessons and prices" {
  games = List.filled_by(40, seed => facts_of(seed)).join("\n")
  expect codec.hex(sha256.sha256(games))
    == "e801fdbfd85665c128a565910bc802a27c9e067b2c5d21f6b0573bc1e91286f7"
}

// Returns the text of a game's questions, of its first results and of every memoir that it could
// end in, along with its lessons and its dates of death.
fn questions_results_and_memoirs(seed: Int) -> Text {
  var texts = List<Text>()
  for turn in pinned_game(seed) {
    // The question has its date, hint and prices, and the memoir has everyone's dates.
    texts += turn.asked[..turn.asked.size - 1] + turn.reply("quit")
    for lesson in turn.after.family.lessons[turn.before.family.lessons.size..] {
      texts.push("{lesson.child} {lesson.way.name} {lesson.depth}")
    }

    for person in turn.after.family.people { texts.push(in_words(person.dies)) }
    if turn.question is :dilemma(_) { texts.push(turn.followed[0]) }
    if turn.after.question is none { texts += turn.reply(turn.typed()) }
  }

  texts.join("\n")
}

// Rewording a scene or the memoir changes this digest. Take it again only if that was asked for.
test "words: forty games keep the text of their questions, first results and memoirs" {
  games = List.filled_by(40, seed => questions_results_and_memoirs(seed)).join("\n")
  expect codec.hex(sha256.sha256(games))
    == "7af9b78b7b12805b03305cbc013cab82a694e070c9329f86a19877bc1e7ed394"
}
