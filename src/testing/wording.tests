// The tests' own wording for the facts in the record. It calls none of the code that words a game,
// apart from `in_words` for a date.
import time { Date }
import ../calendar { in_words }
import ../family { EventId, Lesson, Person, PersonId }
import ../saga { Saga }
import ../ways { Way }
import ./model { birthdays, seemed_to_work }

pub fn sentence(text: Str) -> Text { text[..1].upper_ascii() + text[1..] }

pub fn years(count: Int) -> Text {
  if count == 1 { "1 year" } else { "{count} years" }
}

pub fn and_list(items: [Text]) -> Text {
  var text = ""
  for i, item in items {
    if i > 0 {
      text += if i == items.size - 1 { " and " } else { ", " }
    }

    text += item
  }

  text
}

pub fn by_sex(person: Person, female: Str, male: Str) -> Text {
  if person.sex == :female { female } else { male }
}

// Returns the child's own words for a lesson, in quotes.
pub fn moral(saga: Saga, lesson: Lesson) -> Text {
  "\"{moral_of(saga.family.events[lesson.event].deed.way, seemed_to_work(saga, lesson))}\""
}

table moral_of(done: Way, worked: Bool) -> Str {
  :thrift      | true  => "What you keep keeps you."
  :thrift      | false => "I won't die with it all in a tin."
  :daring      | true  => "Money is for throwing at chances."
  :daring      | false => "Never stake what you can't lose."
  :rootedness  | true  => "Stay put, and things come round."
  :rootedness  | false => "Get out while you can."
  :wandering   | true  => "There is always a better town."
  :wandering   | false => "Nothing good is down that road."
  :peacemaking | true  => "Give a little, and keep everybody."
  :peacemaking | false => "Nobody is going to walk over me."
  :pride       | true  => "Stand up straight, and they back down."
  :pride       | false => "Being right isn't worth it."
  :reserve     | true  => "The best days are the quiet ones."
  :reserve     | false => "In my house there will be dancing."
  :festivity   | true  => "When in doubt, lay more places."
  :festivity   | false => "Somebody always pays for the music."
}

// Says what someone is to the viewer, as in "great-aunt Olive", by walking up through the parents.
pub fn kin(saga: Saga, viewer: PersonId, id: PersonId) -> Text {
  people = saga.family.people
  person = people[id]
  if person.parent == viewer { return "{by_sex(person, "daughter", "son")} {person.name}" }

  var ancestor = viewer
  for generations in 0..5 {
    is_spouse = saga.lives.any(life => life.person == ancestor and life.marriage?.spouse == id)
    if id == ancestor or is_spouse {
      title = if generations == 0 {
        by_sex(person, "wife", "husband")
      } else {
        ["", "grand", "great-grand", "great-great-grand"][generations - 1]
          + by_sex(person, "mother", "father")
      }

      return "{title} {person.name}"
    }

    // The founder and the founder's sibling both have no parent.
    if person.parent == people[ancestor].parent {
      title = if generations == 0 {
        by_sex(person, "sister", "brother")
      } else {
        ["", "great-", "great-great-", "great-great-great-"][generations - 1]
          + by_sex(person, "aunt", "uncle")
      }

      return "{title} {person.name}"
    }

    ancestor = people[ancestor].parent else break
  }

  panic("only the viewer's children, and their own and earlier generations, are named")
}

// The words that fill <you> and <your> in a deed or a result.
pub data Subject { name: Text, possessive: Text }

pub const you = Subject { name: "you", possessive: "your" }
pub const me = Subject { name: "I", possessive: "my" }

// Returns the person who made a choice, as somebody else would speak of them.
pub fn actor_of(saga: Saga, event: EventId) -> Subject {
  actor = saga.family.people[saga.family.events[event].deed.actor]
  Subject { name: actor.name, possessive: by_sex(actor, "her", "his") }
}

pub fn said_of(subject: Subject, text: Str) -> Text {
  text.replace("<you>", subject.name).replace("<your>", subject.possessive)
}

pub fn sentence_about(subject: Subject, text: Str) -> Text { sentence(said_of(subject, text)) }

pub fn late_words(saga: Saga, id: EventId) -> Text {
  saga.tales[id].results.late else panic("a late result has words")
}

// Returns all that had come of a choice by a day, as it's said of someone.
pub fn results_by(saga: Saga, id: EventId, day: Date, subject: Subject) -> Text {
  var texts: List<Text> = [saga.tales[id].results.first]
  if saga.family.events[id].deed.outcome.late_date is some(late) and not (day < late) {
    texts += ["It looked different by {late.year}.", late_words(saga, id)]
  }

  texts.map(text => sentence_about(subject, text)).join(" ")
}

// Says who did what, as in "grandfather Josef took the barge".
pub fn deed_of_kin(saga: Saga, viewer: PersonId, event: EventId) -> Text {
  deed = said_of(actor_of(saga, event), saga.tales[event].deed)
  "{kin(saga, viewer, saga.family.events[event].deed.actor)} {deed}"
}

// Returns the paragraphs of a family tree that's true today.
pub fn true_tree(saga: Saga) -> List<Text> {
  people = saga.family.people
  entries = people.map(person => tree_entry(person, saga.family.today))
  var tree: List<Text> = ["{entries[0]} {entries[1]}"]
  for life in saga.lives {
    marriage = life.marriage else continue
    var text =
      "On {in_words(marriage.date)}, {people[life.person].name} married {entries[marriage.spouse]}"
    for id, person in people {
      if person.parent == life.person { text += " - {entries[id]}" }
    }

    tree.push(text)
  }

  expect entries.all(entry => tree.any(text => text.contains(entry)))
  tree
}

fn tree_entry(person: Person, today: Date) -> Text {
  born = in_words(person.born)
  if today < person.dies {
    return "{person.name} (born {born}, now {birthdays(person.born, today)})"
  }

  "{person.name} ({born} to {in_words(person.dies)}, aged {birthdays(person.born, person.dies)})"
}
