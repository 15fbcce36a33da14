import ./reading { day_it_began }

// Plays until the answers run out or the saga is over.
fn played(seed: Int, answers: [u8]) -> Saga {
  var saga = Saga(seed)
  for answer in answers {
    count = saga.question?.answer_count() else break
    saga.answer(Int(answer) % count)
  }

  saga
}

// Returns the paragraphs of one chapter, each on one line.
fn chapter(saga: Saga, theme: Theme) -> List<Text> {
  var page = Page()
  write_chapter(edit page, saga, theme)
  page.lines.join("\n").split_text("\n\n").map(paragraph => paragraph.replace("\n", " "))
}

test "every trait of every relative is named beside the day it began" (
  seed: Int,
  answers: [u8; 40],
) {
  saga = played(seed, answers)
  for theme in Theme.all {
    paragraphs = chapter(saga, theme)
    for id, person in saga.family.people {
      leaning = saga.family.leaning(id, theme) else continue
      date = in_words(saga.family.events[day_it_began(saga, leaning.origin)].date)
      about_day =
        paragraphs.filter(text => text.contains(" began in ") and text.contains(", on {date},"))
      expect about_day.size == 1
      if id == saga.heir() {
        expect about_day[0].starts_with("And there the thread ends")
        expect paragraphs[1].contains("Call it {leaning.origin.way.name}.")
      } else {
        (_, holders) = about_day[0].cut_text("the {leaning.origin.way.name} of ")
        expect holders is some(clause) and clause.cut(';').0.contains(person.name)
      }
    }
  }
}

test "the memoir tells no deed or result that wasn't played" (seed: Int, answers: [u8; 40]) {
  saga = played(seed, answers)
  for theme in Theme.all {
    for paragraph in chapter(saga, theme).filter(text => text.contains("drew the moral")) {
      expect saga.family.lessons.any(lesson => {
        voice = third_person(saga, lesson.event)
        paragraph.starts_with("On {in_words(lesson.date)} ")
          and paragraph.contains(voice.fill(saga.tales[lesson.event].deed))
          and paragraph.contains(voice.sentence(saga.result_on(lesson.event, lesson.date)))
      })
    }
  }
}

test "a saga can end at any question, and has a memoir once something has been handed down" {
  saga = played(7, List.filled(each(0..32), u8(1)))
  var page = Page()
  write(edit page, saga)
  expect page.lines.is_empty() == (saga.lives.size == 1)
}
