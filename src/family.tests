import ./calendar { date }
import ./testing/model { true_origin }

const anton = 0
const ida = 1
const tom = 2

fn born_in(year: Int, name: Str, sex: Sex, parent: PersonId?) -> Person {
  Person { name, sex, born: date(year, 6, 15), dies: date(year + 75, 9, 1), parent }
}

// On 1 July 1895, Anton is 35, Ida is 9 and Tom is 4.
fn household() -> Family {
  var family = Family(date(1895, 7, 1))
  _ = family.add(born_in(1860, "Anton", :male, none))
  _ = family.add(born_in(1886, "Ida", :female, anton))
  _ = family.add(born_in(1891, "Tom", :male, anton))
  family
}

test "a parent has their own children, and no one else's" {
  expect household().children(anton) == [ida, tom]
  expect household().children(ida).is_empty()
}

test "a life includes the day of birth, and not the day of death" {
  person = household().people[anton]
  expect not person.is_alive(date(1860, 6, 14)) and person.is_alive(date(1860, 6, 15))
  expect person.is_alive(date(1935, 8, 31)) and not person.is_alive(date(1935, 9, 1))
}

const worked = Outcome { began_well: true }
const hurt = Outcome { began_well: false }

fn deed_by(actor: PersonId, way: Way, outcome: Outcome, witnesses: List<PersonId>) -> Deed {
  Deed { actor, way, witnesses, outcome }
}

test "a child copies what worked, and rebels against what hurt" {
  var family = household()
  _ = family.decide(deed_by(anton, :daring, worked, [ida]))
  _ = family.decide(deed_by(anton, :wandering, hurt, [ida]))
  expect family.lessons.map(lesson => lesson.way) == [:daring, :rootedness]
}

test "a child who wasn't there learns nothing" {
  var family = household()
  _ = family.decide(deed_by(anton, :daring, worked, []))
  expect family.lessons.is_empty()
}

test "how deep a lesson goes depends on the child's age" {
  (age, depth) = each((4, 0), (5, 2), (6, 2), (7, 3), (12, 3), (13, 2), (17, 2), (18, 0))
  var family = household()
  family.wait_until(date(1891 + age, 7, 1))
  _ = family.decide(deed_by(anton, :pride, worked, [tom]))
  expect family.lessons.sum(lesson => lesson.depth) == depth
}

test "a lesson stands when the choice turns out differently" {
  var family = household()
  outcome = Outcome { began_well: true, late_date: date(1897, 1, 1) }
  _ = family.decide(deed_by(anton, :daring, outcome, [ida]))
  family.wait_until(date(1898, 1, 1))
  expect family.lessons.map(lesson => lesson.way) == [:daring]
}

test "a story is judged by what can be seen on the day it's told" {
  (day, way) = each((date(1896, 12, 31), Way.daring), (date(1897, 1, 1), Way.thrift))
  var family = household()
  outcome = Outcome { began_well: true, late_date: date(1897, 1, 1) }
  event = family.decide(deed_by(anton, :daring, outcome, []))
  family.wait_until(day)
  family.tell(event, [tom])
  expect family.lessons == [Lesson { child: tom, event, date: day, source: :told, way, depth: 1 }]
}

test "a story can reach a child who was born after it happened" {
  var family = household()
  event = family.decide(deed_by(anton, :festivity, worked, []))
  family.wait_until(date(1920, 1, 1))
  grandchild = family.add(born_in(1912, "Vera", :female, ida))
  family.tell(event, [ida, grandchild])
  expect family.lessons.map(lesson => (lesson.child, Int(lesson.depth))) == [(grandchild, 2)]
}

// Ida is 9 when she sees Anton's daring hurt, and is now 24.
fn thrifty_ida() -> Family {
  var family = household()
  _ = family.decide(deed_by(anton, :daring, hurt, [ida]))
  family.wait_until(date(1910, 7, 1))
  family
}

test "a lesson makes one way easy and the other costly, and leaves other themes alone" {
  family = thrifty_ida()
  expect family.motive_for(ida, :thrift) == :habit(family.lessons[0])
  expect family.motive_for(ida, :daring) == :defiance(family.lessons[0], 3)
  expect family.motive_for(ida, :pride) == :free
  expect family.motive_for(tom, :daring) == :free
}

test "a habit costs nothing" {
  var family = thrifty_ida()
  _ = family.decide(deed_by(ida, :thrift, worked, []))
  expect family.people[ida].dies == date(1961, 9, 1)
}

test "a reluctance is overcome once, for years of life" {
  var family = thrifty_ida()
  _ = family.decide(deed_by(ida, :daring, worked, []))
  expect family.people[ida].dies == date(1958, 9, 1)
  _ = family.decide(deed_by(ida, :daring, worked, []))
  expect family.people[ida].dies == date(1958, 9, 1)
  expect family.motive_for(ida, :thrift) == :free
}

test "lessons that disagree weaken each other, and can cancel out" {
  var family = household()
  outcome = Outcome { began_well: true, late_date: date(1897, 1, 1) }
  event = family.decide(deed_by(anton, :daring, outcome, [ida]))
  family.wait_until(date(1898, 1, 1))
  family.tell(event, [ida])
  expect family.leaning(ida, :money) == Leaning { origin: family.lessons[0], strength: 1 }
  family.wait_until(date(1901, 1, 1))
  family.tell(event, [ida])
  expect family.leaning(ida, :money) is none
}

test "later lessons on a trait's side strengthen it, and leave its origin alone" {
  var family = household()
  for age in [5, 8, 11, 14] {
    family.wait_until(date(1891 + age, 7, 1))
    _ = family.decide(deed_by(anton, :pride, worked, [tom]))
  }

  expect family.leaning(tom, :quarrels) == Leaning {
    origin: Lesson {
      child: tom,
      event: 0,
      date: date(1896, 7, 1),
      source: :witnessed,
      way: :pride,
      depth: 2,
    },
    strength: 10,
  }
}

// Anton makes a choice about money or a quarrel, and the children see it or are told that same day.
data Occasion { is_money: Bool, outcome_is_good: Bool, source: Source, months_later: u8 }

test "a trait is traced to the lesson since which it's been held, however the lessons fall" (
  occasions: List<Occasion>,
) {
  var family = household()
  for occasion in occasions {
    // Both children are grown up by then, and have nothing more to learn.
    if family.today.year > 1909 { break }
    family.wait_until(calendar.months_after(family.today, Int(occasion.months_later) % 24))
    way: Way = if occasion.is_money { :thrift } else { :pride }
    outcome = Outcome { began_well: occasion.outcome_is_good }
    match occasion.source {
      :witnessed => _ = family.decide(deed_by(anton, way, outcome, [ida, tom]))
      :told => family.tell(family.decide(deed_by(anton, way, outcome, [])), [ida, tom])
    }

    for child in [ida, tom] {
      for theme in Theme.all {
        expect family.leaning(child, theme)?.origin == true_origin(family.lessons, child, theme)
      }
    }
  }
}

test "a thread runs through a habit or a defiance to the choice that began it" {
  way = each(Way.thrift, Way.daring)
  var family = thrifty_ida()
  family.wait_until(date(1920, 1, 1))
  vera = family.add(born_in(1912, "Vera", :female, ida))
  _ = family.decide(deed_by(ida, way, worked, [vera]))
  thread = family.thread(family.lessons[1])
  expect thread.map(link => (Int(link.child), link.way)) == [(vera, way), (ida, :thrift)]
}
