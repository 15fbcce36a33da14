// The family's record: who lived and when. Only this module can write to it, so the claims on
// `Family` hold for every game.
import time { Date }
import ./calendar

const age_of_majority = 18

pub type Sex = female | male

// A position in `Family.people`.
pub type PersonId = Size

pub data Person {
  name: Text,
  sex: Sex,
  born: Date,
  dies: Date,                // This may still be in the future.
  parent: PersonId? = none,  // The parent who was born into the family.
}

pub fn Person.age(self, day: Date) -> Int { calendar.age(@born, day) }

pub fn Person.is_alive(self, day: Date) -> Bool { @born <= day and day < @dies }

pub fn Person.is_living_adult(self, day: Date) -> Bool {
  @is_alive(day) and @age(day) >= age_of_majority
}

pub type Family { pub readonly today: Date, pub readonly people: List<Person> = [] }
  // Everyone was born by today, to a parent who was alive and grown up.
  claim every person in @people { person.born <= @today and person.born < person.dies }
  claim every id, person in @people {
    if person.parent is some(parent) {
      parent < id and @people[parent].is_living_adult(person.born)
    }
  }
  // Time never runs backwards.
  claim every method { old @today <= @today }

pub fn Family.new(today: Date) -> Family { Family { today } }

pub fn Family.wait_until(edit self, day: Date) {
  require @today <= day

  @today = day
}

pub fn Family.add(edit self, take person: Person) -> PersonId {
  require person.is_alive(@today)
  require if person.parent is some(parent) {
    parent < @people.size and @people[parent].is_living_adult(person.born)
  }

  @people.push(person)
  @people.size - 1
}

// Returns the children from the eldest to the youngest, if they were added as they were born.
pub fn Family.children(self, parent: PersonId) -> List<PersonId> {
  var children = List<PersonId>()
  for id, person in @people {
    if person.parent == parent { children.push(id) }
  }

  children
}
