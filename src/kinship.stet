// Who is who in the family, and when they lived.
import ./calendar { in_words }
import ./family { Person, PersonId }
import ./page { Page }
import ./saga { Saga }

// Returns what someone is to the heir of a generation, as in "great-aunt Olive". They can't be that
// heir, or of a later generation unless they're the heir's child.
pub fn relative(saga: Saga, generation: Int, id: PersonId) -> Text {
  person = saga.family.people[id]
  if saga.lives.get(generation) is some(life) and person.parent == life.person {
    return "{person.sex.child} {person.name}"
  }

  found = saga.lives.find_where(life => life.members().has(id))

  // Only the narrator's brothers and sisters belong to no life that was played.
  theirs = found else return "{person.sex.sibling} {person.name}"
  is_sibling = saga.lives[theirs].siblings.has(id)
  title: Text = match (generation - theirs, is_sibling) {
    (0, true) => person.sex.sibling
    (0, false) => person.sex.spouse
    (1, false) => person.sex.parent
    (steps, true) => "great-".repeat(steps - 1) + person.sex.parents_sibling
    (steps, false) => "great-".repeat(steps - 2) + "grand{person.sex.parent}"
  }

  "{title} {person.name}"
}

// Lists everyone who has been born so far. It doesn't give away a death that's still to come.
pub fn write_tree(edit page: Page, saga: Saga) {
  people = saga.family.people
  founder = saga.lives[0]
  page.gap()
  for id in [founder.person] + founder.siblings { page.item("", with_dates(saga, people[id])) }

  for life in saga.lives {
    marriage = life.marriage else continue
    page.paragraph(
      "On {in_words(marriage.date)}, {people[life.person].name} married "
        + with_dates(saga, people[marriage.spouse])
    )

    for child in saga.family.children(life.person) {
      page.item("  - ", with_dates(saga, people[child]))
    }
  }
}

fn with_dates(saga: Saga, person: Person) -> Text {
  today = saga.family.today
  if person.is_alive(today) {
    "{person.name} (born {in_words(person.born)}, now {person.age(today)})"
  } else {
    dates = "{in_words(person.born)} to {in_words(person.dies)}"
    "{person.name} ({dates}, aged {person.age(person.dies)})"
  }
}

test "the tree has no death or birth that's still to come" {
  var page = Page()
  write_tree(edit page, Saga(3))
  expect page.lines
    == ["", "Josef (born 7 August 1861, now 21)", "Gustav (born 6 December 1864, now 18)"]
}
