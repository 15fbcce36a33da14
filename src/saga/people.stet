// How people come into the family, and how their names and dates are drawn.
part of saga

// How long someone lives if they pay for nothing.
const shortest_life = 72
const longest_life = 80

pub data Marriage { spouse: PersonId, date: Date }

fn Saga.marry(edit self) {
  person = @family.people[@life().person]
  sex: Sex = if person.sex == :female { :male } else { :female }
  spouse = @add_outsider(@lives.size - 1, sex, person.born.year + @rng.between(-3, 3))
  marriage = Marriage { spouse, date: @family.today }
  @lives[@lives.size - 1].marriage = marriage
  @news.push(:married(marriage))
}

fn Saga.give_birth(edit self) {
  child = @draw_person(@lives.size, @draw_sex(), @family.today)
  @news.push(:born(@family.add(Person { ..child, parent: @life().person })))
}

// Adds someone whose parents aren't in the story.
fn Saga.add_outsider(edit self, generation: Int, sex: Sex, year: Int) -> PersonId {
  born = @draw_day(year, @rng.between(1, 12))
  @family.add(@draw_person(generation, sex, born))
}

fn Saga.draw_person(edit self, generation: Int, sex: Sex, born: Date) -> Person {
  unused = names.given_names(generation, sex)
    .filter(name => not @family.people.any(person => person.name == name))
  months = 12 * @rng.between(shortest_life, longest_life) + @rng.between(1, 11)
  dies = calendar.months_after(@draw_day(born.year, born.month), months)
  Person { name: @pick(unused), sex, born, dies }
}

fn Saga.draw_sex(edit self) -> Sex { @pick(Sex.all) }
