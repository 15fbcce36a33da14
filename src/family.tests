import ./calendar { date }

const anton = 0
const ida = 1
const tom = 2

fn born_in(year: Int, name: Str, sex: Sex, parent: PersonId?) -> Person {
  Person { name, sex, born: date(year, 6, 15), dies: date(year + 75, 9, 1), parent }
}

// On 1 July 1895, Anton is 35, Ida is 9 and Tom is 4.
fn household() -> Family {
  var family = Family(date(1895, 7, 1))
  _ = family.add(born_in(1860, "Anton", :male, none))
  _ = family.add(born_in(1886, "Ida", :female, anton))
  _ = family.add(born_in(1891, "Tom", :male, anton))
  family
}

test "a parent has their own children, and no one else's" {
  expect household().children(anton) == [ida, tom]
  expect household().children(ida).is_empty()
}

test "a life includes the day of birth, and not the day of death" {
  person = household().people[anton]
  expect not person.is_alive(date(1860, 6, 14)) and person.is_alive(date(1860, 6, 15))
  expect person.is_alive(date(1935, 8, 31)) and not person.is_alive(date(1935, 9, 1))
}
