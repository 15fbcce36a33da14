// How the family speaks of its traits.
import ./family { Family, Leaning, Lesson }
import ./ways { Way }

// Returns the lesson in the child's own words, with quotes around it.
pub fn motto(family: Family, lesson: Lesson) -> Text {
  "\"{saying(lesson.way, is_copy(family, lesson))}\""
}

// Says how the choice looked to the child.
pub fn verdict(family: Family, lesson: Lesson) -> Text {
  if is_copy(family, lesson) { "It seemed to work" } else { "It hurt" }
}

// A lesson that isn't a copy is a rebellion.
pub fn is_copy(family: Family, lesson: Lesson) -> Bool {
  lesson.way == family.events[lesson.event].deed.way
}

// Such as "thrift (3 years)", with the price of going against it.
pub fn trait_name(leaning: Leaning) -> Text {
  "{leaning.origin.way.name} ({years(leaning.strength)})"
}

pub fn years(count: Int) -> Text { count.with_noun("year", "years") }

table saying(way: Way, is_copied: Bool) -> Str {
  :thrift      | true  => "What you keep keeps you."
  :thrift      | false => "Never stake what you can't lose."
  :daring      | true  => "Money is for throwing at chances."
  :daring      | false => "I won't die with it all in a tin."
  :rootedness  | true  => "Stay put, and things come round."
  :rootedness  | false => "Nothing good is down that road."
  :wandering   | true  => "There is always a better town."
  :wandering   | false => "Get out while you can."
  :peacemaking | true  => "Give a little, and keep everybody."
  :peacemaking | false => "Being right isn't worth it."
  :pride       | true  => "Stand up straight, and they back down."
  :pride       | false => "Nobody is going to walk over me."
  :reserve     | true  => "The best days are the quiet ones."
  :reserve     | false => "Somebody always pays for the music."
  :festivity   | true  => "When in doubt, lay more places."
  :festivity   | false => "In my house there will be dancing."
}

// What it feels like to choose this way against the grain.
pub table strain(way: Way) -> Str {
  :thrift      => "For years you will lie awake spending it."
  :daring      => "For years you will lie awake adding it up."
  :rootedness  => "You will never again hear a train without flinching."
  :wandering   => "You will never again sleep quite as you did at home."
  :peacemaking => "What you didn't say settles under your ribs, and stays."
  :pride       => "Your hands shake for a week, and never entirely stop."
  :reserve     => "Something in you that wanted to sing goes hoarse."
  :festivity   => "You smile until it aches, and the ache stays on."
}

test "no two lessons sound alike" {
  expect Set.of(
    Way.all.flat_map(way => [saying(way, true), saying(way, false)].map(s => "{s}"))
  ).size == 16
}
