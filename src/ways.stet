// The four things that a family decides about, and the two ways of deciding each.

pub type Theme = money | home | quarrels | celebrations

pub table Way | theme: Theme {
  thrift      | :money
  daring      | :money
  rootedness  | :home
  wandering   | :home
  peacemaking | :quarrels
  pride       | :quarrels
  reserve     | :celebrations
  festivity   | :celebrations
}

pub fn Way.opposite(self) -> Way {
  claim result != self and result.theme == @theme

  match self {
    :thrift => :daring
    :daring => :thrift
    :rootedness => :wandering
    :wandering => :rootedness
    :peacemaking => :pride
    :pride => :peacemaking
    :reserve => :festivity
    :festivity => :reserve
  }
}

pub fn Theme.ways(self) -> (Way, Way) {
  claim result.0.theme == self and result.1 == result.0.opposite()

  match self {
    :money => (:thrift, :daring)
    :home => (:rootedness, :wandering)
    :quarrels => (:peacemaking, :pride)
    :celebrations => (:reserve, :festivity)
  }
}

test "each theme has exactly two ways" {
  theme = each(Theme.all)
  expect Way.all.count(way => way.theme == theme) == 2
}
