// The choices that the player makes in scenes, and those that brothers and sisters make alone.
part of saga

pub type Absence = asleep | with_cousin | neighbors | unwell

pub data Dilemma {
  scene: Scene,
  cast: Cast,
  sibling: PersonId,  // The one whom `cast` names.
  lucky: Size,        // The choice that will end well.
  hinted: Size,       // The choice whose sign is shown.
  present: List<PersonId>,
  absent: List<(PersonId, Absence)>,
}

fn Saga.stage(edit self, scene: Scene) -> Dilemma {
  // Each of the player's children is either there or elsewhere, and nobody else is there.
  spec own = (old self).family.children((old self).life().person)
  claim every child in own {
    result.present.has(child) != result.absent.any(away => away.0 == child)
  }

  claim every child in result.present { own.has(child) }

  // Nobody is counted twice, which would teach them twice.
  claim every i in 0..result.present.size {
    every j in 0..i { result.present[j] != result.present[i] }
  }

  claim if scene.choices[0].way.theme == :home { result.absent.is_empty() }

  // No child can fail to notice whether the family moves.
  can_be_missed = scene.choices[0].way.theme != :home
  children = @family.children(@life().person)
  var present = List<PersonId>(), absent = List<(PersonId, Absence)>()
  for at, child in children {
    invariant every each in present { children[..at].has(each) }
    invariant every away in absent { children[..at].has(away.0) and not present.has(away.0) }

    if can_be_missed and @rng.below(4) == 0 {
      absent.push((child, @pick(Absence.all)))
    } else {
      present.push(child)
    }
  }

  lucky = @rng.below(2)
  hinted = if @rng.below(5) == 0 { 1 - lucky } else { lucky }
  sibling = @pick(copy @life().siblings)
  Dilemma { scene, cast: @cast(sibling), sibling, lucky, hinted, present, absent }
}

fn Saga.cast(self, sibling_id: PersonId) -> Cast {
  sibling = @family.people[sibling_id]
  var blanks: List<(Text, Text)> = [
    ("home", @home()),
    ("sibling", sibling.name),
    ("kin", sibling.sex.sibling),
  ]

  if names.towns.get(@departures() + 1) is some(away) { blanks.push(("away", away)) }
  if @life().marriage is some(marriage) {
    blanks.push(("spouse", @family.people[marriage.spouse].name))
  }

  if @family.people[@life().person].parent is some(id) {
    parent = @family.people[id]
    if parent.is_alive(@family.today) {
      blanks.push(("parent", parent.name))
      blanks.push(("elder", parent.sex.parent))
    }
  }

  Cast { blanks }
}

fn Saga.choose(edit self, dilemma: Dilemma, answer: Int) {
  // The record gets the choice that the player made, seen by the children who were there. It ends
  // well exactly if it was the lucky one.
  claim @family.events.size == (old @family.events).size + 1
  claim @family.events.last() is some(event)
    and event.deed.actor == (old self).life().person
    and event.deed.way == dilemma.scene.choices[answer].way
    and event.deed.witnesses == dilemma.present
    and event.deed.outcome.looks_good(event.deed.outcome.late_date else event.date)
      == (answer == dilemma.lucky)

  // Pride that ends badly in a quarrel with a sibling estranges them, and no other choice does.
  spec pride_fails = dilemma.scene.choices[answer].way == :pride and answer != dilemma.lucky
  claim if dilemma.scene.can_estrange and pride_fails {
    @life().estranged == dilemma.sibling
  } else {
    @life().estranged == (old self).life().estranged
  }

  // Its witnesses can't see a late result yet.
  claim if @family.events.last()?.deed.outcome.late_date is some(date) { @family.today < date }
  claim @family.today == old @family.today and @family.events.last()?.date == @family.today

  choice = dilemma.scene.choices[answer]
  ends_well = answer == dilemma.lucky
  results = if ends_well { choice.ends_well } else { choice.ends_badly }

  // The date is drawn even if it isn't needed, so that no choice changes the luck that follows it.
  outcome = results.outcome(ends_well, @draw_late_date())
  deed = Deed { actor: @life().person, way: choice.way, witnesses: dilemma.present, outcome }

  tale = Tale {
    title: dilemma.scene.title,
    place: @home(),
    deed: dilemma.cast.fill(choice.deed),
    results: dilemma.cast.fill_results(results),
  }

  event = @record_choice(deed, tale)
  estranges = dilemma.scene.can_estrange and choice.way == :pride and not ends_well
  if estranges { @lives[@lives.size - 1].estranged = dilemma.sibling }
  @report_with_lessons(:chose(event, if estranges { dilemma.sibling } else { none }))
}

// This is always before the next turning point, which might move the family away from the scene.
fn Saga.draw_late_date(edit self) -> Date {
  calendar.months_after(@draw_day(@family.today.year, @family.today.month), @rng.between(14, 23))
}

// Has a brother or sister act on their trait about a theme, if they have one.
fn Saga.follow_trait(edit self, sibling: PersonId, theme: Theme, goes_well: Bool) {
  // They act exactly if they have a trait, and never against it. They pay nothing, no child sees
  // it, and it has no late result.
  claim match (old self).family.leaning(sibling, theme) {
    none => identical(@family, old @family)
    some(leaning) => @family.events.size == (old @family.events).size + 1
      and @family.events.last() is some(event)
      and event.deed.actor == sibling
      and event.deed.way == leaning.origin.way
      and event.motive.price() == 0
      and event.deed.witnesses.is_empty()
      and event.deed.outcome == Outcome { began_well: goes_well }
  }

  claim identical(@rng, old @rng)

  way = @family.leaning(sibling, theme)?.origin.way else return
  position = @life().siblings.find(sibling) else panic("only the player's siblings are scheduled")
  anecdote = lives.scripts[@lives.size - 1].anecdotes.filter(each => each.way == way)[position]
  result = if goes_well { anecdote.went_well } else { anecdote.went_badly }

  tale = Tale {
    title: visits.story_title(@family.people[sibling].name),
    place: @home(),
    deed: scenes.one_line(anecdote.deed),
    results: Results { first: scenes.one_line(result) },
  }

  deed = Deed { actor: sibling, way, witnesses: [], outcome: Outcome { began_well: goes_well } }
  @news.push(:sibling_chose(@record_choice(deed, tale)))
}
