// The timetable of a life: what is due when, and how time passes from one question to the next.
part of saga

// When things happen in a life, in years from the year of birth.
const youth_year = 22
const wedding_year = 25
const birth_years = [26, 28, 31]
const household_years = [33, 36, 39, 42]
const grandparents_evening_year = 40  // This is for the previous player, if still alive.
const own_evening_year = 43
const handover_year = 47
const memoir_year = 70  // This is in the last life only.

// The birthday on which a brother or sister acts on a trait.
table age_of_acting(theme: Theme) -> Int {
  :money        => 24
  :home         => 26
  :quarrels     => 28
  :celebrations => 30
}

type Plan =
  | scene(Scene)
  | sibling_choice(sibling: PersonId, theme: Theme, goes_well: Bool)
  | wedding
  | birth
  | grandparents_evening(elder: PersonId)
  | own_evening
  | handover

data Appointment { date: Date, plan: Plan }

fn Saga.begin_life(edit self, person: PersonId, siblings: [PersonId]) {
  script = lives.scripts[@lives.size]
  @news.push(:life_began(@lives.size))
  @lives.push(Life { person, siblings })

  // These are scheduled first, so that they come before anything else on the same day.
  for sibling in siblings { @schedule_choices_of(sibling) }

  @schedule(youth_year, script.youth.month, :scene(script.youth))
  @schedule(wedding_year, @rng.between(1, 3), :wedding)
  for year in birth_years { @schedule(year, @rng.between(1, 12), :birth) }

  var household = copy script.household
  @rng.shuffle(edit household)
  for i, scene in household { @schedule(household_years[i], scene.month, :scene(scene)) }

  if @family.people[person].parent is some(elder) {
    @schedule(grandparents_evening_year, 12, :grandparents_evening(elder))
  }

  @schedule(own_evening_year, 2, :own_evening)
  @schedule(handover_year, 6, :handover)
  @agenda.sort_by(appointment => appointment.date)
}

fn Saga.schedule(edit self, year_of_life: Int, month: Int, take plan: Plan) {
  date = @draw_day(@family.people[@life().person].born.year + year_of_life, month)
  @agenda.push(Appointment { date, plan })
}

fn Saga.schedule_choices_of(edit self, sibling: PersonId) {
  // Each sibling has luck of their own, which is drawn for every theme. So their traits change
  // neither their own luck nor anybody else's. Stream 0 is `rng`.
  var luck = random.stream(@seed, 1 + sibling)
  for theme in Theme.all {
    date = calendar.months_after(@family.people[sibling].born, 12 * age_of_acting(theme))
    @agenda.push(Appointment { date, plan: :sibling_choice(sibling, theme, luck.below(2) == 0) })
  }
}

// Lets time pass until there's a question, or nothing more to come.
fn Saga.advance(edit self) {
  while @question is none and not @agenda.is_empty() {
    appointment = @agenda.remove(0)
    @wait_until(appointment.date)
    match appointment.plan {
      :scene(scene) => @question = :dilemma(@stage(scene))
      :sibling_choice(sibling, theme, goes_well) => @follow_trait(sibling, theme, goes_well)
      :wedding => @marry()
      :birth => @give_birth()
      :grandparents_evening(elder) => @open_grandparents_evening(elder)
      :own_evening => @open_own_evening()
      :handover => @question = :heir(@family.children(@life().person))
    }
  }
}

// Reports the deaths and the late results that come on the way.
fn Saga.wait_until(edit self, day: Date) {
  // None of them is left out.
  claim every id, person in old @family.people {
    if old @family.today < person.dies <= day { @news.has(:died(id)) }
  }

  claim every id, event in old @family.events {
    if event.deed.outcome.late_date is some(date) and old @family.today < date <= day {
      @news.has(:late_result(id))
    }
  }

  // None is given away early, or was due in an earlier wait.
  claim every news in @news[(old @news).size..] {
    date_of(old @family, news) is some(date) and old @family.today < date <= day
  }

  var due = List<(Date, News)>()
  for id, person in @family.people {
    invariant every earlier in 0..id { due.has((@family.people[earlier].dies, :died(earlier))) }

    due.push((person.dies, :died(id)))
  }

  for id, event in @family.events {
    invariant every earlier, person in @family.people { due.has((person.dies, :died(earlier))) }
    invariant every earlier in 0..id {
      if @family.events[earlier].deed.outcome.late_date is some(date) {
        due.has((date, :late_result(earlier)))
      }
    }

    invariant every item in due { date_of(@family, item.1) == item.0 }

    if event.deed.outcome.late_date is some(date) { due.push((date, :late_result(id))) }
  }

  passed = due.filter(item => @family.today < item.0 and item.0 <= day)
  @news.append(passed.sorted_by(item => item.0).map(item => item.1))
  @family.wait_until(day)
}

spec fn date_of(family: Family, news: News) -> Date? {
  match news {
    :died(id) => family.people.get(id)?.dies
    :late_result(id) => family.events.get(id)?.deed.outcome.late_date
    else => none
  }
}

fn Saga.hand_over(edit self, heir: PersonId, children: [PersonId]) {
  if not @is_last_life() {
    return @begin_life(heir, children.filter(child => child != heir))
  }

  // The memoir's family tree covers the years between, so they make no news.
  @narrator = heir
  @family.wait_until(@draw_day(@family.people[@life().person].born.year + memoir_year, 11))
}
