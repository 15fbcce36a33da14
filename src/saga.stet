// One game. It moves the family through the years, stops at each question for the player, and
// reports what happened in between. It holds no wording, and all its luck comes from the seed.
import random
import time { Date }
import ./calendar
import ./family { Deed, EventId, Family, Lesson, Outcome, Person, PersonId, Sex }
import ./lives
import ./names
import ./scenes { Cast, Scene }
import ./visits
import ./ways { Theme }

// When things happen in a life, in years from the year of birth.
const youth_year = 22
const wedding_year = 25
const birth_years = [26, 28, 31]
const household_years = [33, 36, 39, 42]
const visit_year = 40  // The previous player comes to see the grandchildren, if still alive.
const story_year = 43
const handover_year = 47
const memoir_year = 70  // This is in the last life only.

// The birthday on which a brother or sister acts on a trait.
table age_of_acting(theme: Theme) -> Int {
  :money        => 24
  :home         => 26
  :quarrels     => 28
  :celebrations => 30
}

// How long someone lives if they pay for nothing.
const shortest_life = 72
const longest_life = 80

pub data Marriage { spouse: PersonId, date: Date }

// A person whom the player has played.
pub data Life {
  person: PersonId,
  siblings: List<PersonId>,
  marriage: Marriage? = none,
  has_had_guest: Bool = false,  // A brother or sister has come, with a story or without.
  estranged: PersonId? = none,  // The brother or sister to whom they aren't speaking.
}

pub fn Life.members(self) -> List<PersonId> {
  var members = [@person] + @siblings
  if @marriage is some(marriage) { members.push(marriage.spouse) }
  members
}

// The words for an event. Only <you> and <your> are still blank. `place` is where the player lived.
pub data Tale { title: Text, place: Text, deed: Text, result: Text, sequel: Text? }

pub type Absence = asleep | with_cousin | neighbors | unwell

pub data Dilemma {
  scene: Scene,
  cast: Cast,
  sibling: PersonId,  // The one whom `cast` names.
  lucky: Size,        // The choice that will end well.
  hinted: Size,       // The choice whose sign is shown.
  present: List<PersonId>,
  absent: List<(PersonId, Absence)>,
}

// A chance to tell one of `events`, which are the teller's own.
pub data Evening { teller: PersonId, events: List<EventId>, listeners: List<PersonId> }

// What the player can invite a brother or sister for.
pub type Offer =
  | story(EventId)
  | making_up(sibling: PersonId)  // They aren't speaking, and there's no story to tell.

pub type Question =
  | dilemma(Dilemma)
  | story(Evening)
  | heir(children: List<PersonId>)
  | invitation(offers: List<Offer>, waiting: Question)  // `waiting` is asked again after it.

pub fn Question.answer_count(self) -> Int {
  match self {
    :dilemma(dilemma) => dilemma.scene.choices.size
    :story(evening) => evening.events.size + 1  // The last answer is to tell nothing.
    :heir(children) => children.size
    :invitation(offers, _) => offers.size + 1  // The last answer is to invite nobody.
  }
}

// Why a brother or sister can't be invited now.
pub type Refusal =
  | elders_evening
  | already_inviting
  | had_guest
  | no_listener
  | no_story
  | over
  | unknown_name
  | storyless(name: Text)

pub type News =
  | life_began(generation: Int)
  | chose(EventId)
  | learned(List<Lesson>)  // These are from one occasion, so they all go the same way.
  | estranged(sibling: PersonId)
  | turned(EventId)
  | sibling_chose(EventId)
  | told(EventId, date: Date)
  | guest_told(EventId)
  | kept_silent
  | missed_visit(elder: PersonId, date: Date)
  | married(Marriage)
  | born(PersonId)
  | died(PersonId)

type Plan =
  | scene(Scene)
  | sibling_choice(sibling: PersonId, theme: Theme, goes_well: Bool)
  | wedding
  | birth
  | visit(elder: PersonId)
  | story
  | handover

data Appointment { date: Date, plan: Plan }

pub type Saga {
  pub readonly family: Family,
  pub readonly lives: List<Life> = [],
  pub readonly tales: List<Tale> = [],      // One for each of the family's events.
  pub readonly question: Question? = none,  // This is none once the saga is over.
  narrator: PersonId? = none,               // The child of the last life who writes the memoir.
  seed: Int,
  rng: random.Rng,
  agenda: List<Appointment> = [],  // What's left of this life, in order.
  news: List<News> = [],
}
  // Every event has its words, which have a sequel exactly if its result turns.
  claim @tales.size == @family.events.size
  claim every id, tale in @tales {
    (tale.sequel is none) == (@family.events[id].deed.outcome.turns is none)
  }
  // An invitation is only open in a life that hasn't had its guest, and no guest is forgotten.
  claim if @question is some(:invitation(_, waiting)) {
    @lives.last()?.has_had_guest == false and waiting is not :invitation(_, _)
  }
  claim every method {
    (old @lives).size <= @lives.size and every i, life in old @lives {
      if life.has_had_guest { @lives[i].has_had_guest }
    }
  }

pub fn Saga.new(seed: Int) -> Saga {
  var rng = random.new(seed)
  year = rng.between(1858, 1862)
  var saga = Saga { family: Family(calendar.date(year + youth_year, 1, 1)), seed, rng }
  founder = saga.add_outsider(0, :male, year)
  sibling = saga.add_outsider(0, saga.draw_sex(), year + 3)
  saga.begin_life(founder, [sibling])
  saga.advance()
  saga
}

// The life that's being played.
pub fn Saga.life(self) -> read Life { @lives[@lives.size - 1] }

// The latest person to have been given the shoes.
pub fn Saga.heir(self) -> PersonId { @narrator else @life().person }

// The heir's generation, where the founder's is 0.
pub fn Saga.generation(self) -> Int {
  @lives.size - if @narrator is none { 1 } else { 0 }
}

pub fn Saga.is_last_life(self) -> Bool { @lives.size == lives.scripts.size }

pub fn Saga.home(self) -> Text { names.towns[@departures()] }

// A brother or sister who wanders doesn't take the family along.
fn Saga.departures(self) -> Int {
  @family.events.count(
    event => event.deed.way == :wandering and @lives.any(life => life.person == event.deed.actor)
  )
}

// Returns the latest result of an event that could be seen on this day.
pub fn Saga.result_on(self, event: EventId, day: Date) -> Str {
  claim match @family.events[event].deed.outcome.turns {
    some(turns) if turns <= day => @tales[event].sequel == result
    else => @tales[event].result == result
  }

  tale = @tales[event]
  if not @family.events[event].deed.outcome.has_turned(day) { return tale.result }
  tale.sequel else panic("an event that turns has a sequel")
}

// Returns what has happened since the last call, in order.
pub fn Saga.take_news(edit self) -> List<News> { replace(edit @news, []) }

// Returns the choices that the player's brothers and sisters have made so far, oldest first.
fn Saga.siblings_stories(self) -> List<EventId> {
  @life().siblings.flat_map(sibling => @family.choices_of(sibling)).sorted()
}

pub fn Saga.guest(self, offer: Offer) -> PersonId {
  match offer {
    :story(story) => @family.events[story].deed.actor
    :making_up(sibling) => sibling
  }
}

// Returns all the stories, and then a way to make it up if none of them gives one.
fn Saga.offers(self) -> List<Offer> {
  var offers = @siblings_stories().map(story => Offer.story(story))
  if @life().estranged is some(sibling) and not offers.any(offer => @guest(offer) == sibling) {
    offers.push(:making_up(sibling))
  }

  offers
}

// It's the player's own question, the life's visit is unused, and a child would learn from it.
spec fn Saga.guest_could_come(self) -> Bool {
  life = @lives.last() else return false
  is_own_question = match @question {
    some(:dilemma(_) | :heir(_)) => true
    some(:story(evening)) => evening.teller == life.person
    some(:invitation(_, _)) | none => false
  }

  is_own_question and not life.has_had_guest and any child in @family.people {
    child.parent == life.person and 5 <= child.age(@family.today) <= 17
  }
}

// Returns none if the player can invite a brother or sister now.
pub fn Saga.refusal(self) -> Refusal? {
  // Wherever a guest could come, an estrangement is reason enough.
  claim if @guest_could_come() and @life().estranged is not none { result is none }

  match @question {
    none => return :over
    some(:invitation(_, _)) => return :already_inviting
    some(:story(evening)) if evening.teller != @life().person => return :elders_evening
    some(:dilemma(_) | :story(_) | :heir(_)) => {}
  }

  children = @family.children(@life().person)
  if @life().has_had_guest {
    :had_guest
  } else if not children.any(child => @family.people[child].is_impressionable(@family.today)) {
    :no_listener
  } else if @offers().is_empty() {
    :no_story
  } else {
    none
  }
}

// Puts the current question aside, and asks which brother or sister should come, and for what.
pub fn Saga.invite(edit self) {
  require @refusal() is none

  // If the player isn't speaking to somebody, one of the answers brings them.
  claim if (old self).life().estranged is some(sibling) {
    @question is some(:invitation(offers, _)) and offers.any(offer => @guest(offer) == sibling)
  }

  waiting = @question.take() else panic("there's a question")
  @question = :invitation(@offers(), waiting)
}

// Has the brother or sister of this name come, with their latest story if they have one, or returns
// why they can't. If making it up with them has a price, it's only offered, so that the player sees
// the price.
pub fn Saga.invite_by_name(edit self, name: Str) -> Refusal? {
  // It works exactly where `invite` does, for a brother or sister who has made a choice or to whom
  // the player isn't speaking. A refusal changes nothing.
  spec named = (old self).sibling_named(name)
  spec has_story = (old @family.events).any(event => named == event.deed.actor)
  spec is_estranged = named is not none and named == (old self).life().estranged
  claim if (old self).refusal() is some(refusal) {
    result == refusal
  } else {
    (result is none) == (has_story or is_estranged)
  }

  claim if result is not none { identical(self, old self) }

  // Unless the visit is only offered, it's the life's one, and they're speaking after it.
  claim if result is none and @question is not some(:invitation(_, _)) {
    @life().has_had_guest and @life().estranged != named
  }

  // If they have a story, all the children hear it, and it's their latest.
  claim if result is none and @question is not some(:invitation(_, _)) and has_story {
    @family.tellings.last() is some(telling)
      and telling.listeners == @family.children(@life().person)
      and (old @family.events).find_last_where(event => named == event.deed.actor) == telling.event
  }

  // The player hasn't been shown a price, so nobody loses a year.
  claim every id, person in old @family.people { @family.people[id].dies.year == person.dies.year }

  if @refusal() is some(refusal) { return refusal }
  guest = @sibling_named(name) else return :unknown_name
  offer: Offer = match @family.choices_of(guest).last() {
    some(story) => :story(story)
    none if @life().estranged == guest => :making_up(guest)
    none => return :storyless(@family.people[guest].name)
  }

  waiting = @question.take() else panic("there's a question")
  if @life().estranged == guest and @family.motive_for(@life().person, :peacemaking).price() > 0 {
    @question = :invitation([offer], waiting)
  } else {
    @welcome(offer)
    @resume(waiting)
  }

  none
}

fn Saga.sibling_named(self, name: Str) -> PersonId? {
  @life().siblings.first_where(sibling => @family.people[sibling].name.equals_no_case_ascii(name))
}

// Takes one of the current question's answers, counting from 0, and goes on to the next question.
pub fn Saga.answer(edit self, answer: Int) {
  require @question is some(question) and 0 <= answer < question.answer_count()

  match @question.take() else panic("there's a question") {
    :dilemma(dilemma) => @choose(dilemma, answer)
    :story(evening) => @tell(evening, answer)
    :heir(children) => @hand_over(children[answer], children)
    :invitation(offers, waiting) => {
      if offers.get(answer) is some(offer) { @welcome(offer) }
      @resume(waiting)
    }
  }

  @advance()
}

// Reports the lessons that have been learned since there were this many.
fn Saga.report_lessons(edit self, known: Int) {
  if @family.lessons.size > known { @news.push(:learned(copy @family.lessons[known..])) }
}

fn Saga.choose(edit self, dilemma: Dilemma, answer: Int) {
  // The record gets the choice that the player made, seen by the children who were there. It ends
  // well exactly if it was the lucky one.
  claim @family.events.size == (old @family.events).size + 1
  claim @family.events.last() is some(event)
    and event.deed.actor == (old self).life().person
    and event.deed.way == dilemma.scene.choices[answer].way
    and event.deed.witnesses == dilemma.present
    and event.deed.outcome.looks_good(event.deed.outcome.turns else event.date)
      == (answer == dilemma.lucky)

  // Pride that ends badly in a quarrel with a sibling estranges them, and no other choice does.
  spec pride_fails = dilemma.scene.choices[answer].way == :pride and answer != dilemma.lucky
  claim if dilemma.scene.can_estrange and pride_fails {
    @life().estranged == dilemma.sibling
  } else {
    @life().estranged == (old self).life().estranged
  }

  // Its witnesses can't see a late result yet.
  claim if @family.events.last()?.deed.outcome.turns is some(turns) { @family.today < turns }
  claim @family.today == old @family.today and @family.events.last()?.date == @family.today

  choice = dilemma.scene.choices[answer]
  ends_well = answer == dilemma.lucky

  (result, sequel) = (if ends_well { choice.ends_well } else { choice.ends_badly }).results()

  // This is drawn even if it isn't needed, so that no choice changes the luck that follows it.
  turns = @draw_sequel_day()
  outcome = if sequel is none {
    Outcome { began_well: ends_well }
  } else {
    Outcome { began_well: not ends_well, turns }
  }

  deed = Deed { actor: @life().person, way: choice.way, witnesses: dilemma.present, outcome }

  @tales.push(Tale {
    title: dilemma.scene.title,
    place: @home(),
    deed: dilemma.cast.fill(choice.deed),
    result: dilemma.cast.fill(result),
    sequel: sequel.map(text => dilemma.cast.fill(text)),
  })

  known = @family.lessons.size

  // allow(slow-guard): it checks three children at most.
  @news.push(:chose(@family.decide(deed)))
  if dilemma.scene.can_estrange and choice.way == :pride and not ends_well {
    @lives[@lives.size - 1].estranged = dilemma.sibling
    @news.push(:estranged(dilemma.sibling))
  }

  @report_lessons(known)
}

fn Saga.tell(edit self, evening: Evening, answer: Int) {
  // The children who were there hear the story that the player picked. Silence teaches nothing.
  claim match evening.events.get(answer) {
    some(event) => @family.tellings.size == (old @family.tellings).size + 1
      and @family.tellings.last() is some(telling)
      and telling.event == event
      and telling.listeners == evening.listeners
    none => identical(@family, old @family)
  }

  event = evening.events.get(answer) else return @news.push(:kept_silent)
  known = @family.lessons.size

  // allow(slow-guard): it checks three children at most.
  @family.tell(event, evening.listeners)
  @news.push(:told(event, @family.today))
  @report_lessons(known)
}

// Has a brother or sister come and tell any story, after making it up with them if need be.
fn Saga.welcome(edit self, offer: Offer) {
  proved require @question is none
  proved require @lives.last() is some(life) and not life.has_had_guest

  // With a story or without, it's the life's visit, and they're speaking after it.
  claim @life().has_had_guest and @life().estranged != (old self).guest(offer)
  claim if offer is :making_up(_) { @family.tellings == old @family.tellings }

  guest = @guest(offer)
  if @life().estranged == guest { @make_up(guest) }
  match offer {
    :story(story) => @host(story)
    :making_up(_) => @lives[@lives.size - 1].has_had_guest = true
  }
}

// Has a brother or sister tell all the player's children one of their own stories.
fn Saga.host(edit self, story: EventId) {
  proved require @question is none

  // A life has one visit at most, and nobody visits while they and the player aren't speaking.
  proved require @lives.last() is some(life)
    and not life.has_had_guest
    and story < @family.events.size
    and life.estranged != @family.events[story].deed.actor

  claim @life().has_had_guest

  // All the children hear it. It costs nothing, takes no time and draws no luck.
  claim @family.tellings.size == (old @family.tellings).size + 1
  claim @family.tellings.last() is some(telling)
    and telling.event == story
    and telling.listeners == (old self).family.children((old self).life().person)
  claim @family.people == old @family.people and @family.today == old @family.today
  claim identical(@rng, old @rng)

  @lives[@lives.size - 1].has_had_guest = true
  known = @family.lessons.size

  // allow(slow-guard): it checks three children at most.
  @family.tell(story, @family.children(@life().person))
  @news.push(:guest_told(story))
  @report_lessons(known)
}

fn Saga.make_up(edit self, sibling: PersonId) {
  // It's the player's own choice for peacemaking, at its usual price, and every child sees it go
  // well.
  spec actor = (old self).life().person
  claim @family.events.size == (old @family.events).size + 1
  claim @family.events.last() is some(event)
    and event.deed.actor == actor
    and event.deed.way == :peacemaking
    and event.motive == (old self).family.motive_for(actor, :peacemaking)
    and event.deed.witnesses == (old self).family.children(actor)
    and event.deed.outcome == Outcome { began_well: true }
  claim @life() == Life { ..(old self).life(), estranged: none }

  // If it's free, nobody loses a year.
  claim if (old self).family.motive_for(actor, :peacemaking).price() == 0 {
    every id, person in old @family.people { @family.people[id].dies.year == person.dies.year }
  }

  // It takes no time and draws no luck.
  claim @family.today == old @family.today and identical(@rng, old @rng)

  player = @life().person
  cast = @cast(sibling)
  @tales.push(Tale {
    title: visits.title,
    place: @home(),
    deed: cast.fill(visits.making_up),
    result: cast.fill(visits.made_up),
    sequel: none,
  })

  witnesses = @family.children(player)
  deed = Deed { actor: player, way: :peacemaking, witnesses, outcome: Outcome { began_well: true } }
  known = @family.lessons.size

  // allow(slow-guard): it checks three children at most.
  @news.push(:chose(@family.decide(deed)))
  @lives[@lives.size - 1].estranged = none
  @report_lessons(known)
}

fn Saga.resume(edit self, take waiting: Question) {
  proved require waiting is not :invitation(_, _)

  match waiting {
    // Making it up is one more story to tell.
    :story(evening) => @offer_story(evening.teller, evening.listeners)
    else => @question = waiting
  }
}

fn Saga.hand_over(edit self, heir: PersonId, children: [PersonId]) {
  if not @is_last_life() {
    return @begin_life(heir, children.filter(child => child != heir))
  }

  // The memoir's family tree covers the years between, so they make no news.
  @narrator = heir
  @family.wait_until(@draw_day(@family.people[@life().person].born.year + memoir_year, 11))
}

fn Saga.begin_life(edit self, person: PersonId, siblings: [PersonId]) {
  script = lives.scripts[@lives.size]
  @news.push(:life_began(@lives.size))
  @lives.push(Life { person, siblings })

  // These are scheduled first, so that they come before anything else on the same day.
  for sibling in siblings { @schedule_choices_of(sibling) }

  @schedule(youth_year, script.youth.month, :scene(script.youth))
  @schedule(wedding_year, @rng.between(1, 3), :wedding)
  for year in birth_years { @schedule(year, @rng.between(1, 12), :birth) }

  var household = copy script.household
  @rng.shuffle(edit household)
  for i, scene in household { @schedule(household_years[i], scene.month, :scene(scene)) }

  if @family.people[person].parent is some(elder) { @schedule(visit_year, 12, :visit(elder)) }
  @schedule(story_year, 2, :story)
  @schedule(handover_year, 6, :handover)
  @agenda.sort_by(appointment => appointment.date)
}

fn Saga.schedule(edit self, year_of_life: Int, month: Int, take plan: Plan) {
  date = @draw_day(@family.people[@life().person].born.year + year_of_life, month)
  @agenda.push(Appointment { date, plan })
}

fn Saga.schedule_choices_of(edit self, sibling: PersonId) {
  // Each sibling has luck of their own, which is drawn for every theme. So their traits change
  // neither their own luck nor anybody else's. Stream 0 is `rng`.
  var luck = random.stream(@seed, 1 + sibling)
  for theme in Theme.all {
    date = calendar.months_after(@family.people[sibling].born, 12 * age_of_acting(theme))
    @agenda.push(Appointment { date, plan: :sibling_choice(sibling, theme, luck.below(2) == 0) })
  }
}

// Lets time pass until there's a question, or nothing more to come.
fn Saga.advance(edit self) {
  while @question is none and not @agenda.is_empty() {
    appointment = @agenda.remove(0)
    @wait_until(appointment.date)
    match appointment.plan {
      :scene(scene) => @question = :dilemma(@stage(scene))
      :sibling_choice(sibling, theme, goes_well) => @follow_trait(sibling, theme, goes_well)
      :wedding => @marry()
      :birth => @give_birth()
      :visit(elder) => @receive(elder)
      :story => @offer_story(@life().person, [@pick(@family.children(@life().person))])
      :handover => @question = :heir(@family.children(@life().person))
    }
  }
}

// Reports the deaths and the late results that come on the way.
fn Saga.wait_until(edit self, day: Date) {
  // None of them is left out.
  claim every id, person in old @family.people {
    if old @family.today < person.dies <= day { @news.has(:died(id)) }
  }

  claim every id, event in old @family.events {
    if event.deed.outcome.turns is some(turns) and old @family.today < turns <= day {
      @news.has(:turned(id))
    }
  }

  // None is given away early, or was due in an earlier wait.
  claim every news in @news[(old @news).size..] {
    date_of(old @family, news) is some(date) and old @family.today < date <= day
  }

  var due = List<(Date, News)>()
  for id, person in @family.people {
    invariant every earlier in 0..id { due.has((@family.people[earlier].dies, :died(earlier))) }

    due.push((person.dies, :died(id)))
  }

  for id, event in @family.events {
    invariant every earlier, person in @family.people { due.has((person.dies, :died(earlier))) }
    invariant every earlier in 0..id {
      if @family.events[earlier].deed.outcome.turns is some(turns) {
        due.has((turns, :turned(earlier)))
      }
    }

    invariant every item in due { date_of(@family, item.1) == item.0 }

    if event.deed.outcome.turns is some(turns) { due.push((turns, :turned(id))) }
  }

  passed = due.filter(item => @family.today < item.0 and item.0 <= day)
  @news.append(passed.sorted_by(item => item.0).map(item => item.1))
  @family.wait_until(day)
}

spec fn date_of(family: Family, news: News) -> Date? {
  match news {
    :died(id) => family.people.get(id)?.dies
    :turned(id) => family.events.get(id)?.deed.outcome.turns
    else => none
  }
}

// Has a brother or sister act on their trait about a theme, if they have one.
fn Saga.follow_trait(edit self, sibling: PersonId, theme: Theme, goes_well: Bool) {
  // They act exactly if they have a trait, and never against it. They pay nothing, no child sees
  // it, and it has no late result.
  claim match (old self).family.leaning(sibling, theme) {
    none => identical(@family, old @family)
    some(leaning) => @family.events.size == (old @family.events).size + 1
      and @family.events.last() is some(event)
      and event.deed.actor == sibling
      and event.deed.way == leaning.origin.way
      and event.motive.price() == 0
      and event.deed.witnesses.is_empty()
      and event.deed.outcome == Outcome { began_well: goes_well }
  }

  claim identical(@rng, old @rng)

  way = @family.leaning(sibling, theme)?.origin.way else return
  position = @life().siblings.find(sibling) else panic("only the player's siblings are scheduled")
  anecdote = lives.scripts[@lives.size - 1].anecdotes.filter(each => each.way == way)[position]
  result = if goes_well { anecdote.went_well } else { anecdote.went_badly }

  @tales.push(Tale {
    title: visits.story_title(@family.people[sibling].name),
    place: @home(),
    deed: scenes.one_line(anecdote.deed),
    result: scenes.one_line(result),
    sequel: none,
  })

  deed = Deed { actor: sibling, way, witnesses: [], outcome: Outcome { began_well: goes_well } }

  // allow(slow-guard): there are no witnesses to check.
  @news.push(:sibling_chose(@family.decide(deed)))
}

fn Saga.receive(edit self, elder: PersonId) {
  if @family.people[elder].is_alive(@family.today) {
    @offer_story(elder, @family.children(@life().person))
  } else {
    @news.push(:missed_visit(elder, @family.today))
  }
}

fn Saga.offer_story(edit self, teller: PersonId, listeners: [PersonId]) {
  @question = :story(Evening { teller, events: @family.choices_of(teller), listeners })
}

fn Saga.stage(edit self, scene: Scene) -> Dilemma {
  // Each of the player's children is either there or elsewhere, and nobody else is there.
  spec own = (old self).family.children((old self).life().person)
  claim every child in own {
    result.present.has(child) != result.absent.any(away => away.0 == child)
  }

  claim every child in result.present { own.has(child) }

  // Nobody is counted twice, which would teach them twice.
  claim every i in 0..result.present.size {
    every j in 0..i { result.present[j] != result.present[i] }
  }

  claim if scene.choices[0].way.theme == :home { result.absent.is_empty() }

  // No child can fail to notice whether the family moves.
  can_be_missed = scene.choices[0].way.theme != :home
  children = @family.children(@life().person)
  var present = List<PersonId>(), absent = List<(PersonId, Absence)>()
  for at, child in children {
    invariant every each in present { children[..at].has(each) }
    invariant every away in absent { children[..at].has(away.0) and not present.has(away.0) }

    if can_be_missed and @rng.below(4) == 0 {
      absent.push((child, @pick(Absence.all)))
    } else {
      present.push(child)
    }
  }

  lucky = @rng.below(2)
  hinted = if @rng.below(5) == 0 { 1 - lucky } else { lucky }
  sibling = @pick(copy @life().siblings)
  Dilemma { scene, cast: @cast(sibling), sibling, lucky, hinted, present, absent }
}

fn Saga.cast(self, sibling_id: PersonId) -> Cast {
  sibling = @family.people[sibling_id]
  var blanks: List<(Text, Text)> = [
    ("home", @home()),
    ("sibling", sibling.name),
    ("kin", sibling.sex.sibling),
  ]

  if names.towns.get(@departures() + 1) is some(away) { blanks.push(("away", away)) }
  if @life().marriage is some(marriage) {
    blanks.push(("spouse", @family.people[marriage.spouse].name))
  }

  if @family.people[@life().person].parent is some(id) {
    parent = @family.people[id]
    if parent.is_alive(@family.today) {
      blanks.push(("parent", parent.name))
      blanks.push(("elder", parent.sex.parent))
    }
  }

  Cast { blanks }
}

fn Saga.marry(edit self) {
  person = @family.people[@life().person]
  sex: Sex = if person.sex == :female { :male } else { :female }
  spouse = @add_outsider(@lives.size - 1, sex, person.born.year + @rng.between(-3, 3))
  marriage = Marriage { spouse, date: @family.today }
  @lives[@lives.size - 1].marriage = marriage
  @news.push(:married(marriage))
}

fn Saga.give_birth(edit self) {
  child = @draw_person(@lives.size, @draw_sex(), @family.today)
  @news.push(:born(@family.add(Person { ..child, parent: @life().person })))
}

// Adds someone whose parents aren't in the story.
fn Saga.add_outsider(edit self, generation: Int, sex: Sex, year: Int) -> PersonId {
  born = @draw_day(year, @rng.between(1, 12))
  @family.add(@draw_person(generation, sex, born))
}

fn Saga.draw_person(edit self, generation: Int, sex: Sex, born: Date) -> Person {
  unused = names.given_names(generation, sex)
    .filter(name => not @family.people.any(person => person.name == name))
  months = 12 * @rng.between(shortest_life, longest_life) + @rng.between(1, 11)
  dies = calendar.months_after(@draw_day(born.year, born.month), months)
  Person { name: @pick(unused), sex, born, dies }
}

fn Saga.draw_sex(edit self) -> Sex { @pick(Sex.all) }

// Every month has these days, so a date keeps its day when it's moved by months or years.
fn Saga.draw_day(edit self, year: Int, month: Int) -> Date {
  calendar.date(year, month, @rng.between(1, 28))
}

// This is always before the next turning point, which might move the family away from the scene.
fn Saga.draw_sequel_day(edit self) -> Date {
  calendar.months_after(@draw_day(@family.today.year, @family.today.month), @rng.between(14, 23))
}

fn Saga.pick<T: Copy>(edit self, items: [T]) -> T {
  @rng.choice(items) else panic("there's always something to pick from")
}
