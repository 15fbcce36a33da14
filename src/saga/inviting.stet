// All of `invite`: when it works, what it offers, and the visit of a brother or sister.
part of saga

// What the player can invite a brother or sister for.
pub type Offer =
  | story(EventId)
  | making_up(sibling: PersonId)  // They aren't speaking, and there's no story to tell.

// Why a brother or sister can't be invited now.
pub type Refusal =
  | grandparents_evening
  | already_inviting
  | had_guest
  | no_listener
  | no_story
  | over
  | unknown_name
  | storyless(name: Text)

// It's the player's own question, the life's visit is unused, and a child would learn from it.
spec fn Saga.guest_could_come(self) -> Bool {
  life = @lives.last() else return false
  is_own_question = match @question {
    some(:dilemma(_) | :heir(_)) => true
    some(:story(evening)) => evening.teller == life.person
    some(:invitation(_, _)) | none => false
  }

  is_own_question and not life.has_had_guest and any child in @family.people {
    child.parent == life.person and 5 <= child.age(@family.today) <= 17
  }
}

// Returns none if the player can invite a brother or sister now.
pub fn Saga.refusal(self) -> Refusal? {
  // Wherever a guest could come, an estrangement is reason enough.
  claim if @guest_could_come() and @life().estranged is not none { result is none }

  match @question {
    none => return :over
    some(:invitation(_, _)) => return :already_inviting
    some(:story(evening)) if evening.teller != @life().person => return :grandparents_evening
    some(:dilemma(_) | :story(_) | :heir(_)) => {}
  }

  children = @family.children(@life().person)
  if @life().has_had_guest {
    :had_guest
  } else if not children.any(child => @family.people[child].is_impressionable(@family.today)) {
    :no_listener
  } else if @offers().is_empty() {
    :no_story
  } else {
    none
  }
}

// Returns the choices that the player's brothers and sisters have made so far, oldest first.
fn Saga.siblings_stories(self) -> List<EventId> {
  claim result.is_sorted()
  claim every id in result { id < @family.events.size }
  claim every id, event in @family.events {
    if @life().siblings.has(event.deed.actor) { result.has(id) }
  }

  siblings = @life().siblings
  var stories = List<EventId>()
  for id, event in @family.events {
    if siblings.has(event.deed.actor) { stories.push(id) }
  }

  stories
}

// Returns all the stories, and then a way to make it up if none of them gives one.
fn Saga.offers(self) -> List<Offer> {
  var offers = @siblings_stories().map(story => Offer.story(story))
  if @life().estranged is some(sibling) and not offers.any(offer => @guest(offer) == sibling) {
    offers.push(:making_up(sibling))
  }

  offers
}

pub fn Saga.guest(self, offer: Offer) -> PersonId {
  match offer {
    :story(story) => @family.events[story].deed.actor
    :making_up(sibling) => sibling
  }
}

// Returns the last offer in the list that would bring this brother or sister.
fn Saga.latest_offer(self, sibling: PersonId) -> Offer? {
  proved require @lives.last() is some(life) and life.siblings.has(sibling)

  claim match @family.events.find_last_where(event => sibling == event.deed.actor) {
    some(story) => result == Offer.story(story)
    none if @life().estranged == sibling => result == Offer.making_up(sibling)
    none => result is none
  }

  @offers().last_where(offer => @guest(offer) == sibling)
}

pub fn Saga.must_make_up(self, offer: Offer) -> Bool { @life().estranged == @guest(offer) }

// Returns what an offer would mean for the player. Only making it up can be easy or have a price.
pub fn Saga.motive_for_accepting(self, offer: Offer) -> Motive {
  if @must_make_up(offer) { @family.motive_for(@life().person, :peacemaking) } else { :free }
}

// Puts the current question aside, and asks which brother or sister should come, and for what.
// Returns why not, if nobody can.
pub fn Saga.invite(edit self) -> Refusal? {
  claim result == (old self).refusal()
  claim if result is not none { identical(self, old self) }

  // If the player isn't speaking to somebody, one of the answers brings them.
  claim if result is none and (old self).life().estranged is some(sibling) {
    @question is some(:invitation(offers, _)) and offers.any(offer => @guest(offer) == sibling)
  }

  if @refusal() is some(refusal) { return refusal }
  waiting = @question.take() else panic("there's a question")
  @question = :invitation(@offers(), waiting)
  none
}

// Has the brother or sister of this name come, with their latest story if they have one, or returns
// why they can't. If making it up with them has a price, it's only offered, so that the player sees
// the price.
pub fn Saga.invite_by_name(edit self, name: Str) -> Refusal? {
  // It works exactly where `invite` does, for a brother or sister who has made a choice or to whom
  // the player isn't speaking. A refusal changes nothing.
  spec named = (old self).sibling_named(name)
  spec has_story = (old @family.events).any(event => named == event.deed.actor)
  spec is_estranged = named is not none and named == (old self).life().estranged
  claim if (old self).refusal() is some(refusal) {
    result == refusal
  } else {
    (result is none) == (has_story or is_estranged)
  }

  claim if result is not none { identical(self, old self) }

  // Unless the visit is only offered, it's the life's one, and they're speaking after it.
  claim if result is none and @question is not some(:invitation(_, _)) {
    @life().has_had_guest and @life().estranged != named
  }

  // If they have a story, all the children hear it, and it's their latest.
  claim if result is none and @question is not some(:invitation(_, _)) and has_story {
    @family.tellings.last() is some(telling)
      and telling.listeners == @family.children(@life().person)
      and (old @family.events).find_last_where(event => named == event.deed.actor) == telling.event
  }

  // The player hasn't been shown a price, so nobody loses a year.
  claim every id, person in old @family.people { @family.people[id].dies.year == person.dies.year }

  if @refusal() is some(refusal) { return refusal }
  guest = @sibling_named(name) else return :unknown_name
  offer = @latest_offer(guest) else return :storyless(@family.people[guest].name)

  waiting = @question.take() else panic("there's a question")
  if @motive_for_accepting(offer).price() > 0 {
    @question = :invitation([offer], waiting)
  } else {
    @hold_visit(offer)
    @resume(waiting)
  }

  none
}

fn Saga.sibling_named(self, name: Str) -> PersonId? {
  @life().siblings.first_where(sibling => @family.people[sibling].name.equals_no_case_ascii(name))
}

// Has a brother or sister come and tell any story, after making it up with them if need be.
fn Saga.hold_visit(edit self, offer: Offer) {
  proved require @question is none
  proved require @lives.last() is some(life) and not life.has_had_guest

  // With a story or without, it's the life's visit, and they're speaking after it.
  claim @life().has_had_guest and @life().estranged != (old self).guest(offer)
  claim match offer {
    :story(_) => @family.tellings.size == (old @family.tellings).size + 1
    :making_up(_) => @family.tellings == old @family.tellings
  }

  if @must_make_up(offer) { @make_up(@guest(offer)) }
  if offer is :story(story) { @tell_guests_story(story) }
  @lives[@lives.size - 1].has_had_guest = true
}

fn Saga.make_up(edit self, sibling: PersonId) {
  // It's the player's own choice for peacemaking, at its usual price, and every child sees it go
  // well.
  spec actor = (old self).life().person
  claim @family.events.size == (old @family.events).size + 1
  claim @family.events.last() is some(event)
    and event.deed.actor == actor
    and event.deed.way == :peacemaking
    and event.motive == (old self).family.motive_for(actor, :peacemaking)
    and event.deed.witnesses == (old self).family.children(actor)
    and event.deed.outcome == Outcome { began_well: true }
  claim @life() == Life { ..(old self).life(), estranged: none }

  // If it's free, nobody loses a year.
  claim if (old self).family.motive_for(actor, :peacemaking).price() == 0 {
    every id, person in old @family.people { @family.people[id].dies.year == person.dies.year }
  }

  // It takes no time and draws no luck.
  claim @family.today == old @family.today and identical(@rng, old @rng)

  player = @life().person
  cast = @cast(sibling)
  tale = Tale {
    title: visits.title,
    place: @home(),
    deed: cast.fill(visits.making_up),
    results: Results { first: cast.fill(visits.made_up) },
  }

  witnesses = @family.children(player)
  deed = Deed { actor: player, way: :peacemaking, witnesses, outcome: Outcome { began_well: true } }
  event = @record_choice(deed, tale)
  @lives[@lives.size - 1].estranged = none
  @report_with_lessons(:chose(event, none))
}

// Has a brother or sister tell all the player's children one of their own stories.
fn Saga.tell_guests_story(edit self, story: EventId) {
  proved require @question is none

  // A life has one visit at most, and nobody visits while they and the player aren't speaking.
  proved require @lives.last() is some(life)
    and not life.has_had_guest
    and story < @family.events.size
    and life.estranged != @family.events[story].deed.actor

  // All the children hear it. It costs nothing, takes no time and draws no luck.
  claim @family.tellings.size == (old @family.tellings).size + 1
  claim @family.tellings.last() is some(telling)
    and telling.event == story
    and telling.listeners == (old self).family.children((old self).life().person)
  claim @family.people == old @family.people and @family.today == old @family.today
  claim identical(@rng, old @rng)

  // allow(slow-guard): it checks three children at most.
  @family.tell(story, @family.children(@life().person))
  @report_with_lessons(:guest_told(story))
}

fn Saga.resume(edit self, take waiting: Question) {
  proved require waiting is not :invitation(_, _)

  match waiting {
    // Making it up is one more story to tell.
    :story(evening) => @open_evening(evening.teller, evening.listeners)
    else => @question = waiting
  }
}
