// The conversation with the player: a line comes in, and lines go out.
import ./kinship
import ./memoir
import ./narration
import ./origins
import ./page { Page }
import ./saga { Saga }

pub type Session { seed: Int, saga: Saga, has_quit: Bool = false }

type Command =
  | answer(number: Int)  // This counts from 1.
  | invite(name: Str?)
  | why
  | family
  | help
  | quit

pub fn Session.new(seed: Int) -> Session { Session { seed, saga: Saga(seed) } }

pub fn Session.is_over(self) -> Bool { @has_quit or @saga.question is none }

pub fn Session.open(edit self) -> Page {
  var page = Page()
  page.item("", "IN GRANDFATHER'S SHOES (family {@seed})")
  explain(edit page)
  @continue_story(edit page)
  @end_page(edit page)
  page
}

pub fn Session.reply(edit self, line: Str) -> Page {
  require not @is_over()

  var page = Page()
  text = line.trim().lower_ascii()
  match parse_command(text, @answer_count()) {
    some(:answer(number)) => {
      @saga.answer(number - 1)
      @continue_story(edit page)
    }
    some(:invite(name)) => @invite(edit page, name)
    some(:why) => origins.explain(edit page, @saga)
    some(:family) => kinship.write_tree(edit page, @saga)
    some(:help) => {
      explain(edit page)
      @ask_question(edit page)
    }
    some(:quit) => @has_quit = true
    none => page.paragraph("That isn't one of the choices.")
  }

  @end_page(edit page)
  page
}

// The text is already trimmed and in lower case.
fn parse_command(text: Str, answer_count: Int) -> Command? {
  if text.to_int() is some(number) and 1 <= number <= answer_count { return :answer(number) }
  match text {
    "why" => :why
    "family" => :family
    "help" => :help
    "quit" => :quit
    "invite" => :invite(none)
    _ if text.words().first() == "invite" => :invite(text.trim_prefix("invite").trim())
    else => none
  }
}

fn Session.invite(edit self, edit page: Page, name: Str?) {
  refusal = if name is some(guest) { @saga.invite_by_name(guest) } else { @saga.invite() }
  match refusal {
    some(reason) => page.paragraph(narration.explain_refusal(reason))
    none => @continue_story(edit page)
  }
}

fn Session.continue_story(edit self, edit page: Page) {
  news = @saga.take_news()
  narration.report(edit page, @saga, news)
  @ask_question(edit page)
}

// Asks the question that's waiting, unless the saga is over.
fn Session.ask_question(self, edit page: Page) {
  if @saga.question is some(question) { narration.ask(edit page, @saga, question) }
}

fn Session.answer_count(self) -> Int {
  (@saga.question else panic("the saga isn't over")).answer_count()
}

// Every page ends with the prompt, apart from the last, which ends with the memoir.
fn Session.end_page(self, edit page: Page) {
  if @is_over() {
    memoir.write(edit page, @saga)
    page.paragraph("THE END. To meet this family again, start with --seed {@seed}.")
  } else {
    invite = if @saga.refusal() is none { "invite, " } else { "" }
    page.paragraph("Choose 1-{@answer_count()}, or type why, family, {invite}help or quit.")
  }
}

fn explain(edit page: Page) {
  page.paragraph(
    "You make a few choices in one life. Children from 5 to 17 learn from the ones that they see, "
      + "most deeply from 7 to 12. They copy what seems to work and rebel against what hurts, and "
      + "they don't wait to see how it ends. A story that you tell them later counts too, but less."
  )

  page.paragraph(
    "Then you become one of them. What you learned comes easily. You can always go against it, but "
      + "that costs years of your life, and you may need those to meet your grandchildren or, in "
      + "the last life, to read the memoir."
  )

  page.paragraph(
    "Your brothers and sisters live by what they learned, too. Once in each life, when the prompt "
      + "offers it, you can invite one of them to tell your children a story of their own."
  )

  page.gap()
  page.item("  why          ", "where your habits and reluctances come from")
  page.item("  family       ", "who is who, and how old")
  page.item("  invite       ", "have a brother or sister tell your children a story")
  page.item("  invite NAME  ", "ask for that person's latest story")
  page.item("  help         ", "this, and the question again")
  page.item("  quit         ", "end the story here, with the memoir so far")
}
