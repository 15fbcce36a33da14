// The conversation with the player: a line comes in, and lines go out.
import ./kinship
import ./memoir
import ./narration
import ./origins
import ./page { Page }
import ./saga { Saga }

pub type Session { seed: Int, saga: Saga, has_quit: Bool = false }

pub fn Session.new(seed: Int) -> Session { Session { seed, saga: Saga(seed) } }

pub fn Session.is_over(self) -> Bool { @has_quit or @saga.question is none }

pub fn Session.open(edit self) -> Page {
  var page = Page()
  page.item("", "IN GRANDFATHER'S SHOES (family {@seed})")
  explain(edit page)
  @continue_story(edit page)
  page
}

pub fn Session.reply(edit self, line: Str) -> Page {
  require not @is_over()

  var page = Page()
  word = line.trim().lower_ascii()
  if word.to_int() is some(number) and 1 <= number <= @answer_count() {
    @saga.answer(number - 1)
    @continue_story(edit page)
    return page
  }

  if invited_name(word) is some(name) {
    @invite_by_name(edit page, name)
    return page
  }

  match word {
    "quit" => return @quit()
    "why" => origins.explain(edit page, @saga)
    "family" => kinship.write_tree(edit page, @saga)
    "invite" => @invite(edit page)
    "help" => {
      explain(edit page)
      @repeat_question(edit page)
    }
    else => page.paragraph("That isn't one of the choices.")
  }

  @prompt(edit page)
  page
}

pub fn Session.quit(edit self) -> Page {
  @has_quit = true
  var page = Page()
  @close(edit page)
  page
}

fn Session.invite(edit self, edit page: Page) {
  if @saga.refusal() is some(refusal) { return page.paragraph(narration.explain_refusal(refusal)) }
  @saga.invite()
  @repeat_question(edit page)
}

// Returns all that follows the word `invite`, if anything does. The line is already trimmed.
fn invited_name(line: Str) -> Str? {
  if line.words().first() != "invite" or line == "invite" { return none }
  line.trim_prefix("invite").trim()
}

fn Session.invite_by_name(edit self, edit page: Page, name: Str) {
  refusal = @saga.invite_by_name(name) else return @continue_story(edit page)
  page.paragraph(narration.explain_refusal(refusal))
  @prompt(edit page)
}

fn Session.continue_story(edit self, edit page: Page) {
  news = @saga.take_news()
  narration.report(edit page, @saga, news)
  if @is_over() { return @close(edit page) }
  @repeat_question(edit page)
  @prompt(edit page)
}

fn Session.repeat_question(self, edit page: Page) {
  if @saga.question is some(question) { narration.ask(edit page, @saga, question) }
}

fn Session.answer_count(self) -> Int {
  (@saga.question else panic("the saga isn't over")).answer_count()
}

fn Session.prompt(self, edit page: Page) {
  invite = if @saga.refusal() is none { "invite, " } else { "" }
  page.paragraph("Choose 1-{@answer_count()}, or type why, family, {invite}help or quit.")
}

fn Session.close(self, edit page: Page) {
  memoir.write(edit page, @saga)
  page.paragraph("THE END. To meet this family again, start with --seed {@seed}.")
}

fn explain(edit page: Page) {
  page.paragraph(
    "You make a few choices in one life. Children from 5 to 17 learn from the ones that they see, "
      + "most deeply from 7 to 12. They copy what seems to work and rebel against what hurts, and "
      + "they don't wait to see how it ends. A story that you tell them later counts too, but less."
  )

  page.paragraph(
    "Then you become one of them. What you learned comes easily. You can always go against it, but "
      + "that costs years of your life, and you may need those to meet your grandchildren or, in "
      + "the last life, to read the memoir."
  )

  page.paragraph(
    "Your brothers and sisters live by what they learned, too. Once in each life, when the prompt "
      + "offers it, you can invite one of them to tell your children a story of their own."
  )

  page.gap()
  page.item("  why          ", "where your habits and reluctances come from")
  page.item("  family       ", "who is who, and how old")
  page.item("  invite       ", "have a brother or sister tell your children a story")
  page.item("  invite NAME  ", "ask for that person's latest story")
  page.item("  help         ", "this, and the question again")
  page.item("  quit         ", "end the story here, with the memoir so far")
}
