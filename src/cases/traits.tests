// Fixed games about the traits that lessons add up to, and the lesson that each is traced to.
import server/scenarios
import ../testing/reading { between, expect_in_order }
import ../testing/running { played, without_invite }

test "nothing has stuck to Hugo, so nothing is easy or costly for him" with scenarios {
  expect between(played(46, "111111").transcript, "The Brown Shoes ---", " Choose")
    .ends_with("3. Hugo, 16 Nothing has stuck.")

  red_shoes = played(46, "111111", then: "3")
  expect red_shoes.replies.contains("The Red Shoes ---")
  expect red_shoes.answers == ["Swallow it, and ask to be shown.", "Put them back in the window."]
  expect played(46, "1111113", then: "why").replies
    == "Nothing from your childhood has a hold on you. Choose 1-2, {without_invite}"
}

test "Albert saw the flood work and heard that it hurt, and the two cancel out" with scenarios {
  home = between(played(3, "1111133", then: "why").replies, "Home: ", " Quarrels: ")
  flood = "your father Josef sent the carter away and dug the house out of the mud."
  expect home.starts_with("your lessons cancel out. * ") and home.count(flood) == 2
  expect_in_order(home, [
    "at 5, you were there when {flood}",
    "(+2 rootedness)",
    "at 11, you were told how {flood}",
    "(+2 wandering)",
  ])

  expect between(played(3, "1111133, quit").transcript, "A MEMOIR BY ALBERT", "On Quarrels")
    .contains(
      "On Home ------- I was taught one thing and then its opposite, and so I can please myself."
    )

  letter = played(3, "1111133", then: "111")
  expect letter.replies.contains("The Letter from the Factory ---")
  expect letter.answers == ["Send the tickets back.", "Take the train to Saltmarket."]
}

test "a deeper lesson on the same side leaves a trait's first day alone" with scenarios {
  chapter = between(played(13, "111111111112111").transcript, "On Quarrels", " On Celebrations")
  expect chapter.contains("pride. On 15 December 1925 I was 14, and was told how, back in 1892")
  expect chapter.count("began in") == 1
  expect chapter.contains("It began in Alderford, on 26 September 1892")
  expect chapter.ends_with(
    "From that day came the pride of my mother Ida, my brother Victor and my sister Hazel."
  )
  expect not chapter.contains("22 January 1927")
}

test "the heirs, the price and the memoir all go by the first of three lessons" with scenarios {
  printed = played(119, "212114311222253").transcript
  expect between(printed, "3. Frank, ", "Choose")
    .contains(`festivity (7 years): "In my house there will be dancing."`)
  expect between(printed, "1. Walk home", " 2. ").ends_with(
    "[Costs 7 years: you'd live to 66, not 73] "
      + "It goes against what you took from The Shoemakers' Supper when you were 9."
  )
  expect between(printed, "Call it festivity.", ", when ").ends_with("on 26 October 1895")
}

test "a trait begins with the lesson that tips it, not the first on its side" with scenarios {
  printed = played(1101, "222112112113143").transcript
  choices = between(printed, "1. Walk home", " Choose")
  expect choices.contains("[Costs 1 year: ")
  expect choices.ends_with(
    "It goes against what you took from The Silver Band when you were 11. "
      + `2. Run for the steamer. [Easy] "In my house there will be dancing."`
  )
  expect printed.contains("Call it festivity. On 6 February 1929 I was 11")
  expect between(printed, "Call it festivity.", ", when ").ends_with("on 3 July 1925")
}

test "a lesson that's too weak to bring a trait level leaves its first day alone" with scenarios {
  chapter = between(played(499, "112223312124243").transcript, "On Quarrels", "On Celebrations")
  expect chapter.contains("Call it pride.")
  expect between(chapter, "It began in", ", when ").ends_with("on 13 January 1929")
}

test "a trait that was brought level begins again when it comes back" with scenarios {
  printed = played(993, "111213222213212").transcript
  expect between(printed, "2. Victor, ", " 3. ")
    .contains(`peacemaking (1 year): "Being right isn't worth it."`)

  chapter = between(printed, "On Quarrels", "On Celebrations")
  expect chapter.contains("Call it peacemaking. On 24 February 1931 I was 14")
  expect between(chapter, "It began in", ", when ").ends_with("on 18 May 1910")

  tug = between(chapter, "A thread that has tugged at me too began in", "From that day")
  expect tug.contains(", on 12 September 1896, when ") and tug.contains("the silver watch")
}

test "a lesson that takes the balance across begins a new trait" with scenarios {
  chapter = between(played(19, "111225212124231").transcript, "On Home", "On Quarrels")
  expect chapter.contains("Call it wandering. On 20 August 1931 I was 16")
  expect between(chapter, "I was 16", "It began in").contains(" Olive was ")
  expect between(chapter, "It began in", ", when ").ends_with("on 5 November 1900")
}
