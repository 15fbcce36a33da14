// Fixed games in which brothers and sisters act on their traits.
import server/scenarios
import ../testing/reading { between, expect_in_order }
import ../testing/running { played }

test "Otto's brothers make five choices before The Silver Band, among the births" with scenarios {
  news = between(played(3, "11111111").transcript, "cutting laces.", "The Silver Band")
  expect news.count("Your brother") == 5
  expect_in_order(news, [
    "1915 Your brother Walter ",
    "[rootedness, from The High Water] 1915 Your daughter Greta",
    "1916 Your brother Albert ",
    "[daring, from The Corner Shop] 1917 Your brother Walter ",
    "[peacemaking, from The Silver Watch] 1918 Your daughter Hazel",
    "1919 Your brother Walter ",
    "[festivity, from The Shoemakers' Supper] 1920 Your brother Albert ",
    "[peacemaking, from The Silver Watch]",
  ])
}

test "an elder brother acts before the youngest's first turning point" with scenarios {
  news = between(played(3, "1111113").transcript, "ALBERT MARLOW", "The Red Shoes")
  expect news.count("Your brother") == 2 and not news.contains("Walter")
  expect_in_order(news, [
    "1911 Your brother Otto ",
    "[daring, ",
    "1913 Your brother Otto ",
    "[rootedness, ",
  ])
}

test "two sisters wander in different words, and the family stays where it was" with scenarios {
  printed = played(3, "1".repeat(19)).transcript
  greta = between(printed, "1941 Your sister Greta ", "]")
  hazel = between(printed, "1944 Your sister Hazel ", "]")
  expect greta.contains("[wandering, ") and hazel.contains("[wandering, ")
  expect greta.cut('.').0 != hazel.cut('.').0
  expect printed.contains("The Sandals ----------- Alderford, ")
  expect between(printed, "The New Road ---", "Choose").contains("Sign, and go to Saltmarket.")
}

test "Olive's choice comes before a birth on the same day" with scenarios {
  expect_in_order(played(128, "1".repeat(8)).transcript, [
    "1916 Your sister Olive gave away a steamship ticket",
    "1916 Your son Dennis is born.",
    "Olive (born 9 November 1890, ",
    "Dennis (born 9 November 1916, ",
  ])
}

test "Minna's choice comes before a scene on the same day, and can be told there" with scenarios {
  deed = "Your sister Minna let the other lodger have the last word about the gramophone."
  expect_in_order(played(101, "1".repeat(8)).transcript, [
    "1917 {deed}",
    "The Silver Band --------------- Alderford, 16 July 1917.",
    "Minna (born 16 July 1889, now 28)",
  ])
  expect played(101, "11111111, invite").answers[3].starts_with("1917: {deed}")
}
