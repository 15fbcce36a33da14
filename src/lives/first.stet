// The founder, in the days of barges and lamp oil.
import ../scenes { Choice, Scene, Script }
import ../tales { Results }

pub const script = Script {
  opening: """
    You have just finished the first pair of shoes that are all your own work: brown, double-soled,
    and far too good to sell. Nobody has handed you anything, not even advice. Whatever this family
    is going to be like, it starts with you.
    """,
  youth: barge,
  household: [corner_shop, flood, watch, patron_saint],
}

const barge = Scene {
  title: "The Barge",
  month: 4,
  setup: """
    Your apprenticeship is served, and old Orlo offers you the second bench for as long as you care
    to sit at it. But a barge is loading hides for <away>, and will carry a passenger who can mend
    harness.
    """,
  choices: [
    Choice {
      way: :rootedness,
      label: "Take the second bench, and stay in <home>.",
      deed: "let the barge go and stayed at Orlo's bench",
      sign: "Orlo has no son, and lately he has begun to say \"we\".",
      ends_well: Results {
        first: """
          Orlo docked a week's pay that same evening for a spoiled heel, and the barge went round
          the bend with somebody singing on it.
          """,
        late: "Orlo put down his awl for good and gave <you> the shop, lasts and all.",
      },
      ends_badly: Results {
        first: """
          With the barge safely gone, Orlo mentioned a nephew who would be having the shop, and
          halved the wage.
          """,
      },
    },
    Choice {
      way: :wandering,
      label: "Take the barge to <away>.",
      deed: "took the barge to <away> with one bag and an awl",
      sign: "The bargemen say that half of <away> is going about in string and newspaper.",
      ends_well: Results {
        first: """
          There were three orders before the barge was tied up, and a dry room over a bakery by
          nightfall.
          """,
      },
      ends_badly: Results {
        first: """
          The bag was stolen on the quay, and <away> turned out to have eleven shoemakers already,
          all of them cousins.
          """,
      },
    },
  ],
}

const corner_shop = Scene {
  title: "The Corner Shop",
  month: 3,
  setup: """
    The draper on the market corner has died, and his lease can be had by noon. It has a plate-glass
    window. It would take every coin in the tea tin, which <spouse> has set on the table without a
    word.
    """,
  choices: [
    Choice {
      way: :thrift,
      label: "Put the tin back on the shelf.",
      deed: "put the tea tin back on the shelf and let the corner shop go",
      sign: "You did notice that the draper kept his counter standing on bricks.",
      ends_well: Results {
        first: """
          A rival had the lease by noon, and <your> own customers walked past the door to look at
          his window.
          """,
        late: """
          The corner shop sank into its own cellar and took the rival's savings with it. The tea tin
          was heavier than ever.
          """,
      },
      ends_badly: Results {
        first: """
          The baker took it instead, and came round that evening to say he'd have paid double.
          Supper was eaten in silence.
          """,
      },
    },
    Choice {
      way: :daring,
      label: "Empty the tin, and take the lease.",
      deed: "emptied the tea tin to take the corner shop",
      sign: "Men with striped poles have been measuring the market place for a tram stop.",
      ends_well: Results {
        first: """
          People stood three deep at the window. There was a goose on the table that week, and it
          wasn't even a holiday.
          """,
      },
      ends_badly: Results {
        first: """
          The name went up in gold leaf, the bell over the door never stopped, and there were
          oranges by the basket.
          """,
        late: """
          The corner shop's floor gave way, and the lease said who must pay. It was back to the old
          premises, with a debt.
          """,
      },
    },
  ],
}

const flood = Scene {
  title: "The High Water",
  month: 11,
  setup: """
    The river has been through the house and left a line on the wall as high as your chest. A carter
    can take the family and the lasts to <away> today. The neighbors are already out with shovels.
    """,
  choices: [
    Choice {
      way: :rootedness,
      label: "Pick up a shovel.",
      deed: "sent the carter away and dug the house out of the mud",
      sign: "The mayor's own piano was ruined, and he is talking about an embankment.",
      ends_well: Results {
        first: """
          The whole street dug out one house after another, and ate from one pot by lantern light.
          It was almost like a holiday.
          """,
      },
      ends_badly: Results {
        first: """
          By dark the stove was lit again, and <spouse> found the clock in a hedge, still going.
          """,
        late: """
          The damp had never left the walls. It rotted the whole stock of leather, and gave <spouse>
          a cough for life.
          """,
      },
    },
    Choice {
      way: :wandering,
      label: "Load the cart for <away>.",
      deed: "loaded what the flood had left onto a cart for <away>",
      sign: "An old woman shows you two other lines on her wall, both of them higher.",
      ends_well: Results {
        first: """
          It rained the whole way, the cat ran off at the first inn, and the only lodging in <away>
          was a stable.
          """,
        late: """
          The river took the old street altogether. By then there was a dry shop in <away>, with a
          waiting list.
          """,
      },
      ends_badly: Results {
        first: """
          The cart overturned at the ford with the lasts in it. They floated off toward <home>, and
          the family walked on to <away>.
          """,
      },
    },
  ],
}

const watch = Scene {
  title: "The Silver Watch",
  month: 9,
  setup: """
    Your <kin> <sibling> has come to dinner wearing the family's silver watch, which was promised to
    you, and has now consulted it twice. Everyone at the table has stopped chewing.
    """,
  choices: [
    Choice {
      way: :peacemaking,
      label: "Say that it suits <sibling>, and pass the potatoes.",
      deed: "let <your> <kin> <sibling> keep the silver watch, and passed the potatoes",
      sign: """
        You can see that the cuffs below it have been turned twice. It may be all that <sibling>
        has.
        """,
      ends_well: Results {
        first: """
          Over the pudding <sibling> broke down, and laid the watch beside <your> plate. It was
          agreed to take it in turns, and there was singing.
          """,
      },
      ends_badly: Results {
        first: """
          Finding it so easy, <sibling> went home with the carving set as well, and <spouse> washed
          up very loudly.
          """,
      },
    },
    Choice {
      way: :pride,
      label: "Hold out your hand for it.",
      deed: "demanded the silver watch from <your> <kin> <sibling> in front of the whole table",
      sign: """
        It was the same with the feather bed, and <sibling> has never respected anyone who gave way.
        """,
      ends_well: Results {
        first: """
          The watch was thrown in the soup, and the door slammed so hard that a plate fell off the
          wall.
          """,
        late: """
          A parcel came from <sibling> with a new watch glass in it, and the first apology that
          anyone could remember.
          """,
      },
      ends_badly: Results {
        first: """
          The watch came across the table without a word. It went from ear to ear all evening,
          ticking beautifully.
          """,
        late: """
          It came out that <sibling> had been in the poorhouse infirmary for weeks, and had told
          them there was no family to send for.
          """,
      },
    },
  ],
}

const patron_saint = Scene {
  title: "The Shoemakers' Supper",
  month: 10,
  setup: """
    It's Saint Crispin's month, and your turn to give the shoemakers their supper: forty guests, a
    barrel and a fiddler. You could plead the garrison's order for boots, which is due in the
    morning, and nobody could say a word.
    """,
  choices: [
    Choice {
      way: :reserve,
      label: "Put up the shutters, and finish the boots.",
      deed: "called off the shoemakers' supper and worked through the night",
      sign: "The new quartermaster is said to carry a watch in each hand.",
      ends_well: Results {
        first: """
          <you> and <spouse> sat up waxing thread and toasting bread at the stove, and at dawn the
          quartermaster paid in gold.
          """,
      },
      ends_badly: Results {
        first: """
          The fiddler could be heard all night from a rival's yard. In the morning the quartermaster
          came late, having been there too.
          """,
      },
    },
    Choice {
      way: :festivity,
      label: "Push back the benches, and roll in the barrel.",
      deed: "pushed back the benches and gave forty shoemakers their supper",
      sign: "It occurs to you that forty shoemakers are eighty hands.",
      ends_well: Results {
        first: """
          They danced until two, and then the guests sat down on the floor and finished the
          garrison's boots, still singing.
          """,
      },
      ends_badly: Results {
        first: """
          It was the best night that the street had ever seen, and <you> went round the yard on the
          tanners' shoulders.
          """,
        late: """
          The garrison had not forgotten its late boots. The contract went elsewhere, and not one of
          the forty would lend a coin.
          """,
      },
    },
  ],
}
