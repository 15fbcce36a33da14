// The fourth generation, in the days of television and shoes that nobody mends.
import ../anecdotes/fourth { anecdotes }
import ../scenes { Choice, Scene, Script }
import ../tales { Results }

pub const script = Script {
  opening: """
    The brown shoes are in the shop window now, as a curiosity. The family calls the man who made
    them Grandfather, and doesn't trouble with the greats. You know a few sayings and a few things
    that aren't done, and have never wondered why.
    """,
  youth: envelope,
  household: [catalog, other_career, name_over_door, reunion],
  anecdotes,
}

const envelope = Scene {
  title: "The Envelope",
  month: 3,
  setup: """
    Your <elder> <parent> hands you an envelope that has been filling since the day you were born.
    It would be the deposit on a sensible flat. It would also just pay for a market stall and a
    hundred pairs of the purple boots that you keep drawing.
    """,
  choices: [
    Choice {
      way: :thrift,
      label: "Take it to the building society.",
      deed: """
        put the envelope from <parent> into a sensible flat, and the purple boots into a drawer
        """,
      sign: "Even your friends go quiet when you show them the drawings.",
      ends_well: Results {
        first: """
          The flat had a south window and a key that was nobody else's, and <parent> came round and
          approved of the plumbing.
          """,
      },
      ends_badly: Results {
        first: "The flat was warm and dry, and everybody said how sensible it was.",
        late: """
          Somebody else had thought of purple boots, and was on television, getting out of a
          helicopter.
          """,
      },
    },
    Choice {
      way: :daring,
      label: "Order the purple leather.",
      deed: "spent <parent>'s whole envelope on a stall full of purple boots",
      sign: "A boy with a guitar has offered you his coat for the sample pair.",
      ends_well: Results {
        first: "The stall sold one pair, and it was to <parent>, in dark glasses.",
        late: """
          A singer wore the boots on the cover of a record, and the line for them went twice round
          the market.
          """,
      },
      ends_badly: Results {
        first: """
          It rained on the first morning, and the dye ran. There were purple footprints all over
          <home>, leading back for refunds.
          """,
      },
    },
  ],
}

const catalog = Scene {
  title: "The Catalog",
  month: 5,
  setup: """
    The shop is yours, and the street has stopped having its shoes mended. You could print a
    catalog, and sell handmade shoes by post to people you will never see. The printer's estimate is
    exactly the size of your pension.
    """,
  choices: [
    Choice {
      way: :thrift,
      label: "Keep the pension, and cut keys on the side.",
      deed: "kept the pension safe, and cut keys rather than print a catalog",
      sign: "There's talk of a postal strike.",
      ends_well: Results {
        first: """
          The key machine shrieked all day, and a customer asked, kindly, whether <you> had once
          been a shoemaker.
          """,
        late: """
          A slump took every shop in the street that owed money. One light was still on, and there
          was a holiday by the sea as well.
          """,
      },
      ends_badly: Results {
        first: """
          That Sunday's paper had six pages on the return of handmade shoes, all about somebody
          else. <spouse> lit the fire with it.
          """,
      },
    },
    Choice {
      way: :daring,
      label: "Cash in the pension, and ring the printer.",
      deed: "cashed in the pension to print a catalog",
      sign: """
        A stranger from abroad has just traced round his foot on your counter, and left his address.
        """,
      ends_well: Results {
        first: """
          Within the week the postman needed a second bag. <spouse> sat on the stairs, opening
          envelopes with foreign stamps.
          """,
      },
      ends_badly: Results {
        first: """
          The catalogs came, smelling wonderful, with the brown shoes on the cover. There was
          champagne out of teacups.
          """,
        late: """
          The catalog had brought in eleven orders altogether. The rest of the copies were
          insulating the loft.
          """,
      },
    },
  ],
}

const other_career = Scene {
  title: "The Other Career",
  month: 8,
  setup: """
    <spouse>, who has fitted in around the shop for years, has been offered the job of a lifetime in
    <away>, and has left the letter under the marmalade. You would have to find new premises, and
    new feet.
    """,
  choices: [
    Choice {
      way: :rootedness,
      label: "Say that the family belongs in <home>.",
      deed: "kept the family in <home> when <spouse> was offered the job of a lifetime",
      sign: "The firm's name has been in the papers, on the wrong pages.",
      ends_well: Results {
        first: """
          <spouse> said that it was quite all right, and went and sat in the car in the garage until
          dark.
          """,
        late: """
          The firm in <away> collapsed, with arrests. <spouse> had found something better, ten
          minutes' walk from the door.
          """,
      },
      ends_badly: Results {
        first: """
          <spouse> wrote the refusal at the kitchen table, and that night made up the bed in the
          spare room.
          """,
      },
    },
    Choice {
      way: :wandering,
      label: "Start wrapping the lasts in newspaper.",
      deed: "packed up the shop and followed <spouse> to <away>",
      sign: "You have found a street map of <away> in the bathroom, worn through at the folds.",
      ends_well: Results {
        first: """
          <spouse> sang for the whole length of the motorway. The first meal was chips on a packing
          case, and nobody has had a better.
          """,
      },
      ends_badly: Results {
        first: """
          The flat in <away> was on the ninth floor, and the lift was broken. The job had been given
          to somebody's nephew.
          """,
      },
    },
  ],
}

const name_over_door = Scene {
  title: "The Name over the Door",
  can_estrange: true,
  month: 2,
  setup: """
    Your <kin> <sibling> owns a share of the family name, and has agreed to sell it to a firm that
    will print it on plastic slippers. It only needs your signature. There's a pen on the table,
    between the gravy and the sprouts.
    """,
  choices: [
    Choice {
      way: :peacemaking,
      label: "Sign. It's only a name.",
      deed: """
        signed the family name over to a slipper firm, to keep the peace with <your> <kin> <sibling>
        """,
      sign: "You know, though you aren't supposed to, that <sibling> is about to lose the house.",
      ends_well: Results {
        first: """
          <sibling> went out to the garden for a while, came back red-eyed, and did all the washing
          up. It was the easiest family dinner in years.
          """,
      },
      ends_badly: Results {
        first: "There were heaps of presents, and <sibling> took <you> for a ride in a new car.",
        late: """
          The slipper firm's lawyers made <you> take the name down from over the shop. <sibling>
          sent a postcard from a beach.
          """,
      },
    },
    Choice {
      way: :pride,
      label: "Put the pen in the gravy.",
      deed: "put the pen in the gravy rather than let <your> <kin> <sibling> sell the family name",
      sign: "You have had a sample slipper for a week, and it has already come in two.",
      ends_well: Results {
        first: """
          There was a terrible silence, and then <sibling> began to laugh, and confessed to hating
          the slippers. The contract lit the pudding.
          """,
      },
      ends_badly: Results {
        first: """
          Things were said that had been kept since the nursery. <sibling> left before the pudding,
          and took the photograph albums.
          """,
      },
    },
  ],
}

const reunion = Scene {
  title: "The Reunion",
  month: 10,
  setup: """
    A cousin has found Grandfather's apprenticeship papers, and wants a reunion: every living
    relation, a hired hall, and name badges. You would be the host. Some of these people have not
    been in one room since a funeral, and that went badly.
    """,
  choices: [
    Choice {
      way: :reserve,
      label: "Send everyone a nice card.",
      deed: "sent cards instead of holding the great family reunion",
      sign: "Two of the replies so far have come through solicitors.",
      ends_well: Results {
        first: """
          The day was spent on a hill instead, with a flask and a kite, and the brown shoes were
          taken along for the walk.
          """,
      },
      ends_badly: Results {
        first: """
          The cousin held it anyway, and rang up from the middle of it. The singing could be heard
          all over the silent kitchen.
          """,
      },
    },
    Choice {
      way: :festivity,
      label: "Book the hall.",
      deed: "hired a hall and held the great family reunion",
      sign: """
        The oldest of the cousins has written, in pencil, that she would like to see everyone once
        more.
        """,
      ends_well: Results {
        first: """
          An old grievance was reopened during the soup, the cake was sat on, and <you> swept up
          alone until one in the morning.
          """,
        late: """
          People who had met at the reunion were still writing to each other. The photograph, sat-on
          cake and all, hung in nine houses.
          """,
      },
      ends_badly: Results {
        first: """
          Ninety people with the same chin did the conga, and the brown shoes were carried round on
          a cushion.
          """,
        late: """
          Something that <you> had said in the speech had gone round the family and grown. Half of
          them now returned their cards unopened.
          """,
      },
    },
  ],
}
