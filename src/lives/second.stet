// The second generation, in the days of the railway and the first machines.
import ../anecdotes/second { anecdotes }
import ../scenes { Choice, Scene, Script }
import ../tales { Results }

pub const script = Script {
  opening: """
    The brown shoes have come down to you, with newspaper in the toes. You have been at the bench
    since you could see over it, and you believe, as everyone does at your age, that you take after
    nobody.
    """,
  youth: red_shoes,
  household: [machine, railway, union, silver_band],
  anecdotes,
}

const red_shoes = Scene {
  title: "The Red Shoes",
  month: 5,
  setup: """
    Working at night, you have made a pair of red dancing shoes and put them in the window. Your
    <elder> <parent> has taken them out, and is explaining to a full shop what is wrong with them.
    """,
  choices: [
    Choice {
      way: :peacemaking,
      label: "Swallow it, and ask to be shown.",
      deed: "took a public scolding from <parent> over a pair of red shoes, and asked to be shown",
      sign: "The worst of it is that the left heel does lean a little.",
      ends_well: Results {
        first: """
          They were remade that night by four hands, and in the morning <parent> put them back in
          the window, in the middle.
          """,
      },
      ends_badly: Results {
        first: """
          The red shoes were dyed black and sold for a funeral, and <you> went back to cutting
          laces.
          """,
      },
    },
    Choice {
      way: :pride,
      label: "Put them back in the window.",
      deed: """
        defied <parent> in front of a full shop, and put a pair of red shoes back in the window
        """,
      sign: "A lady from the theater has now walked past three times.",
      ends_well: Results {
        first: "Not a word was spoken at supper. The salt had to be asked for in writing.",
        late: """
          The theater ordered thirty pairs in red, and <parent> was overheard taking the credit,
          with tears in both eyes.
          """,
      },
      ends_badly: Results {
        first: """
          They were sold within the hour, for twice the price of boots, and <parent> had to make the
          change.
          """,
        late: """
          The red shoes came back with a broken heel and a doctor's bill. <parent> paid it, and
          never let it be forgotten.
          """,
      },
    },
  ],
}

const machine = Scene {
  title: "The Stitching Machine",
  month: 2,
  setup: """
    The shop is yours now, and a salesman has unpacked a machine in the middle of it. It does a
    day's stitching in twenty minutes. He wants the savings down, and the rest monthly for longer
    than you can imagine.
    """,
  choices: [
    Choice {
      way: :thrift,
      label: "Help him to pack it up again.",
      deed: "sent the stitching machine back in its crate",
      sign: "He keeps one thumb over a paragraph of the contract.",
      ends_well: Results {
        first: """
          Two days later the police came asking after the salesman. <spouse> counted the savings out
          on the bed, for the pleasure of it.
          """,
      },
      ends_badly: Results {
        first: """
          The savings stayed in the bank, the shop stayed quiet, and a judge came in to say that he
          never wore anything but hand-sewn.
          """,
        late: """
          The shop across the road had bought the machine, and halved its prices. Even the judge was
          seen going in.
          """,
      },
    },
    Choice {
      way: :daring,
      label: "Sign.",
      deed: "signed away the savings for a stitching machine",
      sign: "The new mill is about to hire three hundred people, with two feet each.",
      ends_well: Results {
        first: """
          On its first day it ate a whole calfskin and the tip of <your> finger, and there was only
          bread and dripping for supper.
          """,
        late: """
          The machine was paid off early, out of the mill's orders. It had been given a name, and a
          cloth to sleep under.
          """,
      },
      ends_badly: Results {
        first: """
          It ran for one afternoon, screamed, and stopped. That week men came for the piano, which
          was in the small print.
          """,
      },
    },
  ],
}

const railway = Scene {
  title: "The Letter from the Factory",
  month: 8,
  setup: """
    A boot factory in <away> wants someone to run its repair shop, with a house thrown in, and has
    sent train tickets for the whole family. You would be leaving a pear tree that has only just
    begun to bear.
    """,
  choices: [
    Choice {
      way: :rootedness,
      label: "Send the tickets back.",
      deed: "sent back the factory's train tickets and stayed in <home>",
      sign: "It's the third time this year that they have advertised the post.",
      ends_well: Results {
        first: """
          Word got round, and the neighbors came with a cake and every worn boot they owned. The
          pears were eaten warm, on the step.
          """,
      },
      ends_badly: Results {
        first: """
          The landlord heard that the family was staying, and raised the rent the same day. <spouse>
          unpacked a trunk that had been packed in secret.
          """,
      },
    },
    Choice {
      way: :wandering,
      label: "Take the train to <away>.",
      deed: "left the pear tree and took the family to <away> by train",
      sign: "Four shops in your street have whitewash on their windows.",
      ends_well: Results {
        first: """
          The house was black with soot and faced a wall. On the first night nobody slept, and
          somebody could be heard crying.
          """,
        late: """
          The factory wages had bought a shop in <away>, with a garden behind it. A pear tree came
          by rail, in a sack.
          """,
      },
      ends_badly: Results {
        first: """
          The house had a tap that ran hot, and the whole family had two baths each before bed.
          """,
        late: """
          The factory locked its gates and took back its house. It meant starting again, in a shed
          behind the gasworks.
          """,
      },
    },
  ],
}

const union = Scene {
  title: "The Strike",
  can_estrange: true,
  month: 1,
  setup: """
    The tanners are on strike, and you have gone on mending boots with last year's leather. Your
    <kin> <sibling>, who has come to speak for the strikers, stands in your kitchen and calls you a
    scab.
    """,
  choices: [
    Choice {
      way: :peacemaking,
      label: "Lay down your tools, and make the tea.",
      deed: "let <your> <kin> <sibling> have the last word, and downed tools for the tanners",
      sign: "Under all the speeches <sibling> looks frightened, and hasn't eaten.",
      ends_well: Results {
        first: """
          The tea was drunk without thanks. With no work done there was no coal, and <you> went to
          bed in <your> coat.
          """,
        late: """
          The tanners had won, and they remembered. The best hides came to <you> first, and
          <sibling> came every Sunday.
          """,
      },
      ends_badly: Results {
        first: """
          That night <sibling> told a cheering hall how easily a shopkeeper is frightened, and did
          the voice.
          """,
      },
    },
    Choice {
      way: :pride,
      label: "Open the door, and point to it.",
      deed: "turned <your> <kin> <sibling> out into the snow for saying \"scab\"",
      sign: "Half the boots on your bench belong to strikers, and you haven't charged for one.",
      ends_well: Results {
        first: """
          The strikers themselves marched <sibling> back to apologize, in boots that <you> had
          mended, and stayed for soup.
          """,
      },
      ends_badly: Results {
        first: """
          At midnight a brick came through the window. Nobody ever said whose it was, and the glass
          was in the bread for days.
          """,
      },
    },
  ],
}

const silver_band = Scene {
  title: "The Silver Band",
  month: 7,
  setup: """
    Your riding boots have won first prize at the county show, with a purse. The silver band is free
    this evening, and so, it seems, is everyone you have ever met. <spouse> wonders about a quiet
    supper.
    """,
  choices: [
    Choice {
      way: :reserve,
      label: "Slip out by the back of the tent.",
      deed: "slipped away from <your> own prize-giving for a quiet supper",
      sign: "The sky over the showground has gone the color of a plum.",
      ends_well: Results {
        first: """
          There were sausages, and a thunderstorm to watch from the window, and the medal was pinned
          on the dog.
          """,
      },
      ends_badly: Results {
        first: """
          It was a peaceful evening, and the purse went into the drawer without being opened.
          """,
        late: """
          People had been calling the family too grand to drink with, ever since the show. Nobody
          asked them anywhere now.
          """,
      },
    },
    Choice {
      way: :festivity,
      label: "Hire the band.",
      deed: "spent the county prize on a silver band and free beer",
      sign: "You can't remember when you last saw <spouse> tap a foot, but it's tapping now.",
      ends_well: Results {
        first: """
          The band played all the way home, and <spouse> danced on the horse trough, to general
          astonishment.
          """,
      },
      ends_badly: Results {
        first: """
          The storm broke, the tent came down on the band, and there was a fight about a tuba. The
          bill was twice the prize.
          """,
      },
    },
  ],
}
