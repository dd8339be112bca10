// The first nets, which are drawn by hand. Each teaches one thing.

pub data Lesson { title: Str, hint: Str, drawing: Str }

pub const all = [
  Lesson {
    title: "The First Thread",
    hint: "Run to the thin thread, then press Shift and an arrow to gnaw through it.",
    drawing: """
      Pm####o#####o-----d1
      """,
  },
  Lesson {
    title: "Lead Weights",
    hint: "A piece lifts once it has no peg, if its doves can carry all its weights.",
    drawing: """
      Pm====o=====o=====P
      H     |     |     H
      o-----d3####w2----w3
      """,
  },
  Lesson {
    title: "Thick and Thin",
    hint: "Rope takes a long time. A bigger piece can be quicker to free.",
    drawing: """
      Pm----o=====o=====o-----P
            H     #     H
            w1####d4####w1
            H     #     H
      P-----o=====o=====o-----P
      """,
  },
  Lesson {
    title: "The Way Across",
    hint: "You can't walk a cord that you've cut. Keep a way to every dove.",
    drawing: """
      P=====o           o=====P
      H     H           H     H
      m=====o-----d1w1--o=====o-----d1
      H     H           H     H
      P=====o           o=====P
      """,
  },
  Lesson {
    title: "The Weak and the Strong",
    hint: "One dove is tangled in more than it can lift. Leave it tied to its friend.",
    drawing: """
      Pm====o=====w4====o=====P
      #     |     |     |     #
      o-----d1w3--o-----d3----o
      #     |     |     |     #
      P=====o=====w4====o=====P
      """,
  },
  Lesson {
    title: "One Mouse Too Many",
    hint: "You weigh 1. That can hold a piece down, and a strong dove can carry you off.",
    drawing: """
      P-----d2####w2m---P-----d4####w1----P
                        #
                        o-----d1
      """,
  },
]
