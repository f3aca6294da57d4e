// The puzzles that come with the game, in the order that they teach it.
import ./aim { Aim }
import ./judge { Goal }
import ./puzzle { Puzzle, gus_at_the_mouth, stand }

pub const puzzles: List<Puzzle> = [
  Puzzle {
    title: "The New Mower",
    story: "Gus has a new lawn mower, and can’t keep it to himself. Knock him into Ada, so "
      + "that Ada slides on into Ben.",
    pucks: [
      gus_at_the_mouth,
      stand(:ada, -50.0, 120.0),
      stand(:ben, -90.0, -10.0),
      stand(:cleo, 150.0, -40.0),
      stand(:dev, 30.0, -190.0),
    ],
    goal: Goal { order: [:ada, :ben] },
    solution: [Aim(-15.0, 30)],
  },
  Puzzle {
    title: "Word Gets Around",
    story: "Every green puck spreads it. Ada can tell one neighbor while Gus glances off "
      + "toward another.",
    pucks: [
      gus_at_the_mouth,
      stand(:ada, 30.0, 100.0),
      stand(:ben, 125.0, 0.0),
      stand(:cleo, -100.0, 20.0),
      stand(:elsa, 0.0, -200.0),
    ],
    goal: Goal { order: [:ada, :ben, :cleo] },
    solution: [Aim(-1.0, 75)],
  },
  Puzzle {
    title: "The Long Way Round",
    story: "Ben has to hear it before Ada does, and she’s standing right in the way. The "
      + "curb is springy.",
    pucks: [
      gus_at_the_mouth,
      stand(:ada, 0.0, 60.0),
      stand(:ben, 0.0, -170.0),
      stand(:dev, -170.0, 110.0),
    ],
    goal: Goal { order: [:ben, :ada] },
    solution: [Aim(-19.5, 95)],
  },
  Puzzle {
    title: "Not a Word to Cleo",
    story: "Cleo has only just paid off her own mower. Be kind, and keep her out of it.",
    pucks: [
      gus_at_the_mouth,
      stand(:cleo, 0.0, 110.0),
      stand(:dev, -130.0, 30.0),
      stand(:elsa, 130.0, -80.0),
      stand(:ben, -30.0, -170.0),
    ],
    goal: Goal { order: [:dev, :elsa], spared: [:cleo] },
    solution: [Aim(-21.0, 65)],
  },
  Puzzle {
    title: "Hank Isn’t Impressed",
    story: "Hank is stubborn. One green puck only tempts him, and it takes a different one "
      + "to turn him.",
    pucks: [
      gus_at_the_mouth,
      stand(:ada, -60.0, 80.0),
      stand(:hank, 0.0, -70.0),
      stand(:ben, 160.0, 40.0),
    ],
    goal: Goal { order: [:ada, :hank] },
    solution: [Aim(-12.5, 80)],
  },
  Puzzle {
    title: "Tea with Grandma",
    story: "Grandma has all she needs. She won’t budge, and she cures anyone who bumps her, "
      + "even Gus.",
    pucks: [
      gus_at_the_mouth,
      stand(:grandma, 0.0, 70.0),
      stand(:ada, -140.0, 0.0),
      stand(:ben, -20.0, -150.0),
      stand(:cleo, 150.0, -30.0),
    ],
    goal: Goal { order: [:cleo, :ben, :ada] },
    solution: [Aim(24.5, 70)],
  },
  Puzzle {
    title: "Dead Heat",
    story: "Hit two pucks at the same instant, and the lower house number goes first. Ada "
      + "lives at No. 2, and Ben at No. 3.",
    pucks: [
      gus_at_the_mouth,
      stand(:ada, 36.0, 90.0),
      stand(:ben, -36.0, 90.0),
      stand(:cleo, 130.0, -10.0),
      stand(:dev, -160.0, -50.0),
    ],
    goal: Goal { order: [:ben, :ada, :dev, :cleo] },
    solution: [Aim(-3.5, 35)],
  },
  Puzzle {
    title: "Second Thoughts",
    story: "Ada wants the mower. Then she visits Grandma, and doesn’t. Then she sees it again.",
    pucks: [
      gus_at_the_mouth,
      stand(:ada, 40.0, 140.0),
      stand(:grandma, 70.0, 20.0),
      stand(:ben, -150.0, -20.0),
      stand(:dev, -20.0, -190.0),
    ],
    goal: Goal { order: [:ada, :ada] },
    solution: [Aim(13.5, 60)],
  },
  Puzzle {
    title: "Keeping Up",
    story: "It goes from door to door, all the way round. Don’t let anyone drop in on "
      + "Grandma too soon.",
    pucks: [
      gus_at_the_mouth,
      stand(:ada, -110.0, 150.0),
      stand(:ben, -180.0, 20.0),
      stand(:cleo, -120.0, -140.0),
      stand(:dev, 40.0, -190.0),
      stand(:elsa, 170.0, -70.0),
      stand(:grandma, 20.0, 0.0),
    ],
    goal: Goal { order: [:ada, :ben, :cleo, :dev, :elsa] },
    solution: [Aim(-40.0, 70)],
  },
  Puzzle {
    title: "Buyer’s Remorse",
    story: "Let Grandma cure Gus, and then have him catch it back. You can still shoot him "
      + "while he’s cured.",
    pucks: [
      gus_at_the_mouth,
      stand(:elsa, 60.0, 140.0),
      stand(:grandma, -80.0, 70.0),
      stand(:dev, 60.0, -120.0),
    ],
    goal: Goal { order: [:elsa, :gus, :dev] },
    solution: [Aim(8.0, 45), Aim(-17.0, 40)],
  },
  Puzzle {
    title: "The Skeptics",
    story: "Hank and Iris agree that it’s only a mower. Each of them needs two different "
      + "green pucks.",
    pucks: [
      gus_at_the_mouth,
      stand(:ada, 0.0, 120.0),
      stand(:hank, -70.0, -20.0),
      stand(:iris, 70.0, -20.0),
      stand(:cleo, 0.0, -170.0),
    ],
    goal: Goal { order: [:ada, :hank, :iris] },
    solution: [Aim(-8.0, 60), Aim(-113.5, 40)],
  },
  Puzzle {
    title: "Block Party",
    story: "The whole street has turned out, and Gus just happens to be mowing.",
    pucks: [
      gus_at_the_mouth,
      stand(:ada, 0.0, 130.0),
      stand(:ben, -60.0, 50.0),
      stand(:cleo, 60.0, 50.0),
      stand(:dev, -120.0, -30.0),
      stand(:elsa, 120.0, -30.0),
      stand(:hank, 0.0, -30.0),
      stand(:iris, 0.0, -130.0),
      stand(:grandma, 0.0, -240.0),
    ],
    goal: Goal { order: [:ada, :ben, :cleo, :dev, :hank, :elsa, :iris] },
    solution: [Aim(8.0, 60), Aim(-48.5, 25)],
  },
]
