// The puzzles, in the order that they're offered.
import ./level { Level, book }
import ./town { Town }

pub const levels: List<Level> = [
  Level {
    name: "Opening Day",
    tip: "The cake is about to meet the brass band. Drag its tooth to the right, into the gap.",
    par: 1,
    town: Town([
      book(tempo: 1, corners: [(0, 7), (20, 7)], lineup: [(:major, 10), (:brass, 6), (:ducks, 1)]),
      book(tempo: 2, corners: [(5, 0), (5, 3), (13, 3), (13, 10)], lineup: [
        (:whale, 13), (:cake, 11),
      ]),
    ]),
  },
  Level {
    name: "Market Day",
    tip: "A pause ripples back until a gap soaks it up.",
    par: 2,
    town: Town([
      book(tempo: 1, corners: [(20, 5), (17, 5), (17, 9), (13, 9), (13, 3), (0, 3)], lineup: [
        (:major, 19), (:ducks, 13), (:flags, 7), (:big_band, 4),
      ]),
      book(tempo: 2, corners: [(0, 7), (7, 7), (7, 1), (11, 1), (11, 0)], lineup: [
        (:rocket, 8), (:elephant, 6), (:balloon, 2),
      ]),
    ]),
  },
  Level {
    name: "Two Against Three",
    tip: "The slower the parade, the longer its pauses last.",
    par: 3,
    town: Town([
      book(tempo: 2, corners: [(0, 9), (7, 9), (7, 3), (20, 3)], lineup: [
        (:train, 18), (:castle, 13), (:ducks, 9), (:big_band, 5),
      ]),
      book(tempo: 3, corners: [(20, 9), (15, 9), (15, 1), (9, 1), (9, 0)], lineup: [
        (:major, 8), (:drummers, 7), (:elephant, 1),
      ]),
    ]),
  },
  Level {
    name: "Second Thoughts",
    tip: "They meet twice. A group that pauses between the crossings is late only for the second.",
    par: 2,
    town: Town([
      book(tempo: 1, corners: [(20, 5), (17, 5), (17, 9), (9, 9), (9, 3), (20, 3)], lineup: [
        (:ducks, 16), (:big_band, 10), (:cake, 4), (:brass, 2),
      ]),
      book(tempo: 2, corners: [(1, 10), (1, 5), (11, 5), (11, 0)], lineup: [
        (:major, 10), (:whale, 7), (:castle, 5),
      ]),
    ]),
  },
  Level {
    name: "Three’s a Crowd",
    tip: "A third parade turns up, at a tempo of its own.",
    par: 3,
    town: Town([
      book(tempo: 1, corners: [(0, 3), (5, 3), (5, 9), (9, 9), (9, 0)], lineup: [
        (:drummers, 11), (:castle, 5), (:dragon, 4), (:elephant, 0),
      ]),
      book(tempo: 2, corners: [(0, 1), (7, 1), (7, 7), (20, 7)], lineup: [
        (:flags, 11), (:cake, 7), (:train, 5),
      ]),
      book(tempo: 3, corners: [(20, 9), (13, 9), (13, 3), (20, 3)], lineup: [
        (:major, 3), (:whale, 0),
      ]),
    ]),
  },
  Level {
    name: "The Long Way Round",
    tip: "Get them through the first crossing before you worry about the second.",
    par: 3,
    town: Town([
      book(tempo: 2, corners: [(20, 9), (5, 9), (5, 3), (15, 3), (15, 7), (20, 7)], lineup: [
        (:big_band, 15), (:balloon, 9), (:rocket, 4), (:brass, 2),
      ]),
      book(tempo: 3, corners: [(0, 5), (3, 5), (3, 1), (11, 1), (11, 5), (20, 5)], lineup: [
        (:train, 13), (:ducks, 7), (:castle, 3), (:cake, 1),
      ]),
    ]),
  },
  Level {
    name: "The Pretzel",
    tip: "One route loops, so its front can run into its own tail.",
    par: 3,
    town: Town([
      book(tempo: 2, corners: [(0, 1), (13, 1), (13, 7), (9, 7), (9, 5), (20, 5)], lineup: [
        (:major, 14), (:brass, 12), (:dragon, 7), (:cake, 1), (:castle, -1),
      ]),
      book(tempo: 3, corners: [(0, 5), (5, 5), (5, 9), (17, 9), (17, 0)], lineup: [
        (:drummers, 16), (:balloon, 10), (:train, 5),
      ]),
    ]),
  },
  Level {
    name: "Cat’s Cradle",
    tip: "Three crossings, and each hands its delays on to the next.",
    par: 4,
    town: Town([
      book(tempo: 3, corners: [(20, 1), (9, 1), (9, 5), (15, 5), (15, 10)], lineup: [
        (:major, 8), (:cake, 4), (:rocket, 3), (:drummers, 1),
      ]),
      book(tempo: 2, corners: [(0, 9), (3, 9), (3, 3), (11, 3), (11, 7), (20, 7)], lineup: [
        (:castle, 11), (:train, 10), (:brass, 7), (:whale, 3), (:balloon, -2),
      ]),
    ]),
  },
  Level {
    name: "Rush Hour",
    tip: "Everyone meets everyone. Start with the earliest tangle.",
    par: 4,
    town: Town([
      book(tempo: 2, corners: [(20, 3), (0, 3)], lineup: [
        (:major, 8), (:big_band, 6), (:dragon, 2),
      ]),
      book(tempo: 1, corners: [(20, 7), (3, 7), (3, 1), (0, 1)], lineup: [
        (:whale, 8), (:drummers, 6), (:castle, 2), (:ducks, 1),
      ]),
      book(tempo: 3, corners: [(20, 9), (7, 9), (7, 1), (17, 1), (17, 0)], lineup: [
        (:rocket, 12), (:brass, 10), (:cake, 8),
      ]),
    ]),
  },
  Level {
    name: "Slow Waltz",
    tip: "Three against four. Close a gap here to open one there.",
    par: 5,
    town: Town([
      book(tempo: 3, corners: [(3, 10), (3, 1), (7, 1), (7, 5), (15, 5), (15, 0)], lineup: [
        (:brass, 20), (:dragon, 14), (:whale, 9), (:flags, 4), (:drummers, 1),
      ]),
      book(tempo: 4, corners: [(15, 10), (15, 7), (19, 7), (19, 3), (13, 3), (13, 10)], lineup: [
        (:train, 11), (:cake, 7), (:balloon, 3), (:elephant, 1),
      ]),
    ]),
  },
  Level {
    name: "Clockwork",
    tip: "Two, three and four beats to a step, and no room to spare.",
    par: 5,
    town: Town([
      book(tempo: 2, corners: [(0, 9), (7, 9), (7, 3), (15, 3), (15, 10)], lineup: [
        (:major, 11), (:elephant, 10), (:castle, 6), (:flags, 1),
      ]),
      book(tempo: 3, corners: [(20, 9), (17, 9), (17, 5), (13, 5), (13, 1), (20, 1)], lineup: [
        (:whale, 5), (:balloon, 3), (:brass, 0), (:train, -2),
      ]),
      book(tempo: 4, corners: [(0, 1), (9, 1), (9, 7), (13, 7), (13, 10)], lineup: [
        (:drummers, 8), (:rocket, 5), (:cake, 4),
      ]),
    ]),
  },
  Level {
    name: "The Grand Jubilee",
    tip: "The whole town is out, with three parades and four crossings.",
    par: 5,
    town: Town([
      book(tempo: 2, corners: [(0, 3), (19, 3), (19, 9), (20, 9)], lineup: [
        (:major, 6), (:balloon, 4), (:ducks, 0), (:flags, -2),
      ]),
      book(tempo: 3, corners: [(0, 7), (17, 7), (17, 0)], lineup: [
        (:castle, 10), (:whale, 7), (:dragon, 4),
      ]),
      book(tempo: 1, corners: [(0, 5), (9, 5), (9, 1), (13, 1), (13, 10)], lineup: [
        (:cake, 8), (:train, 7), (:drummers, 4), (:brass, 0),
      ]),
    ]),
  },
]
