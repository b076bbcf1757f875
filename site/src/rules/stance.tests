import ./level { book }
import ./march { march }
import ./samples { pause }

test "a group is marking time from its last step until the pause is over" {
  parade = book(2, [], [(:cake, 5), (:whale, 4), (:rocket, 1)])
  pauses = [pause(0, 0, 4), pause(0, 0, 6)]
  tracks = march(parade, 0, pauses, 10)
  expect [1, 2, 4, 5, 6, 7].map(beat => stance_of(parade, tracks[0], pauses, beat)) == [
    Stance.marching,
    :marking_time(2),
    :marking_time(2),
    :marking_time(1),
    :marking_time(1),
    :marching,
  ]
  expect [1, 2, 6, 7].map(beat => stance_of(parade, tracks[1], [], beat))
    == [Stance.marching, :held_up, :held_up, :marching]
  expect stance_of(parade, tracks[2], [], 4) == :marching
}
