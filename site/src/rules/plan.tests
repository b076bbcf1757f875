import ./level { book }
import ./samples { pause }

test "a plan takes no more pauses than it's allowed, and none twice" {
  var plan = Plan(2)
  expect plan.add(pause(0, 0, 1))
  expect not plan.add(pause(0, 0, 1))
  expect plan.add(pause(0, 1, 1))
  expect not plan.add(pause(1, 0, 2))
  plan.remove(0)
  expect plan.pauses == [pause(0, 1, 1)] and plan.spare() == 1
}

test "a pause can't be moved onto another of its group's" {
  var plan = Plan(2)
  plan.add(pause(0, 0, 1))
  plan.add(pause(0, 0, 2))
  expect not plan.move(0, 2)
  expect plan.move(0, 3)
  expect plan.pauses == [pause(0, 0, 3), pause(0, 0, 2)]
}

test "a pause moves by whole steps, hops over its group's others, and stays on the timeline" {
  parade = book(3, [], [(:cake, 5), (:whale, 4)])
  pauses = [pause(0, 0, 3), pause(0, 0, 6), pause(0, 1, 9)]
  expect free_beat(parade, pauses, pauses[0], :later, 11) == 9
  expect free_beat(parade, pauses, pauses[1], :earlier, 11) is none
  expect free_beat(parade, pauses, pauses[2], :earlier, 11) == 6
  expect free_beat(parade, pauses, pauses[2], :later, 11) is none
}
