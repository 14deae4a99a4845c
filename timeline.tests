test "each boundary comes after the seams before it" {
  seams = [Seam { name: "root", planned: 12.5s }, Seam { name: "cap", planned: 30s }]
  timeline = Timeline.of(seams) else panic("the seams are short")
  expect timeline.times == [0s, 12.5s, 42.5s] and timeline.total() == 42.5s
}

expect Timeline.of([]) == Timeline.empty()

test "a plan too long to add up exactly has no timeline" {
  longest = Seam { name: "longest", planned: largest_duration - 1us }
  expect Timeline.of([longest]) is not none
  expect Timeline.of([longest, Seam { name: "tack", planned: 1us }]) is none
}
