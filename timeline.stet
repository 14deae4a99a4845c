// A plan's seams, laid end to end on the clock that counts only arc-on time.

pub type ArcTime = Duration where it >= 0s
pub type PositiveArcTime = Duration where it > 0s

pub data Seam { name: Text, planned: PositiveArcTime }

// Sums of Durations stop at this value, so a plan has to end before it for its times to be exact.
const largest_duration = (1 << 60) * 1us

// Boundary i comes just before seam i, and the last boundary comes after the last seam.
// `times[i]` is the arc time that's planned before boundary i.
pub type Timeline { pub readonly seams: List<Seam>, pub readonly times: List<ArcTime> }
  claim @times.size == @seams.size + 1
  claim every i, seam in @seams { @times[i + 1] - @times[i] == seam.planned }
  claim every later in 0..@times.size {
    every earlier in 0..later { @times[earlier] < @times[later] }
  }

  claim every time in @times { time < largest_duration }

pub fn Timeline.empty() -> Timeline { Timeline { seams: [], times: [0s] } }

// Returns none if the seams add up to more than a Duration can hold, which is about 36,000 years.
pub fn Timeline.of(seams: [Seam]) -> Timeline? {
  claim if result is some(timeline) { timeline.seams == seams }
  claim (result is none) == (seams.sum(seam => seam.planned.micros()) >= 1 << 60)

  var times: List<ArcTime> = [0s]
  for at, seam in seams {
    end = times[at] + seam.planned
    if end == largest_duration { return none }
    times.push(end)
  }

  Timeline { seams: copy seams, times }
}

// The arc time of the whole plan.
pub fn Timeline.total(self) -> ArcTime { @times[@seams.size] }
