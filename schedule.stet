// Decides at which boundaries one service's breaks go. Services don't affect each other, since a
// break takes no arc time.
//
// A break goes at the last boundary in its window from which the rest of the plan can still be
// welded. The very last one in the window won't always do, since it also moves the next window,
// perhaps into the middle of a long seam.
import ./timeline { ArcTime, PositiveArcTime, Timeline }

// A service falls due after `interval` of arc time, and may be done up to `tolerance` before that.
pub data Service { name: Text, interval: PositiveArcTime, tolerance: ArcTime }

// Where a service's next break goes. It's `unneeded` if the plan ends before it falls due.
pub type Placement = at(Size) | unneeded | impossible

// `stops` has the boundaries, last first, after whose break the rest of the plan can be welded.
// That depends only on the planned times of later seams, so it stays true whatever the earlier
// ones really took, and placing a break again after each seam is one binary search.
pub type Schedule {
  pub readonly service: Service,
  pub readonly timeline: Timeline,
  stops: List<Size>,
}

pub fn Schedule.new(service: Service, timeline: Timeline) -> Schedule {
  var stops = List<Size>()
  for boundary in reverse 0..timeline.times.size {
    due = timeline.times[boundary] + service.interval
    if place(service, timeline, stops, boundary + 1, due) is not :impossible {
      stops.push(boundary)
    }
  }

  Schedule { service, timeline, stops }
}

// Places the next break for a torch that's at `boundary`, with `left` to go until it's due.
pub fn Schedule.next_break(self, boundary: Size, left: ArcTime) -> Placement {
  require boundary < @timeline.times.size

  place(@service, @timeline, @stops, boundary, @timeline.times[boundary] + left)
}

// Chooses the last of the stops in a break's window, leaving out those before `earliest`.
fn place(
  service: Service,
  timeline: Timeline,
  stops: [Size],
  earliest: Size,
  due: Duration,
) -> Placement {
  if due > timeline.total() { return :unneeded }

  too_late = stops.partition_point(stop => timeline.times[stop] > due)
  stop = stops.get(too_late) else return :impossible
  if stop < earliest or due - timeline.times[stop] > service.tolerance { return :impossible }
  :at(stop)
}
