// Decides at which boundaries one service's breaks go. Services don't affect each other, since a
// break takes no arc time.
//
// A break goes at the last boundary in its window from which the rest of the plan can still be
// welded. The very last one in the window won't always do, since it also moves the next window,
// perhaps into the middle of a long seam.
import ./timeline { ArcTime, PositiveArcTime, Seam, Timeline }

// A service falls due after `interval` of arc time, and may be done up to `tolerance` before that.
pub data Service { name: Text, interval: PositiveArcTime, tolerance: ArcTime }

// Where a service's next break goes. It's `unneeded` if the plan ends before it falls due.
pub type Placement = at(Size) | unneeded | impossible

// Why a plan can't be welded: no placing of this service's breaks gets past this seam. At best,
// the service falls due `due_after` into the seam. `seam_index` counts from 0.
pub data Refusal { service: Service, seam_index: Size, seam: Seam, due_after: ArcTime }

Refusal is Shown {
  fn text(self) -> Text {
    seam = "seam \"{@seam.name}\" (index {@seam_index})"
    service = "\"{@service.name}\""
    if @seam.planned > @service.interval {
      return "{seam} takes {@seam.planned}, but {service} is due every {@service.interval}"
    }

    "{service} falls due {@due_after} into {seam}, and may be at most {@service.tolerance} early"
  }
}

// `stops` has the boundaries, last first, after whose break the rest of the plan can be welded.
// That depends only on the planned times of later seams, so it stays true whatever the earlier
// ones really took, and placing a break again after each seam is one binary search.
pub type Schedule {
  pub readonly service: Service,
  pub readonly timeline: Timeline,
  stops: List<Size>,
}

pub fn Schedule.new(service: Service, timeline: Timeline) -> Schedule {
  var stops = List<Size>()
  for boundary in reverse 0..timeline.times.size {
    due = timeline.times[boundary] + service.interval
    if place(service, timeline, stops, boundary + 1, due) is not :impossible {
      stops.push(boundary)
    }
  }

  Schedule { service, timeline, stops }
}

// Places the next break for a torch that's at `boundary`, with `left` to go until it's due.
pub fn Schedule.next_break(self, boundary: Size, left: ArcTime) -> Placement {
  require boundary < @timeline.times.size

  place(@service, @timeline, @stops, boundary, @timeline.times[boundary] + left)
}

// Says why the next break is impossible, or returns none if it isn't.
pub fn Schedule.refusal(self, boundary: Size, left: ArcTime) -> Refusal? {
  require boundary < @timeline.times.size, left <= @service.interval

  if @next_break(boundary, left) is not :impossible { return none }

  due = @furthest_due(boundary, left)
  seam_index = @timeline.times.partition_point(time => time <= due) - 1
  Refusal {
    service: @service,
    seam_index,
    seam: @timeline.seams[seam_index],
    due_after: due - @timeline.times[seam_index],
  }
}

// The latest due time that any placing of breaks can reach. Following just one placing could blame
// a seam that another gets past.
fn Schedule.furthest_due(self, boundary: Size, left: ArcTime) -> Duration {
  var furthest = @timeline.times[boundary] + left

  // The due times that some placing leads to, and that haven't passed, earliest first.
  var pending = Deque<Duration>()
  pending.push_back(furthest)
  for time in @timeline.times[boundary..] {
    while pending.first() is some(due) and due < time {
      decreases pending.size

      _ = pending.pop_front()
    }

    nearest = pending.first() else break
    if nearest - time <= @service.tolerance {
      furthest = time + @service.interval
      pending.push_back(furthest)
    }
  }

  furthest
}

// Chooses the last of the stops in a break's window, leaving out those before `earliest`.
fn place(
  service: Service,
  timeline: Timeline,
  stops: [Size],
  earliest: Size,
  due: Duration,
) -> Placement {
  if due > timeline.total() { return :unneeded }

  too_late = stops.partition_point(stop => timeline.times[stop] > due)
  stop = stops.get(too_late) else return :impossible
  if stop < earliest or due - timeline.times[stop] > service.tolerance { return :impossible }
  :at(stop)
}
