// One torch's arc counters and its place in the plan. It decides what may happen next, and runs
// nothing itself.
import ./schedule { Placement, Refusal, Schedule, Service }
import ./timeline { ArcTime, Seam, Timeline }

// `arc` is the arc time since a service last succeeded, and `has_failed` says whether its latest
// attempt failed.
pub data Counter { arc: ArcTime = 0s, has_failed: Bool = false }

// Why a call was turned down. A case's Text is the name of a service.
pub type Problem =
  | refused(Refusal)
  | break_due(Text)
  | break_failed(Text)
  | mid_seam
  | no_seam_left
  | duplicate_service(Text)
  | plan_too_long

Problem is Shown {
  fn text(self) -> Text {
    match self {
      :refused(refusal) => "the plan is refused: {refusal}"
      :break_due(name) => "\"{name}\" has to run before the next seam"
      :break_failed(name) => "\"{name}\" failed, and has to succeed before the next seam"
      :mid_seam => "a seam is being welded"
      :no_seam_left => "the plan has no seams left"
      :duplicate_service(name) => "\"{name}\" is already registered"
      :plan_too_long => "the plan's arc time is more than a Duration can hold"
    }
  }
}

// A seam that's being welded. It can't be dropped, so its arc time can't go uncounted.
pub unique type Bead { pub readonly seam: Seam } must finish

// A break that has started. It can't be dropped, so it's always recorded as done or failed.
pub unique type Break { pub readonly track_index: Size } must finish

// What an action says of its work. A failure's Text is the reason.
pub type Outcome = done | failed(Text)

// One run of a service's action. `arc` is what its counter read, which is more than the interval
// if the seam before it ran over.
pub data Report { service: Text, boundary: Size, arc: ArcTime, outcome: Outcome }

Report is Shown {
  fn text(self) -> Text {
    ending = match @outcome {
      :done => "done"
      :failed(reason) => "failed: {reason}"
    }

    "{@service} at boundary {@boundary}, after {@arc} of arc: {ending}"
  }
}

// Boundary i comes just before the plan's seam i, and the last comes after its last seam.
pub data PlannedBreak { service: Text, boundary: Size }

// One service's schedule for the loaded plan, and its counter.
pub data Track { schedule: Schedule, counter: Counter }

// The arc time until the service is due. One that has failed or been overrun is due now.
fn Track.left(self) -> ArcTime {
  if @counter.has_failed or @counter.arc >= @schedule.service.interval { return 0s }
  @schedule.service.interval - @counter.arc
}

fn Track.next_break(self, boundary: Size) -> Placement { @schedule.next_break(boundary, @left()) }

// A service that has no time left is due even if the plan is refused.
fn Track.is_due(self, boundary: Size) -> Bool {
  @left() == 0s or @next_break(boundary) == :at(boundary)
}

// Of the services' refusals, returns the one that names the earliest seam.
fn first_refusal(tracks: [Track], boundary: Size) -> Refusal? {
  refusals = tracks.filter_map(track => track.schedule.refusal(boundary, track.left()))
  refusals.min_by(refusal => refusal.seam_index)
}

pub type Activity = idle | welding | servicing

// `boundary` is the one that the torch is at, or that the seam it's welding began at.
pub type Ledger {
  pub readonly tracks: List<Track>,
  pub readonly timeline: Timeline,
  pub readonly boundary: Size,
  pub readonly activity: Activity,
}

pub fn Ledger.new() -> Ledger {
  Ledger { tracks: [], timeline: Timeline.empty(), boundary: 0, activity: :idle }
}

pub fn Ledger.register(edit self, service: Service, counter: Counter) fails Problem {
  proved require @activity is not :servicing

  if @activity is :welding { fail :mid_seam }
  if @counter(service.name) is not none { fail :duplicate_service(service.name) }
  @tracks.push(Track { schedule: Schedule.new(service, @timeline), counter })
}

pub fn Ledger.counter(self, name: Str) -> Counter? {
  @tracks.first_where(track => track.schedule.service.name == name)?.counter
}

pub fn Ledger.load(edit self, seams: [Seam]) fails Problem {
  proved require @activity is not :servicing

  if @activity is :welding { fail :mid_seam }
  timeline = Timeline.of(seams) else fail :plan_too_long
  tracks = @tracks.map(track => Track {
    schedule: Schedule.new(track.schedule.service, timeline),
    counter: track.counter,
  })

  if first_refusal(tracks, 0) is some(refusal) { fail :refused(refusal) }
  @tracks = tracks
  @timeline = timeline
  @boundary = 0
}

pub fn Ledger.planned_breaks(self) -> List<PlannedBreak> fails Problem {
  if first_refusal(@tracks, @boundary) is some(refusal) { fail :refused(refusal) }

  var breaks = List<PlannedBreak>()
  for track in @tracks {
    service = track.schedule.service
    var next = track.next_break(@boundary)
    for boundary in @boundary..@timeline.times.size {
      if next != :at(boundary) { continue }
      breaks.push(PlannedBreak { service: service.name, boundary })
      next = track.schedule.next_break(boundary, service.interval)
    }
  }

  // The sort is stable, so a boundary's breaks stay in the order that they'll run in.
  breaks.sort_by(planned => planned.boundary)
  breaks
}

pub fn Ledger.start_seam(edit self) -> Bead fails Problem {
  proved require @activity is not :servicing

  if @activity is :welding { fail :mid_seam }
  seam = @timeline.seams.get(@boundary) else fail :no_seam_left
  if @tracks.first_where(track => track.counter.has_failed) is some(track) {
    fail :break_failed(track.schedule.service.name)
  }

  if first_refusal(@tracks, @boundary) is some(refusal) { fail :refused(refusal) }
  if @tracks.first_where(track => track.is_due(@boundary)) is some(track) {
    fail :break_due(track.schedule.service.name)
  }

  @activity = :welding
  Bead { seam }
}

pub fn Ledger.finish_seam(edit self, take bead: Bead, actual: ArcTime) {
  require @activity is :welding

  Bead { .. } = take bead
  for edit track in @tracks { track.counter.arc += actual }
  @boundary += 1
  @activity = :idle
}

// Starts a service's break, or returns none if it has none at this boundary.
pub fn Ledger.start_break(edit self, track_index: Size) -> Break? {
  proved require @activity is :idle, track_index < @tracks.size

  if not @tracks[track_index].is_due(@boundary) { return none }
  @activity = :servicing
  Break { track_index }
}

pub fn Ledger.finish_break(edit self, take started: Break, take outcome: Outcome) -> Report {
  proved require @activity is :servicing, started.track_index < @tracks.size

  Break { track_index } = take started
  edit track = @tracks[track_index]
  arc = track.counter.arc
  match outcome {
    :done => track.counter = Counter {}
    :failed(_) => track.counter.has_failed = true
  }

  @activity = :idle
  Report { service: track.schedule.service.name, boundary: @boundary, arc, outcome }
}
