// A cell with several torches, which weld at the same time.
import runs
import sim
import tasks
import torchbreaks { Bead, Problem, Seam, Torch, with_torch }
import ./helpers { lenient_clean, weld }

// Runs `work` in a scope for torches, and returns whether it panicked.
fn panics(work: scope concurrent fn()) -> Bool {
  sim.allow_panics(1)
  tasks.isolated(() => runs.keeping(work)) catch stop { return stop.reason is :panic }
  false
}

test "a caller can ask whose bead it has" {
  runs.keeping(() => {
    var lead = torch_after(0), trail = torch_after(0)
    bead = lead.start_seam()
    expect lead.owns(bead) and not trail.owns(bead)
    lead.finish_seam(take bead, 10s)
  })
}

// Hears of each bead that a torch has accepted, since a panic loses the torches themselves. `arc`
// is what its cleaning counter then reads, if it has one.
port Witness {
  accepted(arc: Duration?)
}

shared type SilentWitness {}

SilentWitness is Witness {
  fn accepted(self, _arc: Duration?) {}
}

with Witness = SilentWitness {}

type Ending = finish | restart | hand_in

// Gives the bead to the torch, and tells the witness as soon as it's accepted.
fn end_try(edit torch: Torch, take bead: Bead, ending: Ending, time: Duration) {
  match ending {
    :finish => torch.finish_seam(take bead, time)
    :hand_in => torch.hand_in(take bead, time)
    :restart => {
      again = torch.restart_seam(take bead, time)
      Witness.accepted(torch.counter("clean")?.arc)
      return torch.finish_seam(take again, 1s)
    }
  }

  Witness.accepted(torch.counter("clean")?.arc)
}

// Makes a torch that has welded some seams of the same plan as every other.
fn torch_after(seam_count: Int) -> Torch {
  var torch = Torch.new()
  torch.register(lenient_clean, () => :done)
  torch.load(List.filled(3, Seam { name: "tack", planned: 10s }))
  for _ in 0..seam_count { weld(edit torch, 10s) }

  torch
}

type SeamCount = Int where 0 <= it <= 2
type Cell = List<SeamCount> where 1 <= it.size <= 5

// The torches are often in just the same state, so that only whose bead it is can tell them apart.
test "each torch accepts its own bead, and no other" (cell: Cell, swaps: List<(u8, u8)>) {
  // `receivers[i]` is the torch that gets torch i's bead.
  var shuffled = List.filled_by(cell.size, index => index)
  for (a, b) in swaps { shuffled.swap(Int(a) % cell.size, Int(b) % cell.size) }
  receivers = shuffled

  has_panicked = panics(() => {
    var torches = cell.map(torch_after), beads = List<Bead>()
    for edit torch in torches { beads.push(torch.start_seam()) }
    for owner, bead in take beads {
      end_try(edit torches[receivers[owner]], take bead, :finish, (owner + 1) * 1s)
    }
  })

  first_wrong =
    List.filled_by(cell.size, index => index).first_where(owner => receivers[owner] != owner)
  expect has_panicked == (first_wrong is not none)
  expect Witness.accepted.calls.map(call => call.args.arc) == List.filled_by(
    first_wrong else cell.size,
    owner => some(cell[owner] * 10s + (owner + 1) * 1s),
  )
}

test "no call that ends a try accepts a negative time" {
  time = each(-1us, 0s)
  ending = each(Ending.all)
  has_panicked = panics(() => {
    var torch = torch_after(0)
    bead = torch.start_seam()
    end_try(edit torch, take bead, ending, time)
  })

  expect has_panicked == (time < 0s)
}

test "a torch doesn't accept the bead of another that was made inside its work" {
  has_panicked = panics(() => with_torch((edit outer) => {
    outer.register(lenient_clean, () => :done)
    outer.load(List.filled(2, Seam { name: "a", planned: 90s }))
    var bead = outer.start_seam()
    with_torch((edit inner) => {
      inner.load([Seam { name: "tack", planned: 10s }])
      var tack = inner.start_seam()
      swap(edit bead, edit tack)
      inner.finish_seam(take tack, 90s)
    }) catch _ {
      panic("the tack should start")
    }

    // This would leave the counter at 10s after 90s of arc, and the next seam with no cleaning.
    outer.finish_seam(take bead, 10s)
    Witness.accepted(outer.counter("clean")?.arc)
  }))

  expect Witness.accepted.calls.map(call => call.args.arc) == []
  expect has_panicked
}

// A seam that a torch may be welding. The others in its plan are just like it.
data Spot { seam: Seam, index: Size }

const spots: List<Spot> = [
  Spot { seam: Seam { name: "tack", planned: 10s }, index: 0 },
  Spot { seam: Seam { name: "tack", planned: 10s }, index: 1 },
  Spot { seam: Seam { name: "tack", planned: 10s + 1us }, index: 0 },
  Spot { seam: Seam { name: "Tack", planned: 10s }, index: 0 },
  Spot { seam: Seam { name: "a", planned: 90s }, index: 0 },
]

fn go_to(edit torch: Torch, spot: Spot) {
  torch.load(List.filled(3, spot.seam))
  for _ in 0..spot.index { weld(edit torch, 0s) }
}

test "every call on a torch from Torch.new accepts its own bead, and no other, whatever its seam" {
  there = spots[each(0..spots.size)]
  ending = each(Ending.all)
  is_swapped = each(false, true)
  has_panicked = panics(() => {
    var lead = torch_after(0), trail = torch_after(0)
    go_to(edit trail, there)
    var lead_bead = lead.start_seam(), trail_bead = trail.start_seam()
    if is_swapped { swap(edit lead_bead, edit trail_bead) }

    // A failure here would drop the other bead.
    end_try(edit lead, take lead_bead, ending, 3s) catch problem { panic("{problem}") }
    end_try(edit trail, take trail_bead, ending, 4s)
  })

  expect has_panicked == is_swapped
  expect Witness.accepted.calls.map(call => call.args.arc) == if is_swapped { [] } else { [3s, 4s] }
}

// Calls `work` with a second torch that's at this spot. It can't fail, since the caller has a bead.
// `uses` shows that such a torch needs no randomness.
fn with_second_torch(spot: Spot, work: fn(edit Torch) fails Problem) uses nothing {
  with_torch((edit torch) => {
    go_to(edit torch, spot)
    work(edit torch)
  }) catch problem {
    panic("{problem}")
  }
}

test "a torch from with_torch owns a bead just while it's welding the same seam at the same index" {
  here = spots[each(0..spots.size)]
  there = spots[each(0..spots.size)]
  with_torch((edit outer) => {
    go_to(edit outer, here)
    var bead = outer.start_seam()
    with_second_torch(there, (edit inner) => {
      expect not inner.owns(bead)
      other = inner.start_seam()
      expect inner.owns(other) and inner.owns(bead) == (here == there)
      inner.hand_in(take other, 0s)
      expect not inner.owns(bead)
    })

    expect outer.owns(bead)
    outer.finish_seam(take bead, 0s)
  })
}

test "no call on a torch from with_torch accepts a bead for another seam" {
  here = spots[each(0..spots.size)]
  there = spots[each(0..spots.size)]
  ending = each(Ending.all)
  has_panicked = panics(() => with_torch((edit outer) => {
    go_to(edit outer, here)
    var bead = outer.start_seam()
    with_second_torch(there, (edit inner) => {
      var other = inner.start_seam()
      swap(edit bead, edit other)
      end_try(edit inner, take other, ending, 1s)
    })

    end_try(edit outer, take bead, ending, 1s)
  }))

  expect has_panicked == (here != there)
  expect Witness.accepted.calls.size == if here == there { 2 } else { 0 }
}
