// Puts several services' boundaries in the order that their breaks would run in: by boundary, and
// then in the order of registration.
import ./orders { is_rising }

// One service's place at one boundary. `track_index` counts the services registered before it.
pub data Slot { boundary: Int, track_index: Size }

// `boundaries` has a list for each service, in the order of registration.
pub fn in_running_order(boundaries: [List<Int>]) -> List<Slot> {
  proved require every each in boundaries { is_rising(each) }
  claim has_slots_of(result, boundaries) and is_in_running_order(result)

  var slots = List<Slot>()
  for track_index, each in boundaries {
    // The list has the slots of the services before this one, by service and then by boundary.
    invariant has_slots_of(slots, boundaries[..track_index])
    invariant every j in 0..slots.size {
      every i in 0..j {
        (slots[i].track_index, slots[i].boundary) < (slots[j].track_index, slots[j].boundary)
      }
    }

    slots.reserve(each.size)
    for boundary in each { slots.push(Slot { boundary, track_index }) }
  }

  // The sort is stable, so a boundary's slots stay in the order of registration.
  if boundaries.size > 1 { slots.sort_by(slot => slot.boundary) }
  slots
}

// The claims use these definitions.

// Whether the list has a slot for each boundary of each service, and no others.
spec fn has_slots_of(slots: [Slot], boundaries: [List<Int>]) -> Bool {
  (every slot in slots {
    slot.track_index < boundaries.size and boundaries[slot.track_index].has(slot.boundary)
  })
    and every index, each in boundaries {
      every boundary in each {
        any slot in slots { slot.track_index == index and slot.boundary == boundary }
      }
    }
}

// Whether the list is by boundary and then in the order of registration, with no repeats.
pub spec fn is_in_running_order(slots: [Slot]) -> Bool {
  every j in 0..slots.size {
    every i in 0..j {
      (slots[i].boundary, slots[i].track_index) < (slots[j].boundary, slots[j].track_index)
    }
  }
}
