// Proves that leaving each break until its last chance gives a plan the fewest breaks. There's no
// code here. `planned_breaks` and `run_breaks` are proved to follow `last_chances`.
import ../schedule { Course, can_finish, is_in_window, is_last_chance, last_chances }

// Whether some placing of at most `most` breaks, from `earliest` on, finishes the plan.
spec fn can_finish_in(course: Course, earliest: Int, due: Int, most: Int) -> Bool {
  decreases course.size() - earliest
  claim if result { can_finish(course, earliest, due) }

  if most < 0 { return false }
  due > course.end() or any boundary in earliest..course.size() {
    is_in_window(course, boundary, due)
      and can_finish_in(course, boundary + 1, course.next_due(boundary), most - 1)
  }
}

// A plan can be finished in so many breaks exactly when its last chances are no more than that.
pub proof fn last_chances_are_fewest(course: Course, boundary: Int, due: Int, most: Int) {
  require 0 <= boundary <= course.size(), can_finish(course, boundary, due)
  decreases course.size() - boundary
  claim can_finish_in(course, boundary, due, most)
    == (last_chances(course, boundary, due).size <= most)

  if boundary == course.size() { return }
  if is_last_chance(course, boundary, due) {
    last_chances_are_fewest(course, boundary + 1, course.next_due(boundary), most - 1)
  } else {
    last_chances_are_fewest(course, boundary + 1, due, most)
    if can_finish_in(course, boundary, due, most) {
      later_is_no_worse(course, boundary, due, boundary + 1, due, most)
    }
  }
}

// A torch that's due no sooner than another needs no more breaks, if it can finish at all.
proof fn later_is_no_worse(
  course: Course,
  earliest: Int,
  due: Int,
  later: Int,
  later_due: Int,
  most: Int,
) {
  require 0 <= earliest <= course.size(), 0 <= later <= course.size(), due <= later_due
  require can_finish_in(course, earliest, due, most)
  require can_finish(course, later, later_due)
  decreases 2 * course.size() - earliest - later
  claim can_finish_in(course, later, later_due, most)

  if later_due > course.end() { return }

  // Move each torch up to its next break. If the first one's comes later, the second can use it
  // too.
  if can_finish_in(course, earliest + 1, due, most) {
    later_is_no_worse(course, earliest + 1, due, later, later_due, most)
  } else if can_finish(course, later + 1, later_due) {
    later_is_no_worse(course, earliest, due, later + 1, later_due, most)
  } else if earliest <= later {
    next = course.next_due(earliest)
    later_next = course.next_due(later)
    later_is_no_worse(course, earliest + 1, next, later + 1, later_next, most - 1)
  } else {
    prove is_in_window(course, earliest, later_due)
  }
}
