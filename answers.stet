// What a torch tells its callers, and the sentences that they print as.
import ./orders { Order }
import ./schedule { Refusal }
import ./timeline { ArcTime }

// `arc` is the arc time since a service last succeeded, and `has_failed` says whether its latest
// attempt failed.
pub data Counter { arc: ArcTime = 0s, has_failed: Bool = false }

// Why a call was turned down. A case's Text is the name of a service.
pub type Problem =
  | refused(Refusal)
  | break_due(Text)
  | break_failed(Text)
  | mid_seam
  | no_seam_left
  | duplicate_service(Text)
  | plan_too_long
  | unknown_service(Order)
  | boundary_out_of_range(Order)
  | no_such_order(Order)

Problem is Shown {
  fn text(self) -> Text {
    match self {
      :refused(refusal) => "the plan is refused: {refusal}"
      :break_due(name) => "\"{name}\" has to run before the next seam"
      :break_failed(name) => "\"{name}\" failed, and has to succeed before the next seam"
      :mid_seam => "a seam is being welded"
      :no_seam_left => "the plan has no seams left"
      :duplicate_service(name) => "\"{name}\" is already registered"
      :plan_too_long => "the plan's arc time is more than a Duration can hold"
      :unknown_service(order) => "can't order {order}, since no service has that name"
      :boundary_out_of_range(order) =>
        "can't order {order}, since the plan has no such boundary left"
      :no_such_order(order) => "no order stands for {order}"
    }
  }
}

// What an action says of its work. A failure's Text is the reason.
pub type Outcome = done | failed(Text)

// One run of a service's action. `arc` is what its counter read, which is more than the interval
// if the seam before it ran over. `is_ordered` says whether an order stood for it.
pub data Report {
  service: Text,
  boundary: Size,
  arc: ArcTime,
  outcome: Outcome,
  is_ordered: Bool = false,
}

Report is Shown {
  fn text(self) -> Text {
    ending = match @outcome {
      :done => "done"
      :failed(reason) => "failed: {reason}"
    }

    ordered = if @is_ordered { ", as ordered" } else { "" }
    "{@service} at boundary {@boundary}{ordered}, after {@arc} of arc: {ending}"
  }
}

// Boundary i comes just before the plan's seam i, and the last comes after its last seam.
pub data PlannedBreak { service: Text, boundary: Size, is_ordered: Bool = false }
