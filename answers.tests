fn sentence(problem: Problem) -> Text { "{problem}" }

test sentence {
  :break_due("tip")         => `"tip" has to run before the next seam`
  :break_failed("tip")      => `"tip" failed, and has to succeed before the next seam`
  :mid_seam                 => "a seam is being welded"
  :no_seam_left             => "the plan has no seams left"
  :duplicate_service("tip") => `"tip" is already registered`
  :plan_too_long            => "the plan's arc time is more than a Duration can hold"
}

expect sentence(:unknown_service(Order { service: "wire", boundary: 2 }))
  == `can't order "wire" at boundary 2, since no service has that name`

expect sentence(:boundary_out_of_range(Order { service: "tip", boundary: 3 }))
  == `can't order "tip" at boundary 3, since the plan has no such boundary left`

expect sentence(:no_such_order(Order { service: "tip", boundary: 3 }))
  == `no order stands for "tip" at boundary 3`
