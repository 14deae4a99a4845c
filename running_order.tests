test "slots go by boundary, and a tie goes to the service that was registered first" {
  slots = in_running_order([[3, 6], [], [2, 3]])
  expect slots.map(slot => (slot.boundary, slot.track_index)) == [(2, 2), (3, 0), (3, 2), (6, 0)]
  expect in_running_order([]).is_empty()
}
