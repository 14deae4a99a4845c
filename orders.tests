fn orders_at(service: Str, boundaries: [Int]) -> List<Order> {
  boundaries.map(boundary => Order { service, boundary })
}

test "a service keeps its own orders, in order and once each" {
  given = orders_at("clean", [5, 2, 5]) + orders_at("tip", [3])
  orders = Orders.empty().plus("clean", given).plus("clean", orders_at("clean", [2, 4]))
  expect orders.boundaries == [2, 4, 5]
  expect orders.has(4) and not orders.has(3) and not orders.has(6)
  expect orders.first_after(1) == 2 and orders.first_after(2) == 4
  expect orders.first_after(5) is none
}
