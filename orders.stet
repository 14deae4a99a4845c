// The extra breaks that a caller has asked for.

// Boundary i comes just before seam i. It's an Int so that any number can be given and turned down.
pub data Order { service: Text, boundary: Int }

Order is Shown {
  fn text(self) -> Text { "\"{@service}\" at boundary {@boundary}" }
}

// The boundaries at which one service is ordered.
pub type Orders { pub readonly boundaries: List<Int> }
  claim is_rising(@boundaries)

pub fn Orders.empty() -> Orders { Orders { boundaries: [] } }

// Adds those of the orders that name this service.
pub fn Orders.plus(self, service: Str, orders: [Order]) -> Orders {
  claim every boundary: Int {
    result.boundaries.has(boundary)
      == (@boundaries.has(boundary) or names(orders, service, boundary))
  }

  var boundaries =
    @boundaries + orders.filter(order => order.service == service).map(order => order.boundary)
  boundaries.sort()
  boundaries.dedup()
  Orders { boundaries }
}

// Removes those of the orders that name this service.
pub fn Orders.minus(self, service: Str, orders: [Order]) -> Orders {
  claim every boundary: Int {
    result.boundaries.has(boundary)
      == (@boundaries.has(boundary) and not names(orders, service, boundary))
  }

  named = Orders.empty().plus(service, orders)
  Orders { boundaries: @boundaries.filter(boundary => not named.has(boundary)) }
}

pub fn Orders.has(self, boundary: Int) -> Bool {
  claim result == @boundaries.has(boundary)

  @boundaries.get(@boundaries.partition_point(ordered => ordered < boundary)) == boundary
}

pub fn Orders.first_after(self, boundary: Int) -> Int? {
  claim if result is some(first) { first > boundary and @boundaries.has(first) }
  claim every ordered in @boundaries {
    if ordered > boundary { result is some(first) and first <= ordered }
  }

  @boundaries.get(@boundaries.partition_point(ordered => ordered <= boundary))
}

// Whether one of the orders is for this service at this boundary.
pub spec fn names(orders: [Order], service: Str, boundary: Int) -> Bool {
  any order in orders { order.service == service and order.boundary == boundary }
}

pub spec fn is_rising(boundaries: [Int]) -> Bool {
  every j in 0..boundaries.size {
    every i in 0..j { boundaries[i] < boundaries[j] }
  }
}
