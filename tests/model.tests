// A slow model of a torch, written from SPEC.md, README.md and NOTES.md. It counts whole seconds,
// tries every placing, and never calls the package. against_model.tests compares the two.
import torchbreaks { Order, PlannedBreak, Problem, Refusal, Seam, Service }

// The numbers are small so that due times often land on a boundary or on a window's edge.
pub type Interval = Int where 1 <= it <= 12
pub type Seconds = Int where 0 <= it <= 12
type Length = Int where 1 <= it <= 5
pub type Plan = List<Length> where it.size <= 8

// `orders` has, for each standing order, how many seams are to be welded before it.
pub data ModelService {
  interval: Interval,
  tolerance: Seconds,
  arc: Int,
  has_failed: Bool,
  orders: List<Int> = [],
}

pub data Model { services: List<ModelService> = [], plan: List<Length> = [], welded: Int = 0 }

// The most of these seams that can be welded, with or without a break before the first.
fn ModelService.reach(self, seams: [Length]) -> Int {
  with_break = if @may_break() { @serviced().reach_without_break(seams) } else { 0 }
  max(with_break, @reach_without_break(seams))
}

fn ModelService.reach_without_break(self, seams: [Length]) -> Int {
  seam = seams.first() else return 0
  if @has_failed or @is_ordered() or @arc + seam > @interval { return 0 }
  1 + @after(seam).reach(seams[1..])
}

pub fn ModelService.after(self, seconds: Int) -> ModelService {
  ModelService { ..self, arc: @arc + seconds, orders: @orders.map(ahead => ahead - 1) }
}

pub fn ModelService.is_ordered(self) -> Bool { @orders.has(0) }

fn ModelService.may_break(self) -> Bool {
  @has_failed or @is_ordered() or @interval - @arc <= @tolerance
}

pub fn ModelService.serviced(self) -> ModelService {
  ModelService { ..self, arc: 0, has_failed: false, orders: @orders.filter(ahead => ahead != 0) }
}

// A break is put off for as long as the plan can still be finished.
fn ModelService.needs_break(self, seams: [Length]) -> Bool {
  @has_failed
    or @is_ordered()
    or @arc >= @interval
    or (@reach(seams) == seams.size and @reach_without_break(seams) < seams.size)
}

// The most time that any placing leaves after these seams and the boundary that follows them.
fn ModelService.most_left(self, seams: [Length]) -> Int? {
  var options = List<ModelService>()
  if not @has_failed and not @is_ordered() { options.push(self) }
  if @may_break() { options.push(@serviced()) }
  options
    .filter_map(option => {
      seam = seams.first() else return option.interval - option.arc
      if option.arc + seam > option.interval { return none }
      option.after(seam).most_left(seams[1..])
    })
    .max()
}

pub fn ModelService.real(self, index: Int) -> Service {
  Service { name: "{index}", interval: @interval * 1s, tolerance: @tolerance * 1s }
}

pub fn Model.seams(self) -> List<Seam> {
  List.filled_by(@plan.size, index => Seam { name: "seam {index}", planned: @plan[index] * 1s })
}

// Names the first seam that some service can't get past, and the first such service.
pub fn Model.refusal(self) -> Refusal? {
  left = @plan[@welded..]
  reach = try @services.map(service => service.reach(left)).min()
  if reach == left.size { return none }

  index = try @services.find_where(service => service.reach(left) == reach)
  most_left = @services[index].most_left(left[..reach]) else panic("some placing gets this far")
  Refusal {
    service: @services[index].real(index),
    seam_index: @welded + reach,
    seam: @seams()[@welded + reach],
    due_after: most_left * 1s,
  }
}

pub fn Model.due_services(self) -> List<Int> {
  range_of(@services.size).filter(index => @services[index].needs_break(@plan[@welded..]))
}

// The first thing that keeps the next seam from starting.
pub fn Model.obstacle(self) -> Problem? {
  if @welded == @plan.size { return :no_seam_left }
  if @services.find_where(service => service.has_failed) is some(index) {
    return :break_failed("{index}")
  }

  if @refusal() is some(refusal) { return :refused(refusal) }
  :break_due("{try @due_services().first()}")
}

// Plays the rest of the plan with every action succeeding, and lists the breaks.
pub fn Model.planned_breaks(self) -> List<PlannedBreak> {
  var model = self, breaks = List<PlannedBreak>()
  loop {
    for index in model.due_services() {
      is_ordered = model.services[index].is_ordered()
      breaks.push(PlannedBreak { service: "{index}", boundary: model.welded, is_ordered })
      model.services[index] = model.services[index].serviced()
    }

    seam = model.plan.get(model.welded) else return breaks
    for edit service in model.services { service = service.after(seam) }
    model.welded += 1
  }
}

pub fn Model.standing_orders(self) -> List<Order> {
  var orders = List<Order>()
  for boundary in 0..=@plan.size {
    for index, service in @services {
      if service.orders.has(boundary - @welded) {
        orders.push(Order { service: "{index}", boundary })
      }
    }
  }

  orders
}

pub fn Model.index_of(self, order: Order) -> Int? {
  range_of(@services.size).find_where(index => order.service == "{index}")
}

// Adds the orders, or fails at the first bad one.
pub fn Model.with_orders(self, orders: [Order]) -> Model fails Problem {
  var model = self
  for order in orders {
    index = @index_of(order) else fail :unknown_service(order)
    if order.boundary < @welded or order.boundary > @plan.size {
      fail :boundary_out_of_range(order)
    }

    model.services[index].orders.push(order.boundary - @welded)
  }

  model
}

pub fn Model.with_plan(self, plan: Plan) -> Model {
  services = @services.map(service => ModelService {
    ..service,
    orders: service.orders.filter(ahead => ahead == 0),
  })

  Model { services, plan, welded: 0 }
}

// Tries every set of further orders, and returns how many seams ahead those of the best one are.
fn ModelService.advice(self, seams: [Length]) -> List<Int> {
  all = range_of(seams.size + 1)
  List
      .filled_by(1 << all.size, bits => all.filter(ahead => ((bits >> ahead) & 1) == 1))
      .sorted_by(more => (more.size, more.map(ahead => -ahead)))
      .first_where(
        more => ModelService { ..self, orders: @orders + more }.reach(seams) == seams.size
      )
    else panic("ordering every break works")
}

pub fn Model.advice(self) -> List<Order> fails Problem {
  for seam_index in @welded..@plan.size {
    index = @services.find_where(each => @plan[seam_index] > each.interval) else continue
    service = @services[index].real(index)
    fail :refused(Refusal {
      service,
      seam_index,
      seam: @seams()[seam_index],
      due_after: service.interval,
    })
  }

  services =
    @services.map(service => ModelService { ..service, orders: service.advice(@plan[@welded..]) })
  Model { ..self, services }.standing_orders()
}

fn range_of(size: Size) -> List<Int> { List.filled_by(size, index => index) }
