// Gives orders on a million seams, and takes them back. Whatever the list is like, that has to take
// about as long as giving them. A pass over the plan or the list for each order would take minutes.
import random
import torchbreaks { Order, Seam, Service, Torch }

const seam_count = 1_000_000

const services: List<Service> = [
  Service { name: "clean", interval: 100s, tolerance: 10s },
  Service { name: "tip", interval: 2h, tolerance: 10m },
  Service { name: "liner", interval: 1000h, tolerance: 500h },
]

// Gives the orders and withdraws them, so many times over.
fn give_and_withdraw(edit torch: Torch, orders: [Order], rounds: Int = 1) {
  planned = torch.planned_breaks()
  var giving = 0s, withdrawing = 0s
  for _ in 0..rounds {
    began = Clock.monotonic()
    torch.order(orders)
    given = Clock.monotonic()
    torch.withdraw_all(orders)
    giving += given - began
    withdrawing += Clock.monotonic() - given
  }

  Console.print("{orders.size * rounds} orders: {giving} to give, {withdrawing} to withdraw")

  // The two should be about equal. The margin is for a busy machine.
  if withdrawing > giving * 3 + 2s { panic("withdrawing took far longer than giving") }
  if not torch.standing_orders().is_empty() { panic("an order still stands") }
  if torch.planned_breaks() != planned { panic("the breaks aren't as they were") }
}

fn main() {
  torchbreaks.with_torch((edit torch) => {
    torch.register(services[0], () => :done)
    torch.load(List.filled_by(seam_count, i => Seam { name: "{i}", planned: 10s }))
    spaced = List.filled_by(1000, i => Order { service: "clean", boundary: (i + 1) * 1000 })
    give_and_withdraw(edit torch, spaced)

    // There's an order at every boundary, last first.
    all = List.filled_by(seam_count + 1, i => Order { service: "clean", boundary: seam_count - i })
    give_and_withdraw(edit torch, all)

    // Several services are mixed up, and the longer lists have repeats.
    for service in services[1..] { torch.register(service, () => :done) }
    var rng = random.new(1)
    for size in [10, 10_000, seam_count] {
      drawn = List.filled_by(size, _ => Order {
        service: services[rng.below(services.size)].name,
        boundary: rng.below(seam_count + 1),
      })

      give_and_withdraw(edit torch, drawn)
    }

    // Orders for the current boundary need no pass over the plan at all.
    now = services.map(service => Order { service: service.name, boundary: 0 })
    give_and_withdraw(edit torch, now, rounds: 1000)
  })
}
