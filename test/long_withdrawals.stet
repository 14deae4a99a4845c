// Gives orders on a million seams, and takes them back. That may not cost a pass over the plan for
// each order, or this would take minutes.
import torchbreaks { Order, Seam, Service }

const seam_count = 1_000_000

fn main() {
  torchbreaks.with_torch((edit torch) => {
    torch.register(Service { name: "clean", interval: 100s, tolerance: 10s }, () => :done)
    torch.load(List.filled_by(seam_count, i => Seam { name: "{i}", planned: 10s }))
    planned = torch.planned_breaks()
    orders = List.filled_by(1000, i => Order { service: "clean", boundary: (i + 1) * 1000 })

    began = Clock.monotonic()
    torch.order(orders)
    given = Clock.monotonic()
    for order in orders { torch.withdraw(order) }
    giving = given - began
    withdrawing = Clock.monotonic() - given
    Console.print("{orders.size} orders took {giving} to give, and {withdrawing} to withdraw")

    // The two should be about equal. The margin is for a busy machine.
    if withdrawing > giving * 3 + 2s { panic("withdrawing took far longer than giving") }
    if not torch.standing_orders().is_empty() { panic("an order still stands") }
    if torch.planned_breaks() != planned { panic("the breaks aren't as they were") }
  })
}
