// Prices a print shop's flyers: an invoice, a top-up, a budget, and the cliffs in its price list.
import tiers { Band, Schedule }

type Usd = Decimal(2)

fn print_invoice(flyers: Schedule<Usd>, quantity: Int) {
  quote = flyers.quote(quantity)
  Console.print("{quantity} flyers cost ${quote.total}")
  for line in quote.lines {
    note = if line.limit is some(limit) { " (its {limit})" } else { "" }
    Console.print("  band {line.band}: {line.units} flyers for ${line.amount}{note}")
  }
}

fn print_budget(flyers: Schedule<Usd>, budget: Usd) {
  match flyers.affordable(budget) {
    :nothing => Console.print("${budget} doesn't cover any order")
    :largest(quantity) => Console.print("${budget} covers an order of {quantity} flyers")
    :unlimited => Console.print("${budget} covers as many flyers as you like")
  }
}

fn main() {
  // From 1,000 flyers, the job moves to the offset press, and every flyer is cheaper.
  flyers = Schedule<Usd>.new([
    Band { basis: :graduated, up_to: 100, rate: 0.25, minimum: 10 },
    Band { basis: :graduated, up_to: 999, rate: 0.125, flat: 5 },
    Band { basis: :whole_quantity, rate: 0.06, flat: 40 },
  ])

  print_invoice(flyers, 20)
  print_invoice(flyers, 905)
  Console.print("95 more change that by {flyers.extra(905, 95)}")

  budgets: List<Usd> = [5, 99, 100]
  for budget in budgets { print_budget(flyers, budget) }

  for cliff in flyers.cliffs() {
    Console.print(
      "After {cliff.quantity}, there's a {cliff.kind} from ${cliff.before} to ${cliff.after}"
    )
  }
}
