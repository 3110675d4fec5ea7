// An auction house's bid increments. The scale counts in cents.
import step_bands { Band, Rules, Scale, Stretch }

type Usd = Decimal(2)

fn band(from: Usd, step: Usd) -> Band {
  Band { from: from.units, step: step.units, origin: from.units }
}

fn print_raise(bids: Scale, bid: Usd, raises: Int) {
  outcome = match bids.step(bid.units, raises) {
    :arrived(cents) => "is {Usd.units(cents)}"
    :stopped_at_end(end) => "stops at {Usd.units(end.value)}, after {end.steps_taken}"
  }

  Console.print("{bid} raised {raises} times {outcome}")
}

fn main() {
  // The seller will take 99.00, and the house takes no bids in the 400s.
  bids = Scale(Rules {
    bands: [band(1, step: 0.25), band(20, step: 5), band(100, step: 25)],
    through: Usd(1000).units,
    extras: [Usd(99).units],
    forbidden: [Stretch { from: Usd(400).units, through: (Usd(500) - 0.01).units }],
  })

  // Snapping down never takes a bidder over their limit.
  limits: List<Usd> = [0.50, 19.99, 99.50, 480]
  for limit in limits {
    match bids.snap(limit.units, :down) {
      some(cents) => Console.print("a limit of {limit} can bid {Usd.units(cents)}")
      none => Console.print("a limit of {limit} is too low to bid")
    }
  }

  if bids.band_at(Usd(99).units) is some(governing) {
    Console.print("at 99.00 the increment is {Usd.units(governing.step)}")
  }

  print_raise(bids, 90, raises: 4)
  print_raise(bids, 950, raises: 4)
  Console.print("there are {bids.count(0, Usd(500).units)} possible bids up to 500.00")
}
