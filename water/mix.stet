// Water that remembers which tributary each of its liters came from.

import /interface/units { Index, Liters }

pub type Mix { pub readonly shares: List<Liters>, pub readonly total: Liters }
  claim @total == @shares.sum()

pub fn Mix.empty(tributaries: Size) -> Mix {
  claim result.total == 0 and result.shares.size == tributaries

  Mix { shares: List.filled(tributaries, 0), total: 0 }
}

pub fn Mix.add(edit self, tributary: Index, liters: Liters) {
  claim @total == old @total + liters and @shares.size == old @shares.size

  @shares[tributary] += liters
  @total += liters
}

pub fn Mix.pour_in(edit self, other: Mix) {
  require other.shares.size == @shares.size
  claim @total == old @total + other.total and @shares.size == old @shares.size

  for tributary, liters in other.shares {
    invariant @total == old @total + other.shares[..tributary].sum()

    @add(tributary, liters)
  }
}

// Takes out `amount` liters, from each tributary in proportion to its share.
pub fn Mix.draw(edit self, amount: Liters) -> Mix {
  require amount <= @total
  claim result.total == amount and @total == old @total - amount
  claim result.shares.size == old @shares.size and @shares.size == old @shares.size
  claim every t, liters in old @shares { result.shares[t] + @shares[t] == liters }

  drawn = apportion(amount, @shares, @total)
  for tributary, liters in drawn { @shares[tributary] -= liters }

  @total -= amount
  Mix { shares: drawn, total: amount }
}

// Splits `amount` into whole liters. The fraction that's left from each part is carried into the
// next, so nothing is lost to rounding.
fn apportion(amount: Liters, shares: [Liters], total: Liters) -> List<Liters> {
  proved require total == shares.sum() and amount <= total
  claim result.size == shares.size and result.sum() == amount
  claim every t, part in result { part <= shares[t] }

  // Each part is less than a liter from its exact proportion.
  claim amount == 0 or every t, part in result { (part * total - amount * shares[t]).abs() < total }

  if amount == 0 { return List.filled(shares.size, 0) }

  var parts = List<Liters>(), carry: i128 = 0
  for tributary, share in shares {
    invariant 0 <= carry < total
    invariant parts.sum() * total + carry == amount * shares[..tributary].sum()

    due = i128(amount) * share + carry
    parts.push(Int(due / total))
    carry = due % total
  }

  parts
}
