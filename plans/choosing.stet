// Chooses sites in rounds, in two ways, and keeps the better plan.

import ./brief { Brief }
import ./round { Offer, Round, harm_left, spent }

// Neither way is enough alone. A small bargain can leave too little for a site that does far more,
// and one dear site can do less than several cheap ones.
type Way = most_for_each_pound | most_harm

// Returns the last round of the plan that's kept.
pub fn choose_sites(brief: Brief) -> Round {
  claim result.is_sound(brief) and result.offers.is_empty()

  // Rounds take long, so those in which both ways have chosen alike are only held once.
  var round = Round.new(brief, [])
  while best(round.offers, :most_for_each_pound) is some(offer)
      and best(round.offers, :most_harm) == offer {
    round = round.choose(brief, offer)
  }

  first = finish(brief, round, :most_for_each_pound)
  second = finish(brief, round, :most_harm)
  if standing(brief, second) < standing(brief, first) { second } else { first }
}

// Goes on from a round until there's no site to choose.
fn finish(brief: Brief, take from: Round, way: Way) -> Round {
  proved require from.is_sound(brief)
  claim result.is_sound(brief) and result.offers.is_empty()

  var round = from
  while best(round.offers, way) is some(offer) { round = round.choose(brief, offer) }
  round
}

// Less harm is better, and then less money.
fn standing(brief: Brief, round: Round) -> (Int, Int) {
  (harm_left(brief, round.stages), spent(round.stages))
}

fn best(offers: [Offer], way: Way) -> Offer? {
  claim if result is some(offer) { offers.has(offer) } else { offers.is_empty() }

  var leader = try offers.first()
  for offer in offers {
    if beats(offer, leader, way) { leader = offer }
  }

  leader
}

// Ties go to the cheaper site, and then to the earlier.
fn beats(a: Offer, b: Offer, way: Way) -> Bool {
  lead = match way {
    :most_for_each_pound => i128(a.harm_off) * b.cost - i128(b.harm_off) * a.cost
    :most_harm => i128(a.harm_off) - b.harm_off
  }

  lead > 0 or (lead == 0 and (a.cost, a.site) < (b.cost, b.site))
}
