// The patrons, and how each decides what to ask for. They're known by their offices, so the same
// one can call again a century later.
import ./cathedral { Cathedral }
import ./designs { Design, Site }
import ./estimates { Master }
import ./wishes { Wish, all_wishes }

pub table Patron | title: Str              | emblem: Str | fancy: Design | haunt: Site {
  bishop         | "the Bishop"            | "key"       | :vault        | :choir
  countess       | "the Dowager Countess"  | "dove"      | :rose         | :lady_chapel
  fishmonger     | "the Master Fishmonger" | "herring"   | :belfry       | :north_tower
  abbess         | "the Abbess"            | "star"      | :glass_wall   | :chapter_house
  constable      | "the King’s Constable"  | "crown"     | :battlement   | :south_tower
  merchant       | "the Wool Merchant"     | "shears"    | :spire        | :crossing
  alewife        | "the Alewife"           | "tankard"   | :arcade       | :porch
}

// The gift is paid as soon as the builder promises, and is owed back if the promise isn't kept.
pub data Request { patron: Patron, wish: Wish, gift: Int }

// How much the patron likes the idea. An eyesore catches anyone's attention first.
fn Patron.liking(self, wish: Wish) -> Int {
  for_site = if wish.spot.site == @haunt { 3 } else { 0 }
  for_site + match wish.want {
    :design(design) => if design == @fancy { 7 } else if design.wonder >= 5 { 2 } else { 0 }
    :completion | :new_use => 6
    :roof => 3
    :footing => 2
  }
}

// The price of the cheapest way to grant the wish within these years, if there is one.
fn least_price(wish: Wish, cathedral: Cathedral, master: Master, years: Int) -> Int? {
  estimates =
    wish.jobs(cathedral, master.builder).map(job => master.estimate(cathedral, wish.spot.site, job))
  estimates.filter(estimate => estimate.years <= years).map(estimate => estimate.marks).min()
}

// What the patron knows when they walk round the works. `taken` has the sites that the builder has
// already made promises about, and `whim` settles near ties.
pub data Visit { master: Master, years_left: Int, taken: List<Site>, whim: Size }

// Whether the site isn't spoken for, and the builder would live to finish a job that grants the
// wish.
pub spec fn Visit.allows(self, wish: Wish, cathedral: Cathedral) -> Bool {
  not @taken.has(wish.spot.site) and any job in wish.jobs(cathedral, @master.builder) {
    @master.estimate(cathedral, wish.spot.site, job).years <= @years_left
  }
}

// The patron asks for what they like best, out of what this builder could start today and live to
// finish. If there's no such thing, they stay away.
pub fn Patron.request(self, cathedral: Cathedral, visit: Visit) -> Request? {
  claim if result is some(request) { request.wish.suits(cathedral) }
  claim if result is some(request) { visit.allows(request.wish, cathedral) }
  claim if result is none {
    every wish: Wish {
      not (wish.is_wishable(cathedral) and visit.allows(wish, cathedral))
    }
  }

  var best: Request? = none
  var best_liking = -1
  wishes = all_wishes(cathedral)
  for index, wish in wishes {
    invariant if best is none {
      best_liking == -1 and every passed in wishes[..index] { not visit.allows(passed, cathedral) }
    }

    if visit.taken.has(wish.spot.site) { continue }
    price = least_price(wish, cathedral, visit.master, visit.years_left) else continue
    liking = @liking(wish) + (visit.whim + index * 7) % 4
    if liking > best_liking {
      best = Request { patron: self, wish, gift: 15 + price / 10 * 5 }
      best_liking = liking
    }
  }

  best
}
