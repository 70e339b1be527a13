// The patrons, and how each decides what to ask for. They're known by their offices, so the same
// one can call again a century later.
import ./cathedral { Cathedral }
import ./designs { Design, Site }
import ./estimates { Master }
import ./wishes { Wish, all_wishes, best_of, better_roofs }

pub table Patron | title: Str              | emblem: Str | fancy: Design | haunt: Site {
  bishop         | "the Bishop"            | "key"       | :vault        | :choir
  countess       | "the Dowager Countess"  | "dove"      | :rose         | :lady_chapel
  fishmonger     | "the Master Fishmonger" | "herring"   | :belfry       | :north_tower
  abbess         | "the Abbess"            | "star"      | :glass_wall   | :chapter_house
  constable      | "the King’s Constable"  | "crown"     | :battlement   | :south_tower
  merchant       | "the Wool Merchant"     | "shears"    | :spire        | :crossing
  alewife        | "the Alewife"           | "tankard"   | :arcade       | :porch
}

// The gift is paid as soon as the builder promises, and is owed back if the promise isn't kept.
pub data Request { patron: Patron, wish: Wish, gift: Int }

// Whether both ask the same thing of the same site, for the same patron and the same gift. The work
// may be at another level.
pub spec fn Request.repeats(self, first: Request) -> Bool {
  @patron == first.patron
    and @gift == first.gift
    and @wish.spot.site == first.wish.spot.site
    and @wish.want == first.wish.want
}

// How much the patron likes the idea. An eyesore catches anyone's attention first.
fn Patron.liking(self, wish: Wish) -> Int {
  for_site = if wish.spot.site == @haunt { 3 } else { 0 }
  for_site + match wish.want {
    :design(design) => if design == @fancy { 7 } else if design.wonder >= 5 { 2 } else { 0 }
    :completion | :new_use => 6
    :roof => 3
    :footing => 2
  }
}

// The price of the cheapest way to grant the wish within these years, if there is one.
fn least_price(wish: Wish, cathedral: Cathedral, master: Master, years: Int) -> Int? {
  in_time = wish.estimates(cathedral, master).filter(estimate => estimate.years <= years)
  in_time.map(estimate => estimate.marks).min()
}

// What the patron knows when they walk round the works. `taken` has the sites that the builder has
// already made promises about, and `whim` settles near ties.
pub data Visit { master: Master, years_left: Int, taken: List<Site>, whim: Size }

// Whether the site isn't spoken for, and the builder would live to finish a job that grants the
// wish.
pub spec fn Visit.allows(self, wish: Wish, cathedral: Cathedral) -> Bool {
  not @taken.has(wish.spot.site) and any job in wish.jobs(cathedral, @master.builder) {
    @master.estimate(cathedral, wish.spot.site, job).years <= @years_left
  }
}

// What a patron would give for the wish, if it's one that they may ask for.
fn Visit.gift_for(self, wish: Wish, cathedral: Cathedral) -> Int? {
  claim (result is not none) == @allows(wish, cathedral)

  if @taken.has(wish.spot.site) { return none }
  price = try least_price(wish, cathedral, @master, @years_left)
  15 + price / 10 * 5
}

// The patron asks for what they like best, out of what this builder could start today and live to
// finish. That leaves out building over a roof.
pub fn Patron.request(self, cathedral: Cathedral, visit: Visit) -> Request? {
  claim if result is some(request) { request.wish.suits(cathedral) }
  claim if result is some(request) { visit.allows(request.wish, cathedral) }
  claim if result is none {
    every wish: Wish {
      not (wish.is_wishable(cathedral) and visit.allows(wish, cathedral))
    }
  }

  var best: Request? = none
  var best_liking = -1
  wishes = all_wishes(cathedral)
  for index, wish in wishes {
    invariant if best is none {
      best_liking == -1 and every passed in wishes[..index] { not visit.allows(passed, cathedral) }
    }

    gift = visit.gift_for(wish, cathedral) else continue
    liking = @liking(wish) + (visit.whim + index * 7) % 4
    if liking > best_liking {
      best = Request { patron: self, wish, gift }
      best_liking = liking
    }
  }

  best
}

// A patron who has nothing else to ask for falls back on this, whatever their tastes.
pub fn Patron.request_better_roof(self, cathedral: Cathedral, visit: Visit) -> Request? {
  claim if result is some(request) {
    request.wish.is_for_better_roof(cathedral) and visit.allows(request.wish, cathedral)
  }

  claim every wish: Wish {
    if wish.is_for_better_roof(cathedral) and visit.allows(wish, cathedral) {
      result is some(request) and request.wish.is_no_worse_than(wish, cathedral)
    }
  }

  allowed = better_roofs(cathedral).filter(wish => visit.gift_for(wish, cathedral) is not none)
  wish = try best_of(allowed, cathedral)
  Request { patron: self, wish, gift: try visit.gift_for(wish, cathedral) }
}

// The request as a patron who was put off would make it today, which is a level higher if the site
// has gained a storey. It's none if it has been granted meanwhile, or may no longer be asked.
pub fn Request.renewed(self, cathedral: Cathedral, visit: Visit) -> Request? {
  claim if result is some(again) {
    again.repeats(self)
      and again.wish.makes_sense(cathedral)
      and visit.allows(again.wish, cathedral)
  }

  claim (result is not none)
    == (@wish.granted_at(cathedral) is none and any wish: Wish {
      wish.is_same_errand(@wish)
        and (wish.is_wishable(cathedral) or wish.is_for_better_roof(cathedral))
        and visit.allows(wish, cathedral)
    })

  if @wish.granted_at(cathedral) is not none { return none }
  wish = try (all_wishes(cathedral) + better_roofs(cathedral)).first_where(
    it => it.is_same_errand(@wish) and visit.gift_for(it, cathedral) is not none
  )
  Request { ..self, wish }
}
