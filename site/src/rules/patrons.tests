import ../testing/buildings { by_odo, finish_on, with_finished, with_stump }
import ../testing/samples { sample_book, sample_count }
import ../testing/witness { Witness, fits, job_terms, watch }
import ./builders { Builder }
import ./spots { Spot }
import ./stack { Part }
import ./wishes { Want }

const visit = Visit {
  master: Master { builder: :odo, trouble: :war_tax },
  years_left: 40,
  taken: [],
  whim: 0,
}

test "on a bare field, a patron can only ask for a footing" (patron: Patron, whim: u8) {
  expect patron.request(Cathedral(), Visit { ..visit, whim })?.wish.want == :footing
}

test "the Bishop asks for his vault only if the walls would carry it" (whim: u8) {
  strong = with_finished(:choir, [:piles, :stout_wall])
  expect Patron.bishop.request(strong, Visit { ..visit, whim }) == Request {
    patron: :bishop,
    wish: Wish { spot: Spot { site: :choir, level: 2 }, want: :design(:vault) },
    gift: 50,
  }

  weak = with_finished(:choir, [:rubble, :stout_wall])
  expect Patron.bishop.request(weak, Visit { ..visit, whim })?.wish.want != :design(:vault)
}

test "a patron notices abandoned work" {
  request = Patron.bishop.request(with_stump(:choir, 4), visit) else panic("he stayed away")
  expect request.wish.spot == Spot { site: :choir, level: 1 }
  expect request.wish.want is :completion | :new_use
}

test "a patron stays away if nothing could be finished in time, or every site is spoken for" {
  expect Patron.abbess.request(Cathedral(), Visit { ..visit, years_left: 5 }) is not none
  expect Patron.abbess.request(Cathedral(), Visit { ..visit, years_left: 4 }) is none
  expect Patron.abbess.request(Cathedral(), Visit { ..visit, taken: Site.all.map(site => site) })
    is none
}

const avelines_visit = Visit { ..visit, master: Master { builder: :aveline, trouble: :war_tax } }

fn roof_wanted(cathedral: Cathedral, at: Visit) -> (Site, Want)? {
  wish = (try Patron.bishop.request_better_roof(cathedral, at)).wish
  (wish.spot.site, wish.want)
}

test "the better roof is the one that gains the most, of those that may be asked for" {
  var cathedral = with_finished(:north_tower, [:bedrock, :arcade, :arcade, :battlement])
  finish_on(edit cathedral, :nave, [:piles, :arcade, :timber_roof])
  finish_on(edit cathedral, :choir, [:piles, :arcade, :timber_roof])

  // A dome gains 9 on the tower, and 11 on the nave or the choir. It takes 18 years.
  expect roof_wanted(cathedral, avelines_visit) == (:nave, :design(:dome))
  expect roof_wanted(cathedral, Visit { ..avelines_visit, taken: [:nave] })
    == (:choir, :design(:dome))
  expect roof_wanted(cathedral, Visit { ..avelines_visit, years_left: 17 })
    == (:north_tower, :design(:spire))
  expect roof_wanted(cathedral, Visit { ..avelines_visit, years_left: 9 }) is none

  // The roofs are Odo's own.
  expect roof_wanted(cathedral, visit) is none
}

test "nobody asks for a roof that's too heavy, or that would gain nothing" {
  expect roof_wanted(with_finished(:porch, [:rubble, :arcade, :timber_roof]), avelines_visit)
    == (:porch, :design(:vault))
  expect roof_wanted(with_finished(:porch, [:rubble, :arcade, :vault]), avelines_visit) is none

  var orchard = with_finished(:porch, [:rubble, :stout_wall])
  orchard.add(:porch, Part { design: :timber_roof, begun: by_odo, reached: 4 })
  orchard.finish(:porch, by_odo, :orchard)
  expect roof_wanted(orchard, avelines_visit) is none
}

// The roof that would gain the most, out of those that the builder could begin and `is_allowed`
// lets by.
fn Witness.best_roof(
  self,
  builder: Builder,
  is_allowed: fn(Site, Design) -> Bool,
) -> (Site, Want)? {
  var best: (Site, Want)? = none, most = 0
  for site in Site.all {
    roof = @on(site).last_where(work => work.design.tier == :crown) else continue
    for design in Design.all {
      if design.tier != :crown or not @allows(site, design, builder) { continue }
      gain = design.wonder - (roof.reuse?.wonder else roof.design.wonder)
      if gain > most and is_allowed(site, design) { (best, most) = ((site, :design(design)), gain) }
    }
  }

  best
}

test "a better roof that a patron or a letter asks for is the one that the witness would choose" {
  var requests = 0, letters = 0
  for number in 0..sample_count {
    _ = watch(sample_book(number), (game, witness) => {
      builder = game.now.builder
      is_choosing = witness.come_back is none
      if is_choosing and game.phase is :audience(request) and request.wish.spot.generation > 0 {
        best = witness.best_roof(builder, (site, design) => {
          (_, _, is_finished) = job_terms(game, site, :begin(design))
          is_finished and not witness.promises.any(it => it.wish.spot.site == site)
        })

        is_stump = request.wish.want is :completion | :new_use
        expect is_stump or best == (request.wish.spot.site, request.wish.want)
        if not is_stump { requests += 1 }
      }

      if game.phase == :writing and builder.successor() is some(reader) {
        asked = game.instructions()
          .filter_map(it => if it is :work(wish) and wish.want is :design(_) {
            some((wish.spot.site, wish.want))
          } else {
            none
          })

        has_design = Site.all.any(site => {
          not witness.on(site).is_empty() and Design.all.any(it => fits(witness.on(site), site, it))
        })

        if has_design { return }
        expect asked.first() == witness.best_roof(reader, (_, _) => true)
        letters += asked.size
      }
    })
  }

  expect requests >= 10 and letters >= 10
}
