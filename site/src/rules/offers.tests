import ./game { Move }
import ./helpers { by_odo, legal_moves, random_book, with_finished }

test "the builder is offered every job that the rules allow" {
  seed = each(0..5) * 7919
  var game = Game(seed)
  for move in random_book(seed).moves {
    game.play(move)
    if game.phase != :working { continue }
    var offered = List<Move>()
    for site in Site.all {
      for offer in offers(game, site) {
        if offer.outcome is :allowed(_) and offer.job != :buttress {
          offered.push(:work(site, offer.job))
        }
      }
    }

    expect Set.of(offered) == Set.of(legal_moves(game).filter(it => it is :work(_, _)))
  }
}

// Tries every way of building on.
fn can_be_roofed(cathedral: Cathedral, site: Site) -> Bool {
  cathedral.stack(site).is_roofed() or Design.all.any(design => {
    designs = cathedral.stack(site).parts.map(part => part.design) + [design]
    cathedral.can_begin(site, design) and can_be_roofed(with_finished(site, designs), site)
  })
}

test "a dead end is a site that no choice of parts could roof" (site: Site, choices: List<Design>) {
  var designs: List<Design> = [each(Design.rubble, Design.piles)]
  for design in choices {
    if with_finished(site, designs).can_begin(site, design) { designs.push(design) }
  }

  cathedral = with_finished(site, designs)
  expect cathedral.is_dead_end(site) == not can_be_roofed(cathedral, site)
}

expect with_finished(:north_tower, [:rubble, :stout_wall]).is_dead_end(:north_tower)
expect not with_finished(:nave, [:rubble, :stout_wall]).is_dead_end(:nave)

test "a dead end is put down to a reuse only if the part as it was drawn could have been roofed" {
  (design, blamed) = each<(Design, Reuse?)>((:stout_wall, none), (:glass_wall, :dovecote))
  var cathedral = with_finished(:crossing, [:rubble])
  cathedral.add(:crossing, Part { design, begun: by_odo, reached: 4 })
  cathedral.finish(:crossing, by_odo, :dovecote)
  doomed = cathedral.up_to_last_straw(:crossing) else panic("it could be roofed")
  expect doomed.parts.size == 2 and doomed.parts[1].reuse == blamed
}
