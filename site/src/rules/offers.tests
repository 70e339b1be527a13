import ../testing/samples { legal_moves, random_book }
import ./game { Move }

test "the builder is offered every job that the rules allow" {
  seed = each(0..5) * 7919
  var game = Game(seed)
  for move in random_book(seed).moves {
    game.play(move)
    if game.phase != :working { continue }
    var offered = List<Move>()
    for site in Site.all {
      for offer in offers(game, site) {
        if offer.outcome is :allowed(_) { offered.push(:work(site, offer.job)) }
      }
    }

    expect Set.of(offered) == Set.of(legal_moves(game).filter(it => it is :work(_, _)))
  }
}
