import ../testing/samples { random_book }
import ../testing/scripts { lay, scripted }
import ./builders { Builder }
import ./game { Move }

// What's peculiar about the part at this level, once Odo has begun these designs in the nave.
fn found_in_nave(designs: List<Design>, level: Size) -> List<Peculiarity> {
  book = scripted(0, [Move.take_office] + designs.map(design => lay(:nave, design)))
  accounts(book.game(), :nave)[level].peculiarities
}

test "a plaque names nobody who had no hand in the part" (part: Part, builder: Builder) {
  had_a_hand = builder == part.begun.builder or builder == part.finished?.builder
  expect plaque(part, none).contains(builder.first_name) == had_a_hand
}

test "a humble roof is blamed on the support that ruled out a grand one" {
  found = found_in_nave([:rubble, :stout_wall, :timber_roof], 2)
  [:makeshift(wanted, support, spare)] = found else panic("there was no makeshift")
  expect wanted == :vault and support.design == :rubble and spare == 2
}

test "a humble roof on strong walls needs no excuse" {
  expect found_in_nave([:piles, :stout_wall, :timber_roof], 2).is_empty()
}

test "bedrock is wasted only if piles would have done" {
  expect found_in_nave([:bedrock, :stout_wall, :stout_wall, :battlement], 0) == [:overbuilt(12)]
  expect found_in_nave([:bedrock, :stout_wall, :stout_wall, :vault], 0).is_empty()
}

test "the debt is blamed on the part that started it" {
  designs: List<Design> = [:bedrock, :arcade, :arcade, :dome]
  expect not found_in_nave(designs, 2).any(it => it is :caused_debt(_))
  expect found_in_nave(designs, 3) == [:never_finished, :caused_debt(24)]
}

test "each letter that was read, and each promise, is accounted for just once" {
  game = random_book(each(0..20) * 7919).game()
  found = Site.all.flat_map(site => accounts(game, site)).flat_map(account => account.peculiarities)
  loose = Site.all.flat_map(site => loose_ends(game, site)) + loose_ends(game, none)

  broken = loose.count(entry => entry.event is :broke(_))
  expect found.count(it => it is :obeyed(_, _) | :defied(_, _)) + loose.size - broken == 6

  shields = found.count(it => it is :ornament(ornament) and ornament.kind == :shield)
  expect shields + broken == game.annals.count(entry => entry.event is :promised(_))
}
