import ../rules/game { Move }
import ../rules/ornaments { Ornament }
import ../rules/patrons { Request }
import ../rules/spots { Spot }
import ../rules/wishes { Wish }
import ../testing/samples { random_book }
import ../testing/scenes { odos_life }
import ../testing/scripts { convert, idle_until_at_work, lay, scripted, then }

test "a site with no roof is explained by what was done there" {
  towers = [lay(:north_tower, :rubble), lay(:north_tower, :stout_wall), lay(:south_tower, :piles)]
  game = scripted(0, [Move.take_office] + towers).game()
  expect remarks(game, :north_tower) == [
    "It has no roof, and needs buttresses before it can have one. After Odo’s stout wall, Odo’s rubble footing had 2 to spare. We say that it’s open to heaven.",
  ]

  expect remarks(game, :south_tower) == [
    "It could have gone on from Odo’s piled footing, but the years and the money went elsewhere. You may want your umbrellas.",
    "No, the towers don’t match. They part company where the north has Odo’s rubble footing, and the south has Odo’s piled footing.",
  ]

  expect remarks(game, :nave)[0].starts_with("Please admire the lawn.")
}

test "a site that needs buttresses isn't blamed on a builder who found it so" {
  walls = scripted(0, [:take_office, lay(:north_tower, :rubble), lay(:north_tower, :stout_wall)])
  game = then(idle_until_at_work(walls, :aveline), [lay(:north_tower, :glass_wall)]).game()
  expect game.cathedral.stack(:north_tower).parts.last()?.begun.builder == :aveline
  expect remarks(game, :north_tower) == [
    "It has no roof, and needs buttresses before it can have one. After Odo’s stout wall, Odo’s rubble footing had 2 to spare. We say that it’s open to heaven.",
  ]
}

test "reused work is credited to both of its builders, and the letter is quoted" {
  avelines_start = [Move.seal(:spare(:nave), "I mean it."), :take_office, convert(:nave, :windmill)]
  game = scripted(0, odos_life + avelines_start).game()
  account = survey.accounts(game, :nave)[3]
  expect account.plaque == "Begun by Odo of Caen in 1216, and converted by Aveline de Sens in 1225."
  expect stories.story(account, game.cathedral).starts_with(
    "Yes, that’s a windmill. It was meant to be a dome, but Odo began it with only 6 years left. "
      + "Aveline went up to inspect the stump, lost a hat, and had an idea. "
      + "Odo borrowed to build it, and left the works owing 24 marks. "
      + "Odo’s sealed letter said, “Leave the nave alone. P.S. I mean it.” Aveline read it carefully, and did this."
  )

  expect tally(game.cathedral, :odo) == "began 4"
  expect tally(game.cathedral, :aveline) == "began 0, took over 1"
}

test "in any game, each part's story names whoever began it and whoever finished it" {
  game = random_book(each(0..20) * 7919).game()
  for site in Site.all {
    expect game.cathedral.stack(site).is_roofed()
      or not remarks(game, site).is_empty()
      or game.cathedral.stack(site).unfinished() is not none

    for account in survey.accounts(game, site) {
      told = stories.story(account, game.cathedral)
      expect told.contains(account.part.begun.builder.first_name)
      if account.part.finished is some(end) { expect told.contains(end.builder.first_name) }
    }
  }

  expect not finances(game).is_empty()
}

expect [54, 55, 84, 85, 109, 110].map(wonder => verdict(wonder).0) == [1, 2, 2, 3, 3, 4]

test "the guide gives the debt that the works were left with" {
  game = scripted(0, odos_life).game()
  expect finances(game)[0].starts_with("The works closed owing 24 marks,")
}

test "a shield and a gargoyle are each traced to a patron's visit" {
  wish = Wish { spot: Spot { site: :choir, level: 1 }, want: :design(:stout_wall) }
  game = scripted(0, [:take_office, lay(:choir, :rubble), lay(:choir, :stout_wall)]).game()
  account = survey.accounts(game, :choir)[1]
  expect stories.story(account, game.cathedral).contains(
    "The gargoyle is the Bishop, who in 1180 asked Odo to lay a footing for the choir, and was refused."
  )

  request = Request { patron: :fishmonger, wish, gift: 45 }
  shield = Ornament { kind: :shield, spot: wish.spot, request, by: game.now }
  expect stories.story(
    survey.Account { ..account, peculiarities: [:ornament(shield)] },
    game.cathedral,
  )
    .ends_with(
      "The shield with the herring is the Master Fishmonger’s, who paid Odo 45 marks to give the choir a stout wall."
    )
}
