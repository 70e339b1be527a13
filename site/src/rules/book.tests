import ../testing/samples { pinned_count, random_book, sample_book, sample_count }
import ../testing/scripts { idle_to_the_tour }
import ../testing/witness { Witness, expect_agreement, witness_of }
import ./designs { Site }
import ./spots { Spot }
import ./wishes { Wish }

test "a whole book reads back as it was saved" {
  seed = each(0..5) * 7919
  book = random_book(seed, puts_off: each(false, true))
  expect json.decode<Book>(json.encode(book)) == book
}

test "a letter's spot is saved in the form that it always has been" {
  wish = Wish { spot: Spot { site: :nave, level: 2, generation: 1 }, want: :roof }
  expect json.encode(Book { seed: 1, moves: [:seal(:work(wish), "")] })
    .contains(`"spot":{"site":"nave","level":2,"generation":1,"is_buttress":false}`)
}

// A whole book, as an earlier version saved it.
const old_book = [
  `{"seed":7919,"moves":["take_office","refuse","collect",`,
  `{"work":["south_tower",{"begin":"rubble"}]},`,
  `{"work":["south_tower",{"begin":"glass_wall"}]},"promise",`,
  `{"work":["choir",{"begin":"rubble"}]},{"work":["nave",{"begin":"bedrock"}]},`,
  `{"seal":[{"spare":"south_tower"},""]},"take_office","promise",`,
  `{"work":["south_tower",{"begin":"rose"}]},{"work":["nave",{"reuse":"eel_pond"}]},`,
  `"collect","collect","refuse",{"work":["chapter_house",{"begin":"piles"}]},`,
  `"collect","collect",{"work":["nave",{"begin":"rose"}]},`,
  `{"seal":[{"work":{"spot":{"site":"nave","level":1},"want":"new_use"}},""]},`,
  `"take_office","refuse",{"work":["porch",{"begin":"rubble"}]},`,
  `{"work":["north_tower",{"begin":"rubble"}]},{"work":["chapter_house",{"begin":"rose"}]},`,
  `{"work":["nave",{"reuse":"alehouse"}]},"promise",{"work":["choir",{"begin":"arcade"}]},`,
  `{"work":["chapter_house",{"begin":"battlement"}]},`,
  `{"seal":[{"work":{"spot":{"site":"nave","level":2},"want":{"design":"rose"}}},""]},`,
  `"take_office","refuse",{"work":["nave",{"begin":"timber_roof"}]},`,
  `{"work":["choir",{"begin":"timber_roof"}]},{"work":["lady_chapel",{"begin":"piles"}]},`,
  `"refuse",{"work":["south_tower",{"begin":"timber_roof"}]},{"seal":["repay",""]},`,
  `"take_office","promise",{"work":["north_tower",{"begin":"rose"}]},`,
  `{"work":["chapter_house",{"reuse":"windmill"}]},`,
  `{"work":["lady_chapel",{"begin":"stout_wall"}]},"promise",`,
  `{"work":["north_tower",{"begin":"glass_wall"}]},{"work":["crossing",{"begin":"bedrock"}]},`,
  `{"seal":[{"work":{"spot":{"site":"north_tower","level":3},"want":"roof"}},""]},`,
  `"take_office","refuse",{"work":["crossing",{"reuse":"eel_pond"}]},`,
  `{"work":["north_tower",{"begin":"timber_roof"}]},`,
  `{"work":["lady_chapel",{"begin":"timber_roof"}]},"collect",`,
  `{"work":["porch",{"begin":"arcade"}]},"refuse",{"work":["porch",{"begin":"timber_roof"}]},`,
  `{"work":["crossing",{"begin":"arcade"}]},`,
  `{"seal":[{"work":{"spot":{"site":"crossing","level":1},"want":"new_use"}},""]},`,
  `"take_office","promise",{"work":["crossing",{"reuse":"dovecote"}]},"collect",`,
  `{"work":["crossing",{"begin":"belfry"}]},{"work":["crossing",{"begin":"timber_roof"}]},`,
  `"collect",{"seal":[{"spare":"north_tower"},""]}]}`,
]

test "a book that was saved earlier opens with the same building, purse and wonder" {
  game = Book.upgrade(json.decode<BookV1>(old_book.join(""))).game()
  expect game.phase == :ended and game.purse == 549 and game.wonder() == 71
  expect Site.all.map(site => {
    game.cathedral.stack(site).parts.map(it => it.reuse?.label else it.design.label).join(", ")
  })
    == [
      "rubble footing, rose window, wall of glass, timber roof",
      "rubble footing, wall of glass, rose window, timber roof",
      "rubble footing, arcade, timber roof",
      "eel pond, alehouse, timber roof",
      "eel pond, dovecote, belfry, timber roof",
      "rubble footing, arcade, timber roof",
      "piled footing, rose window, windmill",
      "piled footing, stout wall, timber roof",
    ]
}

// Each move is drawn from those that the rules allow, so any change to them shows in these totals.
test "the first edition's sample games play out as they always have" {
  games = List.filled_by(pinned_count, number => sample_book(number, edition: :first).game())
  parts = games.flat_map(game => game.cathedral.standing_parts())
  expect games.sum(game => game.purse) == 121_215 and games.sum(game => game.wonder()) == 11_017
  expect parts.size == 4_765 and parts.sum(((_, part)) => part.finished?.year else 0) == 6_180_907
}

// If a change to these is meant, saved books need a new edition.
test "today's sample games play out as they always have" {
  games = List.filled_by(pinned_count, number => sample_book(number).game())
  works = games.flat_map(game => game.cathedral.parts_ever_begun())
  expect games.sum(game => game.purse) == 26_453 and games.sum(game => game.wonder()) == 9_239
  expect works.size == 5_312 and works.sum(((_, part)) => part.finished?.year else 0) == 6_789_194
}

test "the sample games in which patrons are put off play out as they always have" {
  games = List.filled_by(sample_count - pinned_count, it => sample_book(pinned_count + it).game())
  dealings = games.flat_map(game => game.annals).filter(entry => {
    entry.event is :promised(_) | :refused(_) | :put_off(_)
      or entry.event is :kept(_, _) | :broke(_) | :obeyed(_, _) | :defied(_, _)
  })

  expect games.sum(game => game.purse) == 10_507 and games.sum(game => game.wonder()) == 3_702
  expect dealings.size == 2_388 and dealings.sum(it => it.by.year + it.purse) == 3_364_619
}

test "an old book that's left at any move opens as it stood, and can be played on to the tour" {
  book = sample_book(each(0..10), edition: :first)
  var game = Game(book.seed, edition: :first)
  for count, move in book.moves {
    opened = Book.upgrade(BookV1 { seed: book.seed, moves: book.moves[..count] })
    var expected = copy game
    expected.revise()
    expect opened.game() == expected and idle_to_the_tour(opened).game().phase == :ended
    game.play(move)
  }
}

test "moves that break the rules are neither saved nor played" {
  var book = Book { seed: 0, moves: [:take_office, :refuse] }
  book.add(:work(:nave, :begin(:dome)))
  expect book.moves.size == 2

  book.moves.push(:work(:nave, :begin(:dome)))
  book.add(:work(:nave, :begin(:rubble)))
  expect book.game().cathedral.standing_parts().map(((_, part)) => part.design) == [:rubble]
}

test "a saved book with stray moves in it plays as if it had only those that the rules allow" (
  strays: List<(u8, Move)>,
) {
  var edited = random_book(each(0..3) * 7919)
  for (place, move) in strays { edited.moves.insert(place % edited.moves.size, move) }

  var game = Game(edited.seed), witness = Witness {}
  for move in edited.moves {
    next = game.after(move) catch _ { continue }
    witness.see(game, move)
    game = next
  }

  expect edited.game() == game
  expect_agreement(game, witness)
}

test "moves can be taken back as far as the start of a life" {
  var book = Book { seed: 0, moves: [:take_office, :promise, :collect] }
  for _ in 0..5 { book.take_back() }
  expect book.moves == [:take_office]
}

test "an earlier spread has only what had been done by then" {
  (seed, builder) = (each(0..3), each(Builder.all))
  book = random_book(seed)
  begun = book.game().cathedral
    .parts_ever_begun()
    .count(((_, part)) => part.begun.year < builder.last_year)
  expect book.left_by(builder).now.year == builder.last_year
  lost = Site.all
    .flat_map(site => witness_of(book).all_on(site))
    .count(work => { work.taken_down is some(by) and by.year < builder.last_year })

  expect book.left_by(builder).cathedral.parts_ever_begun().size == begun
  expect book.left_by(builder).cathedral.standing_parts().size == begun - lost
}
