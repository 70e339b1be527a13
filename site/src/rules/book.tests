import ./helpers { random_book }
import ./witness { Witness, expect_agreement }

test "a whole book reads back as it was saved" {
  seed = each(0..5) * 7919
  book = random_book(seed)
  expect json.decode<Book>(json.encode(book)) == book
}

test "moves that break the rules are neither saved nor played" {
  var book = Book { seed: 0, moves: [:take_office, :refuse] }
  book.add(:work(:nave, :begin(:dome)))
  expect book.moves.size == 2

  book.moves.push(:work(:nave, :begin(:dome)))
  book.add(:work(:nave, :begin(:rubble)))
  expect book.game().cathedral.parts().map(((_, part)) => part.design) == [:rubble]
}

test "a saved book with stray moves in it plays as if it had only those that the rules allow" (
  strays: List<(u8, Move)>,
) {
  var edited = random_book(each(0..3) * 7919)
  for (place, move) in strays { edited.moves.insert(place % edited.moves.size, move) }

  var game = Game(edited.seed), witness = Witness {}
  for move in edited.moves {
    next = game.after(move) catch _ { continue }
    witness.see(game, move)
    game = next
  }

  expect edited.game() == game
  expect_agreement(game, witness)
}

test "moves can be taken back as far as the start of a life" {
  var book = Book { seed: 0, moves: [:take_office, :promise, :collect] }
  for _ in 0..5 { book.take_back() }
  expect book.moves == [:take_office]
}

test "an earlier spread has only what had been done by then" {
  (seed, builder) = (each(0..3), each(Builder.all))
  book = random_book(seed)
  begun = book.game().cathedral.parts().count(((_, part)) => part.begun.year < builder.last_year)
  expect book.left_by(builder).now.year == builder.last_year
  expect book.left_by(builder).cathedral.parts().size == begun
}

test "patrons ask only for what could be granted on the spot" {
  seed = each(0..30) * 7919
  var game = Game(seed), audiences = 0
  for move in random_book(seed).moves {
    game.play(move)
    :audience(request) = game.phase else continue
    audiences += 1

    // Money is the builder's problem, so a job that's only too dear still counts.
    site = request.wish.spot.site
    promised = game.after(:promise)
    expect request.wish.jobs(game.cathedral).any(job => {
      next = promised.after(:work(site, job)) catch e { return e == :too_dear }
      request.wish.granted_at(next.cathedral) is not none
    })
  }

  expect audiences >= 7
}

test "nobody builds their way past the bankers' limit" {
  seed = each(0..30) * 7919
  var game = Game(seed)
  for move in random_book(seed).moves {
    (purse, first_new) = (game.purse, game.annals.size)
    game.play(move)
    if move is not :work(_, _) { continue }
    limit = if game.master().trouble == :wary_bankers { 0 } else { 100 }
    expect game.annals[first_new].purse >= min(purse, -limit)
  }
}

test "each builder's own letter is the one that's shown for their life, once it has been opened" {
  book = random_book(7919)
  sealed = book.moves.filter_map(move => if move is :seal(instruction, _) {
    some(instruction)
  } else {
    none
  })

  for i, builder in Builder.all[..6] {
    letter = book.game().opened_letter(builder) else panic("it was never opened")
    expect letter.author == builder and letter.instruction == sealed[i]
  }

  expect book.game().opened_letter(:lucia) is none
}
