import ../testing/samples { sample_book, sample_count }

// A false alarm would make a builder give up on a gift or a legacy that could still be had.
test "once there are said to be too few years, no job is ever seen to keep the promise or obey" {
  book = sample_book(each(0..sample_count))
  var game = Game(book.seed), this_life = List<Omen>()
  for move in book.moves {
    next = game.after(move)
    if move == :take_office { this_life.clear() }
    if move is :work(_, _) | :collect { this_life.append(omens_of(game, next)) }
    for omen in this_life {
      if omen is :verdict(:kept(request, _)) {
        expect not this_life.has(:too_late_to_keep(request))
      }

      if omen is :verdict(:obeyed(letter, _)) {
        expect not this_life.has(:too_late_to_obey(letter))
      }
    }

    game = next
  }
}
