// A reader's own copy of the book. Only their moves are saved, and the game is played again from
// those, so that no saved text can describe a building that breaks the rules.
import json { Json }
import ./builders { Builder }
import ./game { Game, Move, Seed }

// The first `old_moves` of the moves were made by the first edition's rules.
pub data Book { seed: Seed, moves: List<Move> = [], old_moves: Size = 0 }
  where old_moves <= moves.size

pub Book is Json {
  version = 2
  fn upgrade(take old: BookV1) -> Book {
    Book { seed: old.seed, old_moves: old.moves.size, moves: old.moves }
  }
}

// A book as the first edition saved it.
data BookV1 { seed: Seed, moves: List<Move> = [] }
pub BookV1 is Json

// Plays the moves until `should_stop`. One that the rules refuse can only have been saved by hand,
// and is passed over.
fn Book.play_until(self, should_stop: fn(Game) -> Bool) -> Game {
  var game = Game(@seed, edition: :first)
  for index, move in @moves {
    if should_stop(game) { break }
    if index == @old_moves { game.revise() }
    game.play(move) catch _ { continue }
  }

  game.revise()
  game
}

pub fn Book.game(self) -> Game {
  claim result.edition == :second

  @play_until(_ => false)
}

// The game as it was at the end of this builder's life.
pub fn Book.left_by(self, builder: Builder) -> Game {
  @play_until(game => game.now.builder == builder and game.phase == :writing)
}

// Adds the move if the rules allow it.
pub fn Book.add(edit self, move: Move) {
  claim @seed == old @seed and @old_moves == old @old_moves
  claim if (old self).game().after(move) succeeds {
    @moves == old @moves + [move]
  } else {
    @moves == old @moves
  }

  _ = @game().after(move) catch _ { return }
  @moves.push(move)
}

// A builder may think again, but can't reach back past the seal into another's life.
pub fn Book.can_take_back(self) -> Bool {
  @moves.last() is some(:promise | :refuse | :put_off | :work(_, _) | :collect)
}

pub fn Book.take_back(edit self) {
  claim @seed == old @seed and @moves.is_prefix_of(old @moves)
  claim @moves.size == old @moves.size - if (old self).can_take_back() { 1 } else { 0 }
  claim every move in (old @moves)[@moves.size..] { move is not :seal(_, _) | :take_office }
  claim @old_moves == min(old @old_moves, @moves.size)

  if not @can_take_back() { return }
  @old_moves = min(@old_moves, @moves.size - 1)
  @moves.pop()
}
