// A reader's own copy of the book. Only their moves are saved, and the game is played again from
// those, so that no saved text can describe a building that breaks the rules.
import json { Json }
import ./builders { Builder }
import ./game { Game, Move, Seed }

pub data Book { seed: Seed, moves: List<Move> = [] }
Book is Json

// Plays the moves until `should_stop`. One that the rules refuse can only have been saved by hand,
// and is passed over.
fn Book.play_until(self, should_stop: fn(Game) -> Bool) -> Game {
  var game = Game(@seed)
  for move in @moves {
    if should_stop(game) { break }
    game.play(move) catch _ { continue }
  }

  game
}

pub fn Book.game(self) -> Game { @play_until(_ => false) }

// The game as it was at the end of this builder's life.
pub fn Book.left_by(self, builder: Builder) -> Game {
  @play_until(game => game.now.builder == builder and game.phase == :writing)
}

// Adds the move if the rules allow it.
pub fn Book.add(edit self, move: Move) {
  claim @seed == old @seed
  claim if (old self).game().after(move) succeeds {
    @moves == old @moves + [move]
  } else {
    @moves == old @moves
  }

  _ = @game().after(move) catch _ { return }
  @moves.push(move)
}

// A builder may think again, but can't reach back past the seal into another's life.
pub fn Book.can_take_back(self) -> Bool {
  @moves.last() is some(:promise | :refuse | :work(_, _) | :collect)
}

pub fn Book.take_back(edit self) {
  claim @seed == old @seed and @moves.is_prefix_of(old @moves)
  claim @moves.size == old @moves.size - if (old self).can_take_back() { 1 } else { 0 }
  claim every move in (old @moves)[@moves.size..] { move is not :seal(_, _) | :take_office }

  if @can_take_back() { @moves.pop() }
}
