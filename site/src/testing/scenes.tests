// Scripted books that several files of tests start from.
import ../rules/book { Book }
import ../rules/designs { Design, Site }
import ../rules/game { Move }
import ../rules/letters { Instruction }
import ../rules/spots { Spot }
import ../rules/wishes { Wish }
import ./scripts {
  convert, idle_to_the_letter, idle_to_the_tour, idle_until, idle_until_at_work, lay, resume,
  scripted, then,
}

// With seed 1, the Bishop is asking Odo for a footing for the choir.
pub const first_call = Book { seed: 1, moves: [:take_office] }

pub const odo_at_work: List<Move> = [:take_office, :refuse]

// With seed 0, Odo has the floods, Aveline the quarry feud, and so on down the list. This is his
// whole life. He leaves 40% of a dome on the nave, and a debt of 24 marks.
pub const odos_life: List<Move> = [
  :take_office,
  :refuse,
  lay(:nave, :bedrock),
  lay(:nave, :arcade),
  :refuse,
  lay(:nave, :arcade),
  lay(:nave, :dome),
]

pub const odos_life_and_letter: List<Move> = odos_life + [:seal(:repay, "Sorry.")]

pub const odos_dome = Spot { site: :nave, level: 3 }

// After that life, Odo seals the instruction, and Aveline takes office and makes these moves.
pub fn after_the_dome(instruction: Instruction, moves: List<Move> = []) -> Book {
  scripted(0, odos_life + [:seal(instruction, ""), :take_office] + moves)
}

// Aveline finishes Odo's dome, and after that nobody builds anything.
pub fn with_dome_finished() -> Book {
  lucia = idle_until_at_work(after_the_dome(:repay, [resume(:nave)]), :lucia)
  then(idle_to_the_letter(lucia), [:seal(:spare(:north_tower), "Last word.")])
}

// Odo begins a wall of glass in the nave, which he loathes, and asks that it be put to a new use.
// Aveline has no head for heights, and these are her moves.
pub fn after_the_wall_of_glass(moves: List<Move>) -> Book {
  odos_work = [lay(:nave, :bedrock), lay(:nave, :rose), lay(:nave, :glass_wall)]
  wish = Wish { spot: Spot { site: :nave, level: 2 }, want: :new_use }
  scripted(2, [Move.take_office] + odos_work + [:seal(:work(wish), ""), :take_office] + moves)
}

pub fn with_dovecote() -> Book {
  idle_to_the_tour(after_the_wall_of_glass([convert(:nave, :dovecote)]))
}

// Odo has roofed the porch, and the Constable is asking Margery for a footing in 1310.
pub fn with_constable_calling() -> Book {
  odos_work = [lay(:porch, :piles), lay(:porch, :arcade), lay(:porch, :timber_roof)]
  idle_until(scripted(6, [Move.take_office] + odos_work), game => {
    game.now.builder == :margery and game.phase is :audience(_)
  })
}

// Margery has put the Constable off and spent 20 years on a dome. He's back, and the Bishop is due.
pub fn with_both_patrons_due() -> Book {
  then(with_constable_calling(), [:put_off, lay(:porch, :dome)])
}

// The builders take the sites in order, and give each a piled footing, as few arcades as allow a
// roof, and a timber roof. They tour whenever the next job is too dear or would be left unfinished.
// Joan finishes the last roof in 1425.
pub fn all_roofed() -> Book {
  var book = Book { seed: 6 }
  for site in Site.all {
    arcades = List.filled(site.fewest_storeys, Design.arcade)
    for design in [Design.piles] + arcades + [Design.timber_roof] {
      book = idle_until(book, game => {
        next = game.after(lay(site, design)) catch _ { return false }
        next.cathedral.stack(site).unfinished() is none
      })

      book.moves.push(lay(site, design))
    }
  }

  book
}
