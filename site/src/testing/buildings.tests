// Cathedrals that are put together by hand, for tests that need no game.
import ../rules/builders { Credit }
import ../rules/cathedral { Cathedral }
import ../rules/designs { Design, Site }
import ../rules/stack { Part, Tenths }

pub const by_odo = Credit { builder: :odo, year: 1180 }
pub const by_aveline = Credit { builder: :aveline, year: 1230 }

pub fn finish_on(edit cathedral: Cathedral, site: Site, designs: [Design]) {
  for design in designs {
    cathedral.add(site, Part { design, begun: by_odo, reached: 10, finished: by_odo })
  }
}

// A cathedral in which Odo has finished these parts on one site.
pub fn with_finished(site: Site, designs: [Design]) -> Cathedral {
  var cathedral = Cathedral()
  finish_on(edit cathedral, site, designs)
  cathedral
}

// A cathedral in which Odo has finished a footing, and left an arcade unfinished on it.
pub fn with_stump(site: Site, reached: Tenths) -> Cathedral {
  var cathedral = with_finished(site, [:piles])
  cathedral.add(site, Part { design: :arcade, begun: by_odo, reached })
  cathedral
}
