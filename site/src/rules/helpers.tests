import ./builders { Credit }
import ./cathedral { Cathedral }
import ./designs { Design, Site }
import ./stack { Part, Tenths }

pub const by_odo = Credit { builder: :odo, year: 1180 }

// A cathedral in which Odo has finished these parts on one site.
pub fn with_finished(site: Site, designs: [Design]) -> Cathedral {
  var cathedral = Cathedral()
  for design in designs {
    cathedral.add(site, Part { design, begun: by_odo, reached: 10, finished: by_odo })
  }

  cathedral
}

// A cathedral in which Odo has finished a footing, and left an arcade unfinished on it.
pub fn with_stump(site: Site, reached: Tenths) -> Cathedral {
  var cathedral = with_finished(site, [:piles])
  cathedral.add(site, Part { design: :arcade, begun: by_odo, reached })
  cathedral
}
