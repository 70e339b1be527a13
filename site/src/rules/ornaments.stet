// What patrons leave on the building: a shield for a promise kept, and a gargoyle for a refusal.
import ./annals { Entry }
import ./builders { Credit }
import ./cathedral { Cathedral }
import ./patrons { Request }
import ./spots { Spot }

pub type Kind = shield | gargoyle

// `spot` is where it was first put. `by` is who kept the promise or refused the request, and when.
pub data Ornament { kind: Kind, spot: Spot, request: Request, by: Credit }

// Where it is today. When a roof comes down, its ornaments are moved to the storey below.
pub fn Ornament.place(self, cathedral: Cathedral) -> Spot {
  if cathedral.is_lost(@spot) { cathedral.spot_at(@spot.site, @spot.level - 1) } else { @spot }
}

// Whether the annals have the promise or the refusal, under the ornament's own builder and year.
pub spec fn Ornament.is_recorded_in(self, annals: [Entry]) -> Bool {
  any entry in annals {
    entry.by == @by and match @kind {
      :shield => entry.event == :kept(@request, @spot)
      :gargoyle => entry.event == :refused(@request)
    }
  }
}

// A gargoyle goes on the next storey or roof that's finished, whoever finishes it.
pub fn ornaments(annals: [Entry]) -> List<Ornament> {
  claim every ornament in result { ornament.is_recorded_in(annals) }
  claim every entry in annals {
    if entry.event is :kept(request, spot) {
      result.has(Ornament { kind: :shield, spot, request, by: entry.by })
    }
  }

  var found = List<Ornament>(), grudges = List<(Request, Credit)>()
  for entry in annals {
    match entry.event {
      :kept(request, spot) => found.push(Ornament { kind: :shield, spot, request, by: entry.by })
      :refused(request) => grudges.push((request, entry.by))
      :finished(spot) if spot.level > 0 and not spot.is_buttress => for (request, by) in replace(
        edit grudges,
        [],
      ) {
        found.push(Ornament { kind: :gargoyle, spot, request, by })
      }
      else => {}
    }
  }

  found
}
