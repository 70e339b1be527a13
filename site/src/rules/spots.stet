// How a part is named, in the annals, in a wish and on the page.
import ./designs { Site }

// Where a part is, or was. A spot names the same part for good. Letters save one, so its fields
// can't change.
//
// A footing, a storey or a roof has `level` parts under it, and `generation` roofs had stood in its
// place before it. Buttresses are at no level, and keep their set's number in that field instead,
// so make and read their spots only by the functions here.
pub data Spot { site: Site, level: Size, generation: Size = 0, is_buttress: Bool = false }

pub fn Spot.of_buttresses(site: Site, sets_before: Size) -> Spot {
  Spot { site, level: sets_before, is_buttress: true }
}

// If these are buttresses, how many sets their site had before them.
pub fn Spot.sets_before(self) -> Size? {
  if @is_buttress { @level } else { none }
}

// The spot of whatever is built over a roof that's here.
pub fn Spot.next_in_place(self) -> Spot { Spot { ..self, generation: @generation + 1 } }

// The spot of the roof that came down to make way for this part, if one did.
pub fn Spot.previous_in_place(self) -> Spot? {
  if @generation == 0 { none } else { Spot { ..self, generation: @generation - 1 } }
}

// How many of its site's parts, from the ground up, have to be finished before this one is begun.
// Buttresses need the footing, and a storey for each set.
pub spec fn Spot.support_count(self) -> Int {
  earlier_sets = @sets_before() else return @level
  (footing, storeys) = (1, earlier_sets + 1)
  footing + storeys
}

// The guide goes from the ground up, with a lost roof before the part in its place, and ends with
// the buttresses.
pub spec fn Spot.is_told_before(self, other: Spot) -> Bool {
  if @is_buttress != other.is_buttress { return other.is_buttress }
  @level < other.level or (@level == other.level and @generation < other.generation)
}
