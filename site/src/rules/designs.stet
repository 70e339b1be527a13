// The pattern book: where a builder can build, and what.

// A site is built from the ground up: one footing, then storeys, and then a crown to close it.
// Buttresses stand beside those.
pub type Tier = footing | storey | crown | buttress

pub type Form = tower | hall | annex

pub table Site  | label: Str      | form: Form | fewest_storeys: Int | most_storeys: Int {
  north_tower   | "north tower"   | :tower     | 2                   | 3
  south_tower   | "south tower"   | :tower     | 2                   | 3
  porch         | "porch"         | :annex     | 1                   | 1
  nave          | "nave"          | :hall      | 1                   | 2
  crossing      | "crossing"      | :tower     | 2                   | 4
  choir         | "choir"         | :hall      | 1                   | 2
  chapter_house | "chapter house" | :annex     | 1                   | 1
  lady_chapel   | "Lady chapel"   | :annex     | 1                   | 1
}

// `weight` is the load that a part puts on everything under it, and `strength` is the most that
// may stand on it. Only the ground is under a footing, so its weight isn't counted.
pub table Design | label: Str | tier: Tier | weight: Int | strength: Int | years: Int | marks: Int
    | wonder: Int {
  rubble            | "rubble footing"    | :footing  | 0 | 7  | 5  | 20  | 0
  piles             | "piled footing"     | :footing  | 0 | 12 | 8  | 35  | 0
  bedrock           | "bedrock footing"   | :footing  | 0 | 21 | 12 | 60  | 0
  stout_wall        | "stout wall"        | :storey   | 5 | 16 | 9  | 45  | 2
  arcade            | "arcade"            | :storey   | 3 | 10 | 10 | 55  | 3
  belfry            | "belfry"            | :storey   | 4 | 7  | 10 | 65  | 5
  rose              | "rose window"       | :storey   | 3 | 6  | 12 | 90  | 6
  glass_wall        | "wall of glass"     | :storey   | 2 | 4  | 11 | 85  | 5
  timber_roof       | "timber roof"       | :crown    | 1 | 0  | 5  | 20  | 1
  battlement        | "battlement"        | :crown    | 2 | 0  | 7  | 35  | 3
  vault             | "stone vault"       | :crown    | 4 | 0  | 11 | 75  | 7
  spire             | "spire"             | :crown    | 6 | 0  | 14 | 110 | 11
  dome              | "dome"              | :crown    | 7 | 0  | 15 | 125 | 12
  buttresses        | "buttresses"        | :buttress | 0 | 0  | 6  | 40  | 1
  flying_buttresses | "flying buttresses" | :buttress | 0 | 0  | 9  | 80  | 3
}

// A site's sets of buttresses, in the order that they're built, and what each adds to the strength
// of its footing and its storeys.
pub const buttress_sets: List<Design> = [:buttresses, :flying_buttresses]
pub const buttress_strength = 3

// No storey or roof is weightless, so nothing can lighten a load or stand on a roof.
claim every design: Design { design.tier is :footing | :buttress or design.weight > 0 }

claim every design: Design { design.tier != :crown or design.strength == 0 }

// What abandoned work can be turned into. `rent` is in marks a year.
pub table Reuse | label: Str     | tier: Tier | rent: Int | wonder: Int {
  wine_cellar   | "wine cellar"  | :footing   | 1         | 1
  eel_pond      | "eel pond"     | :footing   | 0         | 4
  alehouse      | "alehouse"     | :storey    | 1         | 1
  dovecote      | "dovecote"     | :storey    | 0         | 4
  windmill      | "windmill"     | :crown     | 1         | 2
  orchard       | "pear orchard" | :crown     | 0         | 5
}

// Whether the design has a place at this level of the site, whatever it weighs. The footing is at
// level 0, so a part's level is also the number of parts under it.
pub fn Design.belongs(self, site: Site, level: Size) -> Bool {
  is_in_order = match @tier {
    :footing => level == 0
    :storey => 1 <= level <= site.most_storeys
    :crown => level > site.fewest_storeys
    :buttress => false
  }

  is_in_order and match self {
    :belfry => site.form == :tower and level > 1
    :vault => site.form != :tower
    :spire => site.form != :hall
    else => true
  }
}

expect Design.all.filter(design => design.belongs(:nave, 0)) == [:rubble, :piles, :bedrock]

expect Design.all.filter(design => design.belongs(:nave, 3))
  == [:timber_roof, :battlement, :vault, :dome]

expect not Design.spire.belongs(:crossing, 2) and Design.spire.belongs(:crossing, 3)
expect not Design.belfry.belongs(:crossing, 1) and Design.belfry.belongs(:crossing, 2)
expect not Design.vault.belongs(:crossing, 3) and not Design.belfry.belongs(:nave, 2)

test "a site takes storeys up to its limit, and a roof once it has enough of them" {
  site = each(Site.all)
  levels = List.filled_by(7, level => level)
  expect levels.filter(level => Design.arcade.belongs(site, level))
    == levels[1..site.most_storeys + 1]
  expect levels.first_where(level => Design.dome.belongs(site, level)) == site.fewest_storeys + 1
}
