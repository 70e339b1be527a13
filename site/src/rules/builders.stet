// The seven builders, and the credit that each leaves on a part.
import ./designs { Design }

pub table Builder | full_name: Str | first_name: Str | first_year: Int | last_year: Int
    | loves: Design | loathes: Design {
  odo     | "Odo of Caen"      | "Odo"     | 1180 | 1222 | :stout_wall | :glass_wall
  aveline | "Aveline de Sens"  | "Aveline" | 1222 | 1267 | :arcade     | :stout_wall
  thibaut | "Thibaut Verrier"  | "Thibaut" | 1267 | 1310 | :rose       | :battlement
  margery | "Margery Ramsey"   | "Margery" | 1310 | 1349 | :spire      | :timber_roof
  wenzel  | "Wenzel of Lübeck" | "Wenzel"  | 1349 | 1393 | :belfry     | :rose
  joan    | "Joan Wynford"     | "Joan"    | 1393 | 1437 | :glass_wall | :arcade
  lucia   | "Lucia da Siena"   | "Lucia"   | 1437 | 1480 | :dome       | :spire
}

pub table Builder.successor(self) -> Builder? {
  :odo     => :aveline
  :aveline => :thibaut
  :thibaut => :margery
  :margery => :wenzel
  :wenzel  => :joan
  :joan    => :lucia
  :lucia   => none
}

// The seven lives cover three centuries, with no gap and no overlap.
claim Builder.lucia.last_year - Builder.odo.first_year == 300

claim every builder: Builder { builder.first_year < builder.last_year }

claim every builder: Builder {
  if builder.successor() is some(next) { next.first_year == builder.last_year }
}

// A credit can't be mistaken for another builder's.
claim every a: Builder {
  every b: Builder {
    a == b or (a.full_name != b.full_name and a.first_name != b.first_name)
  }
}

// Who did something, and when. Nobody can be credited for a year outside their working life.
pub data Credit { builder: Builder, year: Int }
  where builder.first_year <= year <= builder.last_year
