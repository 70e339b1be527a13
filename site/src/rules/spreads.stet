// The book's spreads, from front to back.
import ./builders { Builder }

pub type Spread = title | life(Builder) | tour

pub fn Spread.number(self) -> Int {
  match self {
    :title => 0
    :life(builder) => Int(builder) + 1
    :tour => 8
  }
}

pub fn all() -> List<Spread> {
  [Spread.title] + Builder.all.map(builder => Spread.life(builder)) + [Spread.tour]
}
