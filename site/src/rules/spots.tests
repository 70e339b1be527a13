test "a roof's spot leads to its replacement's and back, and the first has none before it" {
  roof = Spot { site: :nave, level: 2 }
  expect roof.next_in_place().previous_in_place() == roof and roof.previous_in_place() is none
}
