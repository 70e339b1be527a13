import ../testing/buildings { finish_on, with_finished }
import ./wishes { Want }

fn wants(cathedral: Cathedral) -> List<Want> {
  instructions(:odo, cathedral, 0)
    .filter_map(it => if it is :work(wish) { some(wish.want) } else { none })
}

test "a letter asks for a better roof only if it has no other design to ask for" {
  // The roof is Odo's own, and the other sites are empty.
  var cathedral = with_finished(:porch, [:piles, :arcade, :timber_roof])
  expect wants(cathedral) == [:design(:dome), :footing]

  finish_on(edit cathedral, :nave, [:piles])
  expect wants(cathedral) == [:design(:stout_wall), :footing]
  expect wants(with_finished(:porch, [:piles, :arcade, :dome])) == [:footing]
}
