import ../testing/buildings { by_odo, with_finished, with_stump }

test "a wish is granted only by finished work of the kind that was asked for" {
  stump = Spot { site: :nave, level: 1 }
  var cathedral = with_stump(:nave, 4)
  expect Wish { spot: stump, want: :design(:arcade) }.granted_at(cathedral) is none

  cathedral.finish(:nave, by_odo, :dovecote)
  expect Wish { spot: stump, want: :new_use }.granted_at(cathedral) == stump
  expect Wish { spot: stump, want: :completion }.granted_at(cathedral) is none
  expect Wish { spot: stump, want: :design(:arcade) }.granted_at(cathedral) is none
}

test "a roof still counts when another storey went in under it" {
  cathedral = with_finished(:nave, [:piles, :arcade, :arcade, :vault])
  wish = Wish { spot: Spot { site: :nave, level: 2 }, want: :roof }
  expect wish.granted_at(cathedral) == Spot { site: :nave, level: 3 }
}
