import ../testing/buildings { by_odo, with_finished, with_stump }

fn cost(builder: Builder, trouble: Trouble, below: [Design], design: Design) -> (Int, Int) {
  found = Master { builder, trouble }.estimate(with_finished(:nave, below), :nave, :begin(design))
  (found.years, found.marks)
}

test "a builder is quick and cheap at a favourite, and slow at a pet hate" {
  expect cost(:odo, :war_tax, [:piles], :arcade) == (10, 55)
  expect cost(:odo, :war_tax, [:piles], :stout_wall) == (6, 33)
  expect cost(:odo, :war_tax, [:piles], :glass_wall) == (15, 85)
}

test "wages rise with the generations" { expect cost(:lucia, :war_tax, [], :bedrock) == (12, 150) }

test "each trouble touches only what it says" {
  expect cost(:odo, :floods, [], :piles) == (12, 35)
  expect cost(:odo, :floods, [:piles], :arcade) == (10, 55)
  expect cost(:odo, :quarry_feud, [:piles], :rose) == (12, 120)
  expect cost(:odo, :quarry_feud, [], :piles) == (8, 35)
  expect cost(:odo, :fever, [], :piles) == (10, 35)
  expect cost(:odo, :vertigo, [:piles], :arcade) == (10, 55)
  expect cost(:odo, :vertigo, [:piles, :arcade], :arcade) == (13, 55)
  expect cost(:odo, :dear_lead, [:piles, :arcade], :timber_roof) == (5, 30)
  expect cost(:odo, :dear_lead, [:piles], :arcade) == (10, 55)
}

test "resuming costs only the share that's left" {
  master = Master { builder: :thibaut, trouble: :war_tax }
  expect master.estimate(with_stump(:nave, 7), :nave, :resume) == Estimate { years: 3, marks: 25 }
}

test "a builder with no head for heights isn't slowed by resuming a first storey" {
  master = Master { builder: :thibaut, trouble: :vertigo }
  expect master.estimate(with_stump(:nave, 1), :nave, :resume).years == 9
}

test "roofs and rents raise the offerings, and the war lowers them" {
  master = Master { builder: :odo, trouble: :floods }
  expect master.offerings(with_finished(:nave, [:piles, :arcade])) == 3
  expect master.offerings(with_finished(:nave, [:piles, :arcade, :vault])) == 4
  expect Master { ..master, trouble: :war_tax }.offerings(Cathedral()) == 2

  var cathedral = with_stump(:nave, 5)
  cathedral.finish(:nave, by_odo, :alehouse)
  expect master.offerings(cathedral) == 4
}

test "no trouble but the fever touches buttresses, however tall the site" (trouble: Trouble) {
  tower = with_finished(:crossing, [:bedrock, :arcade, :arcade, :arcade])
  expect Master { builder: :aveline, trouble }.estimate(tower, :crossing, :buttress)
    == Estimate { years: if trouble == :fever { 8 } else { 6 }, marks: 50 }
}
