// Buttresses, from the workshop to the tour.
import test_tabs { css }
import ../rules/book { Book }
import ../rules/game { Move }
import ../testing/reader {
  build, figures, hold_still, offered, open_stop, open_workshop, register_rows, terms, year_on,
}
import ../testing/scripts { idle_until_at_work, lay, prop, scripted, then, tours }
import ../words/guide

with test_tabs

test "buttresses let a rubble footing carry a vault" {
  tab = open_workshop(scripted(1, [:take_office, lay(:porch, :rubble)]), :porch)
  expect not offered(tab).has("Buttresses")
  build(tab, "Stout wall")
  expect terms(tab, "Stone vault", "objection")[0].starts_with("Too heavy.")
  expect terms(tab, "Buttresses", "price") == ["6 years, 40 marks"]
  expect terms(tab, "Buttresses", "qualities") == ["Supports carry 3 more, wonder 1"]
  tab.hover("Buttresses")
  expect tab.count(css("[data-site=porch] .ghost-part .as-buttresses")) == 1

  build(tab, "Buttresses")
  expect tab.texts(css(".news")) == ["1197. The buttresses against the porch are finished."]
  expect figures(tab) == ["25 years left", "16 marks", "3 a year", "3"]
  expect tab.texts(css(".load")) == ["carries 0 of 19", "carries 5 of 10"]
  expect tab.texts(css(".supports li")).last() == "Odo’s buttresses, 1191–1197 +3 to each"
  expect terms(tab, "Spire", "objection")
    == ["Too heavy. It weighs 6, and Odo’s rubble footing has 5 to spare."]
  expect offered(tab) == ["Timber roof", "Battlement", "Stone vault", "Spire", "Dome"]

  build(tab, "Stone vault")
  expect year_on(tab) == 1208
  expect tab.texts(css(".in-debt dd")) == ["26 marks"] and figures(tab)[3] == "10"
}

// Odo has propped up a wall of glass in the north tower, and Aveline, who has the fever, is at
// work.
fn with_glass_tower() -> Book {
  walls = [
    lay(:north_tower, :rubble), lay(:north_tower, :stout_wall), lay(:north_tower, :glass_wall),
  ]
  idle_until_at_work(then(scripted(1, [:take_office]), walls + [prop(:north_tower)]), :aveline)
}

test "flying buttresses add 3 more, and each set is drawn in its own builder's stone" {
  tab = open_workshop(with_glass_tower(), :north_tower)
  expect terms(tab, "Arcade", "qualities") == ["Weighs 3, carries 13, wonder 3"]
  expect terms(tab, "Flying buttresses", "price") == ["11 years, 100 marks"]
  build(tab, "Flying buttresses")
  expect tab.texts(css(".load")) == ["carries 0 of 10", "carries 2 of 22", "carries 7 of 13"]
  expect terms(tab, "Dome", "objection")[0].starts_with("Too heavy.")
  expect not offered(tab).any(it => it.contains("uttresses"))
  expect tab.count(css("[data-site=north_tower] .part > .by-odo.as-buttresses")) == 1
  expect tab.count(css("[data-site=north_tower] .part > .by-aveline.as-flying_buttresses")) == 1

  for title in ["Tour the relics", "Tour the relics", "Spire"] { build(tab, title) }
  expect year_on(tab) == 1257
  expect tab.texts(css(".in-debt dd")) == ["100 marks"] and figures(tab)[3] == "22"
}

test "buttresses are refused to a builder who wouldn't live to finish them" {
  tab = open_workshop(then(with_glass_tower(), tours(9)), :north_tower)
  expect figures(tab)[0] == "9 years left" and tab.is_disabled("Flying buttresses")
  expect terms(tab, "Flying buttresses", "objection") == ["You wouldn’t live to finish them."]
}

test "a site that buttresses would save is said to need them" {
  footing = scripted(1, [:take_office, lay(:north_tower, :rubble)])
  tab = open_workshop(footing, :north_tower)
  expect terms(tab, "Stout wall", "omen")
    == ["The site would need buttresses before it could be roofed"]
  build(tab, "Stout wall")
  expect tab.texts(css("h3")) == ["The north tower needs buttresses before it can be roofed"]
  build(tab, "Buttresses")
  expect tab.texts(css("h3")) == ["Raise the north tower"]
  expect terms(tab, "Stout wall", "omen")
    == ["The site would need flying buttresses before it could be roofed"]

  stop = open_stop(then(footing, [lay(:north_tower, :stout_wall)]), :north_tower)
  expect stop.texts(css(".remark"))[0].starts_with(
    "It has no roof, and needs buttresses before it can have one. After Odo’s stout wall, "
  )
}

// Odo has used up both sets on the north tower, which has 3 to spare.
fn with_both_sets() -> Book {
  course = [lay(:north_tower, :stout_wall), prop(:north_tower)]
  scripted(5, [Move.take_office, lay(:north_tower, :rubble)] + course + course)
}

test "a site that has both sets can still be a dead end" {
  tab = open_workshop(with_both_sets(), :north_tower)
  expect terms(tab, "Arcade", "omen") == ["It could never be roofed after this"]

  stop = open_stop(then(with_both_sets(), [lay(:north_tower, :arcade)]), :north_tower)
  expect stop.texts(css(".remark"))[0].starts_with(
    "It has no roof, and never can have. After Odo’s arcade, Odo’s rubble footing had 0 to spare."
  )
}

test "buttresses have a plaque, a story that names what needed them, and a row in the register" {
  walls = [lay(:porch, :rubble), lay(:porch, :stout_wall), prop(:porch), lay(:porch, :vault)]
  tab = open_stop(scripted(1, [Move.take_office] + walls), :porch)
  expect tab.texts(css(".account h3"))
    == ["Rubble footing", "Stout wall", "Stone vault", "Buttresses"]
  expect tab.texts(css(".plaque"))[3] == "Begun by Odo of Caen in 1191, and finished in 1197."
  expect tab.texts(css(".account p"))[3]
    == "Odo had been listening to the walls at night. The first part to need them was Odo’s stone vault."

  tab.click(css("[data-site=porch] .as-buttresses > g:first-child > .masonry"))
  expect tab.texts(css(".account.lit h3")) == ["Buttresses"]
  expect tab.count(css(".part.lit .as-buttresses")) == 1 and tab.count(css(".part.lit")) == 1

  tab.click("Register of works")
  expect register_rows(tab)[2]
    == ["1191", "Buttresses", "Porch", "Odo of Caen", "1197", "Odo of Caen"]
}

// The sentences of the sets' stories that say what needed them.
fn needs_in(tower: Book) -> List<Text> {
  stories = open_stop(tower, :north_tower).texts(css("[id^=account-buttresses] p"))
  sentences = stories.flat_map(story => story.split('.').list().map(it => Text(it.trim())))
  sentences.filter(it => it.contains("need"))
}

test "a part that needed both sets is named in both stories" {
  spire = [prop(:north_tower)] + tours(2) + [lay(:north_tower, :spire)]
  expect needs_in(then(with_glass_tower(), spire))
    == List.filled(2, Text("The first part to need them was Aveline’s spire"))
}

test "each set's story names the part that first needed it, and tells like parts apart" {
  expect needs_in(with_both_sets())[1] == "As it turned out, nothing needed them"

  expect needs_in(then(with_both_sets(), [lay(:north_tower, :arcade)])) == [
    "The first part to need them was Odo’s second stout wall",
    "The first part to need them was Odo’s arcade",
  ]
}

test "a humble roof is explained by the strength that there was at the time" {
  walls = [lay(:porch, :rubble), lay(:porch, :stout_wall), lay(:porch, :timber_roof), prop(:porch)]
  tab = open_stop(scripted(1, [Move.take_office] + walls), :porch)
  expect tab.texts(css("#account-2 p"))[0].starts_with(
    "Odo couldn’t have had a stone vault here. That weighs 4, and Odo’s rubble footing had 2 to spare."
  )
}

test "at a site's stop, both sets are on the stage, and neither hides the guide" {
  tab = open_stop(with_both_sets(), :north_tower)
  hold_still(tab)
  (stage, guide) = (tab.bounding_box(css(".stage")), tab.bounding_box(css(".guide > svg")))
  for set in ["buttresses", "flying_buttresses"] {
    box = tab.bounding_box(css(".part > .as-{set}"))
    expect box.x >= stage.x and box.y + box.height <= stage.y + stage.height
    expect box.x + box.width <= guide.x
  }
}
