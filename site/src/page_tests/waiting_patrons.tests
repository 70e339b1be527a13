// Telling a patron to come back later, from the audience to the tour.
import test_tabs { BrowserTab, css }
import ../rules/designs { Site }
import ../rules/game { Move }
import ../testing/reader {
  duties, figures, open_book, open_old_book, open_stop, pick_site, terms, year_and_purse, year_on,
}
import ../testing/scenes { first_call, with_both_patrons_due, with_constable_calling }
import ../testing/scripts { lay, scripted, then, tours }

with test_tabs

const bishop_waiting = "The Bishop is waiting: lay a footing for the choir"

fn answers(tab: BrowserTab) -> List<Text> { tab.texts(css(".choice strong")) }

fn work_on(tab: BrowserTab, site: Site, title: Str) {
  pick_site(tab, site)
  tab.click(title)
}

test "a patron who is put off waits in the ledger, comes back after a job, and can be promised" {
  should_reload = each(false, true)
  tab = open_book(first_call)
  expect answers(tab) == ["Promise, and take 25 marks", "Refuse", "Come back later"]

  tab.click("Come back later")
  if should_reload { tab.reload() }
  expect tab.texts(css(".news")) == ["1180. The Bishop is asked to come back later."]
  expect year_and_purse(tab) == (1180, "70 marks") and duties(tab) == [bishop_waiting]

  work_on(tab, :porch, "Rubble footing")
  if should_reload { tab.reload() }
  expect year_and_purse(tab) == (1185, "65 marks") and duties(tab).is_empty()
  expect tab.texts(css(".speech")) == [
    "“I was told to come back. I went to see the choir, and found a field. The Archbishop is "
      + "coming to stay, and he notices things. Lay a footing for the choir.”",
  ]

  expect answers(tab) == ["Promise, and take 25 marks", "Refuse"]

  tab.click("Promise")
  if should_reload { tab.reload() }
  expect duties(tab) == ["For the Bishop: lay a footing for the choir"]
  work_on(tab, :choir, "Rubble footing")
  if should_reload { tab.reload() }
  expect year_and_purse(tab) == (1190, "85 marks") and figures(tab)[3] == "2"
  expect tab.count(css("[data-site=choir] .shield.arms-bishop")) == 1
}

test "a patron who is refused on coming back gets one gargoyle, with the year of the refusal" {
  back = then(first_call, [:put_off, lay(:porch, :rubble)])
  tab = open_book(back)
  tab.click("Refuse")
  work_on(tab, :porch, "Stout wall")
  expect year_and_purse(tab) == (1191, "38 marks")
  expect tab.count(css(".gargoyle")) == 1 and tab.count(css("[data-site=porch] .gargoyle")) == 1

  tour = open_stop(then(back, [:refuse, lay(:porch, :stout_wall)]), :porch)
  expect tour.texts(css(".account p"))[1].contains(
    "The gargoyle is the Bishop, who in 1185 asked Odo to lay a footing for the choir, and was "
      + "refused."
  )
}

// Aveline is in debt, and is asked to finish Odo's wall of glass.
fn open_at_the_alewife() -> BrowserTab {
  odos_work = [lay(:nave, :bedrock), lay(:nave, :rose), lay(:nave, :glass_wall)]
  open_book(scripted(23, [Move.take_office] + odos_work + [:seal(:spare(:nave), ""), :take_office]))
}

test "all three answers are in sight on a laptop, even under a warning" {
  tab = open_at_the_alewife()
  tab.resize(1280, each(720, 800, 861))
  (answer, passage) = (tab.bounding_box("Come back later"), tab.bounding_box(css(".passage")))
  expect answer.y + answer.height <= passage.y + passage.height
}

test "the warning is that of the day on which the patron comes back" {
  tab = open_at_the_alewife()
  expect tab.texts(css(".in-debt dd")) == ["28 marks"] and tab.is_visible("The Alewife calls")
  expect tab.texts(css(".warning")) == ["Even with the gift, you’d have to tour the relics first."]

  tab.click("Come back later")
  tab.click("Tour the relics")
  expect year_and_purse(tab) == (1226, "4 marks") and tab.count(css(".in-debt")) == 1
  expect answers(tab) == ["Promise, and take 25 marks", "Refuse"]
  expect tab.is_visible("The Alewife calls") and tab.count(css(".warning")) == 0

  tab.click("Promise")
  tab.click("Finish it")
  expect year_and_purse(tab) == (1229, "8 marks") and tab.count(css(".in-debt")) == 0
  expect figures(tab)[3] == "13"
}

test "a patron who comes back is heard before the second, who can be put off too" {
  tab = open_book(with_constable_calling())
  expect year_on(tab) == 1310 and tab.is_visible("The King’s Constable calls")
  first_speech = tab.texts(css(".speech"))[0]
  expect first_speech.ends_with("Lay a footing for the south tower.”")

  tab.click("Come back later")
  work_on(tab, :porch, "Dome")
  expect year_and_purse(tab) == (1330, "807 marks")
  expect answers(tab) == ["Promise, and take 30 marks", "Refuse"]
  expect tab.count(css(".warning")) == 0

  // By 1330 a new caller would give their second reason.
  expect tab.texts(css(".speech")) == [first_speech.replace("“", "“I was told to come back. ")]

  tab.click("Promise")
  expect tab.is_visible("The Bishop calls") and tab.is_focused(css(".passage"))
  expect tab.texts(css(".speech"))[0].starts_with("“I went to see the choir")
  expect answers(tab) == ["Promise, and take 30 marks", "Refuse", "Come back later"]

  tab.click("Come back later")
  expect duties(tab)[1..]
    == ["For the King’s Constable: lay a footing for the south tower", bishop_waiting]
  tab.click("Tour the relics")
  expect year_and_purse(tab) == (1334, "869 marks") and tab.is_visible("The Bishop calls")
}

test "a double click answers only the first of two patrons" {
  tab = open_book(with_both_patrons_due())
  tab.double_click("Promise")
  expect tab.is_visible("The Bishop calls") and year_and_purse(tab) == (1330, "837 marks")
}

test "a patron who is still waiting when the life ends is forgotten" {
  tab = open_book(
    then(first_call, [:promise, lay(:choir, :rubble)] + tours(3) + [lay(:porch, :bedrock)])
  )

  tab.click("Come back later")
  expect year_on(tab) == 1209
  expect duties(tab) == ["The Abbess is waiting: lay a footing for the chapter house"]

  pick_site(tab, :choir)
  expect terms(tab, "Wall of glass", "omen").has("The Abbess won’t come back: no gift or shield")
  tab.click("Wall of glass")
  expect year_and_purse(tab) == (1222, "87 marks") and duties(tab).is_empty()
  expect tab.texts(css(".news"))[0].ends_with("The Abbess doesn’t come back.")

  tab.click("Leave the choir alone.")
  for label in ["Seal it, and turn the page", "Break the seal", "Take up the compasses"] {
    tab.click(label)
  }

  expect tab.is_visible("The Alewife calls") and not tab.screen().contains("Abbess")
  expect tab.texts(css(".speech"))[0].ends_with("Give the porch an arcade.”")
  tab.click("Promise")
  tab.click("Arcade")
  expect year_and_purse(tab) == (1231, "103 marks")
  expect tab.count(css("[data-site=porch] .shield")) == 1 and tab.count(css(".gargoyle")) == 0

  tab.click("I. Odo of Caen")
  expect tab.texts(css(".chronicle span")).last() == "The Abbess doesn’t come back."
}

test "a patron whose request is met while they wait pays nothing, and leaves no mark" {
  tab = open_book(then(first_call, [:put_off]))
  work_on(tab, :choir, "Rubble footing")
  expect year_and_purse(tab) == (1185, "65 marks")
  expect not tab.screen().replace("The Bishop doesn’t come back.", "").contains("Bishop")
  tab.click("Stout wall")
  expect tab.count(css(".gargoyle")) == 0 and tab.count(css(".shield")) == 0
}

test "putting a patron off can be taken back, after a reload too" {
  tab = open_book(then(first_call, [:put_off, lay(:porch, :rubble)]))
  tab.click("Take back")
  tab.reload()
  expect year_and_purse(tab) == (1180, "70 marks") and duties(tab) == [bishop_waiting]
  expect tab.is_visible("Tour the relics")

  tab.click("Take back")
  expect answers(tab) == ["Promise, and take 25 marks", "Refuse", "Come back later"]
  expect tab.texts(css(".speech"))[0].starts_with("“I went") and duties(tab).is_empty()
}

test "a patron who was calling when an old book was saved can be put off" {
  tab = open_old_book(first_call.seed, first_call.moves)
  tab.click("Come back later")
  tab.reload()
  expect duties(tab) == [bishop_waiting]
}
