// What a job or a tour of the relics says that it would mean for patrons and for the letter.
import test_tabs { BrowserTab, css, role }
import ./reader { figures, open_workshop, terms }
import ./rules/cathedral { Spot }
import ./rules/game { Move }
import ./rules/helpers { idle_until, lay, scripted, then, tours }
import ./rules/wishes { Wish }

with test_tabs

const tour = "Tour the relics"

fn omens(tab: BrowserTab, title: Str) -> List<Text> { terms(tab, title, "omen") }

fn duties(tab: BrowserTab) -> List<Text> { tab.texts(css(".duties li")) }

test "a job or a tour warns that it leaves too few years for a promise, which breaks no sooner" {
  too_few = "Leaves too few years to keep your promise to the Bishop"
  breaks = "Breaks your promise to the Bishop: −25 marks"
  moves = [Move.take_office, :promise] + tours(6) + [lay(:porch, :bedrock)]
  tab = open_workshop(scripted(1, moves), :choir)
  expect tab.is_visible("Year 1216") and figures(tab)[0] == "6 years left"
  expect omens(tab, "Rubble footing") == ["Keeps your promise to the Bishop"]

  tab.click(role(:tab, "Nave"))
  expect omens(tab, "Rubble footing") == [too_few] and omens(tab, tour) == [too_few]
  expect omens(tab, "Piled footing") == ["You’ll live to build, and pay for, only 70%", breaks]

  tab.click("Rubble footing")
  expect tab.is_visible("Year 1221") and figures(tab)[1] == "210 marks"
  expect duties(tab) == ["For the Bishop: lay a footing for the choir"]
  expect omens(tab, tour) == [breaks]

  tab.click(tour)
  expect figures(tab)[..2] == ["0 years left", "191 marks"]
}

test "a job or a tour warns that it leaves too few years for a letter, unless it's too late already" {
  too_few = "Leaves too few years to obey Odo’s letter"
  odos_life =
    idle_until(scripted(1, [:take_office, lay(:nave, :rubble)]), game => { game.phase == :writing })

  wish = Wish { spot: Spot { site: :nave, level: 1 }, want: :design(:stout_wall) }
  tab = open_workshop(then(odos_life, [:seal(:work(wish), "")]), :nave)
  expect terms(tab, "Stout wall", "price")[0].starts_with("15 years")
  for _ in 0..7 {
    expect omens(tab, tour).is_empty()
    tab.click(tour)
    if tab.is_visible("Refuse") { tab.click("Refuse") }
  }

  tab.click(role(:tab, "Porch"))
  expect tab.is_visible("Year 1250") and figures(tab)[0] == "17 years left"
  expect omens(tab, tour) == [too_few] and omens(tab, "Rubble footing") == [too_few]

  tab.click(tour)
  expect tab.is_visible("Year 1254") and duties(tab) == ["O For Odo: give the nave a stout wall"]
  expect omens(tab, tour).is_empty() and omens(tab, "Rubble footing").is_empty()
}
