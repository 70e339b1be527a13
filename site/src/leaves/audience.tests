import test_tabs { css }
import ../rules/game { Move }
import ../testing/reader { figures, open_book }
import ../testing/scripts { lay, scripted }

with test_tabs

test "an audience warns that the relics would have to be toured first, and so they do" {
  odos_work = [lay(:nave, :bedrock), lay(:nave, :rose), lay(:nave, :rose)]
  tab = open_book(
    scripted(23, [Move.take_office] + odos_work + [:seal(:spare(:nave), ""), :take_office])
  )

  expect tab.texts(css(".in-debt dd")) == ["55 marks"]
    and tab.is_visible("Promise, and take 25 marks")
  expect tab.texts(css(".warning")) == ["Even with the gift, you’d have to tour the relics first."]

  tab.click("Promise")
  for _ in 0..2 {
    expect tab.has_text(css("[aria-label='Timber roof'] .objection"), "Too dear.")
    tab.click("Tour the relics")
  }

  tab.click("Timber roof")
  expect tab.has_text(css(".news"), "The Alewife is delighted")
}

test "an audience has no warning if the promise could be kept at once" {
  tab = open_book(scripted(142, [:take_office]))
  expect tab.is_visible("The Abbess calls") and tab.count(css(".warning")) == 0
}

test "an audience warns that the money can't be raised in time, and still takes a promise" {
  odos_work = [lay(:choir, :bedrock), lay(:porch, :bedrock), lay(:nave, :bedrock)]
  avelines_work = [lay(:nave, :rose), lay(:nave, :timber_roof), lay(:porch, :stout_wall)]
  handover: List<Move> = [:seal(:spare(:porch), ""), :take_office]
  tab = open_book(scripted(142, [Move.take_office] + odos_work + handover + avelines_work))
  expect figures(tab)[0] == "15 years left" and tab.texts(css(".in-debt dd")) == ["86 marks"]
  expect tab.is_visible("Promise, and take 115 marks")
  expect tab.texts(css(".reckoning")) == ["It would take you 14 years, and cost 205 marks."]
  expect tab.texts(css(".warning"))
    == ["Even with the gift, touring the relics wouldn’t raise the money in time."]

  tab.click("Promise")
  expect figures(tab)[1] == "29 marks" and tab.count(css(".in-debt dd")) == 0
}
