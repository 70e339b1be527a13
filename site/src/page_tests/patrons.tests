// An audience: what a patron says and pays, and the warning that a promise may be too dear.
import test_tabs { css }
import ../rules/builders { Builder }
import ../rules/game { Move }
import ../testing/reader { duties, figures, open_after, open_book }
import ../testing/samples { first_turn }
import ../testing/scripts { lay, scripted, tours }
import ../words/lives

with test_tabs

test "a patron describes the site, and pays for a promise" {
  tab = open_after([])
  tab.click("Take up the compasses")
  expect tab.texts(css(".speech")) == [
    "“I went to see the choir, and found a field. The Archbishop is coming to stay, and he notices things. Lay a footing for the choir.”",
  ]

  expect tab.texts(css(".reckoning")) == ["It would take you 9 years, and cost 20 marks."]
  expect tab.count(css(".caller .arms-bishop")) == 1

  tab.click("Promise")
  expect figures(tab) == ["42 years left", "95 marks", "3 a year", "0"]
  expect duties(tab) == ["For the Bishop: lay a footing for the choir"]
}

test "a patron who is refused pays nothing" {
  tab = open_after([:take_office])
  tab.click("Refuse")
  expect figures(tab) == ["42 years left", "70 marks", "3 a year", "0"]
  expect duties(tab).is_empty()
}

// words/testimony.tests checks the words themselves.
test "a later patron's speech is about the building that's on the page" {
  builder = each(Builder.thibaut, Builder.wenzel, Builder.lucia)
  book = first_turn([1], it => it.game.now.builder == builder and it.game.phase is :audience(_))
  game = book.game()
  :audience(request) = game.phase else panic("nobody is calling")
  tab = open_book(book)
  expect tab.texts(css(".speech")) == ["“{lives.speech(game, request)}”"]
  expect tab.attribute(css(".site.marked"), "data-site") == request.wish.spot.site.name
}

test "a promise that outlives its builder is paid back" {
  tab = open_after([Move.take_office, :promise] + tours(10))
  tab.click("Tour the relics")
  expect tab.texts(css(".news"))
    == ["1222. The relics go on tour, and bring home 12 marks. The Bishop takes back 25 marks."]
}

test "an audience warns that the relics would have to be toured first, and so they do" {
  odos_work = [lay(:nave, :bedrock), lay(:nave, :rose), lay(:nave, :rose)]
  tab = open_book(
    scripted(23, [Move.take_office] + odos_work + [:seal(:spare(:nave), ""), :take_office])
  )

  expect tab.texts(css(".in-debt dd")) == ["55 marks"]
    and tab.is_visible("Promise, and take 25 marks")
  expect tab.texts(css(".warning")) == ["Even with the gift, you’d have to tour the relics first."]

  tab.click("Promise")
  for _ in 0..2 {
    expect tab.has_text(css("[aria-label='Timber roof'] .objection"), "Too dear.")
    tab.click("Tour the relics")
  }

  tab.click("Timber roof")
  expect tab.has_text(css(".news"), "The Alewife is delighted")
}

test "an audience has no warning if the promise could be kept at once" {
  tab = open_book(scripted(142, [:take_office]))
  expect tab.is_visible("The Abbess calls") and tab.count(css(".warning")) == 0
}

test "an audience warns that the money can't be raised in time, and still takes a promise" {
  odos_work = [lay(:choir, :bedrock), lay(:porch, :bedrock), lay(:nave, :bedrock)]
  avelines_work = [lay(:nave, :rose), lay(:nave, :timber_roof), lay(:porch, :stout_wall)]
  handover: List<Move> = [:seal(:spare(:porch), ""), :take_office]
  tab = open_book(scripted(142, [Move.take_office] + odos_work + handover + avelines_work))
  expect figures(tab)[0] == "15 years left" and tab.texts(css(".in-debt dd")) == ["86 marks"]
  expect tab.is_visible("Promise, and take 115 marks")
  expect tab.texts(css(".reckoning")) == ["It would take you 14 years, and cost 205 marks."]
  expect tab.texts(css(".warning"))
    == ["Even with the gift, touring the relics wouldn’t raise the money in time."]

  tab.click("Promise")
  expect figures(tab)[1] == "29 marks" and tab.count(css(".in-debt dd")) == 0
}
