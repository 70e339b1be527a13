// What the guide says of a job that took the works into debt.
import test_tabs { css }
import ./rules/book { Book }
import ./rules/game { Move }
import ./rules/spots { Spot }
import ./rules/wishes { Wish }
import ./testing/reader { figures, open_book, open_stop, year_on }
import ./testing/scripts { lay, scripted, then }

with test_tabs

test "the guide tells of no debt if a legacy cleared it as the job ended" {
  bedrock = [lay(:porch, :bedrock), lay(:nave, :bedrock)]
  others = [lay(:crossing, :piles), lay(:choir, :rubble), lay(:lady_chapel, :rubble)]
  wish = Wish { spot: Spot { site: :porch, level: 1 }, want: :design(:stout_wall) }
  handover: List<Move> = [:seal(:work(wish), ""), :take_office, :refuse]
  book = scripted(1, [Move.take_office] + bedrock + others + handover)
  tab = open_book(book)
  expect figures(tab)[1] == "1 mark" and tab.count(css(".ledger .in-debt")) == 0

  obeyed = then(book, [lay(:porch, :stout_wall)])
  after = open_book(obeyed)
  expect year_on(after) == 1237 and figures(after)[1] == "20 marks"
  expect after.count(css(".ledger .in-debt")) == 0

  story = open_stop(obeyed, :porch).texts(css("#account-1 p"))[0]
  expect story.contains("And so Aveline did.")
  expect not story.contains("borrowed") and not story.contains("owing")
}

// Odo promises the Bishop, and spends his last 6 years on this job instead.
fn breaking_faith_by(last_job: Move) -> Book {
  bedrock = [lay(:porch, :bedrock), lay(:nave, :bedrock), lay(:crossing, :bedrock)]
  scripted(1, [Move.take_office, :promise] + bedrock + [last_job])
}

test "the guide's debt includes a gift that was taken back as the job ended" {
  book = breaking_faith_by(lay(:porch, :rose))
  expect open_book(book).texts(css(".in-debt dd")) == ["44 marks"]
  expect open_stop(book, :porch)
    .texts(css("#account-1 p"))[0]
    .contains("Odo borrowed to build it, and left the works owing 44 marks.")
}

test "a debt that comes only of a gift taken back isn't put down to the job" {
  book = breaking_faith_by(lay(:lady_chapel, :piles))
  expect open_book(book).texts(css(".in-debt dd")) == ["8 marks"]
  story = open_stop(book, :lady_chapel).texts(css("#account-0 p"))[0]
  expect story.contains("Odo began it")
  expect not story.contains("borrowed") and not story.contains("owing")
}
