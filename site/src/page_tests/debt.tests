// What the bankers lend, what the guide says of a job that took the works into debt, and what the
// ledger and the guide say of a letter that asks for it to be paid off.
import test_tabs { css }
import ../rules/book { Book }
import ../rules/game { Move }
import ../rules/spots { Spot }
import ../rules/wishes { Wish }
import ../testing/reader {
  build, duties, figures, open_after, open_book, open_stop, open_way_out, open_workshop, pick_site,
  terms, year_on,
}
import ../testing/scenes { odos_life }
import ../testing/scripts { lay, scripted, then }

with test_tabs

test "wary bankers lend nothing, and a site's heading says when it could be roofed" {
  tab = open_workshop(scripted(6, [:take_office, lay(:nave, :bedrock)]), :nave)
  expect year_on(tab) == 1192 and figures(tab)[1] == "46 marks"
  expect tab.texts(css("h3")) == ["Raise the nave"] and tab.is_disabled("Rose window")
  expect terms(tab, "Rose window", "objection") == ["Too dear. The bankers will lend you nothing."]

  build(tab, "Arcade")
  expect year_on(tab) == 1202 and figures(tab)[1] == "21 marks"
  expect tab.texts(css("h3")) == ["Raise the nave, or roof it"]
    and tab.count(css(".in-debt dd")) == 0
}

test "a debt grows when it's handed on, and the bankers won't let it pass 100 marks" {
  expect open_after(odos_life).texts(css(".in-debt dd")) == ["24 marks"]
  arrival = scripted(0, odos_life + [:seal(:spare(:nave), "")])
  expect open_book(arrival).texts(css(".news")) == ["1222. The bankers add 6 marks to the debt."]

  tab = open_workshop(then(arrival, [:take_office, lay(:choir, :piles)]), :choir)
  expect year_on(tab) == 1230
  expect tab.texts(css(".in-debt dd")) == ["49 marks"]
  expect terms(tab, "Rose window", "price") == ["12 years, 149 marks"]
  expect tab.is_disabled("Rose window")
  expect terms(tab, "Rose window", "objection")
    == ["Too dear. The bankers won’t let the debt pass 100 marks."]
  expect terms(tab, "Arcade", "price") == ["7 years, 67 marks"] and tab.is_enabled("Arcade")
}

test "the guide tells of no debt if a legacy cleared it as the job ended" {
  bedrock = [lay(:porch, :bedrock), lay(:nave, :bedrock)]
  others = [lay(:crossing, :piles), lay(:choir, :rubble), lay(:lady_chapel, :rubble)]
  wish = Wish { spot: Spot { site: :porch, level: 1 }, want: :design(:stout_wall) }
  handover: List<Move> = [:seal(:work(wish), ""), :take_office, :refuse]
  book = scripted(1, [Move.take_office] + bedrock + others + handover)
  tab = open_book(book)
  expect figures(tab)[1] == "1 mark" and tab.count(css(".ledger .in-debt")) == 0

  obeyed = then(book, [lay(:porch, :stout_wall)])
  after = open_book(obeyed)
  expect year_on(after) == 1237 and figures(after)[1] == "20 marks"
  expect after.count(css(".ledger .in-debt")) == 0

  story = open_stop(obeyed, :porch).texts(css("#account-1 p"))[0]
  expect story.contains("And so Aveline did.")
  expect not story.contains("borrowed") and not story.contains("owing")
}

// Odo promises the Bishop, and spends his last 6 years on this job instead.
fn breaking_faith_by(last_job: Move) -> Book {
  bedrock = [lay(:porch, :bedrock), lay(:nave, :bedrock), lay(:crossing, :bedrock)]
  scripted(1, [Move.take_office, :promise] + bedrock + [last_job])
}

test "the guide's debt includes a gift that was taken back as the job ended" {
  book = breaking_faith_by(lay(:porch, :rose))
  expect open_book(book).texts(css(".in-debt dd")) == ["44 marks"]
  expect open_stop(book, :porch)
    .texts(css("#account-1 p"))[0]
    .contains("Odo borrowed to build it, and left the works owing 44 marks.")
}

test "a debt that comes only of a gift taken back isn't put down to the job" {
  book = breaking_faith_by(lay(:lady_chapel, :piles))
  expect open_book(book).texts(css(".in-debt dd")) == ["8 marks"]
  story = open_stop(book, :lady_chapel).texts(css("#account-0 p"))[0]
  expect story.contains("Odo began it")
  expect not story.contains("borrowed") and not story.contains("owing")
}

// Aveline inherits a debt of 18, and the Alewife offers her 40 marks.
fn after_the_alewife_calls(moves: List<Move>) -> Book {
  odos_work = [lay(:nave, :bedrock), lay(:nave, :rose), lay(:choir, :bedrock)]
  scripted(2, [Move.take_office] + odos_work + [:seal(:repay, ""), :take_office] + moves)
}

const spending = [
  lay(:nave, :vault), lay(:porch, :bedrock), lay(:choir, :stout_wall), lay(:porch, :stout_wall),
]

fn said_at_the_way_out(book: Book) -> Text { open_way_out(book).texts(css(".remark"))[0] }

test "the guide admits that a gift cleared the debt, though it didn't last" {
  expect figures(open_book(after_the_alewife_calls([:promise])))[1] == "22 marks"

  book = after_the_alewife_calls([Move.promise] + spending)
  expect book.game().phase == :writing and book.game().purse == -98
  expect said_at_the_way_out(book)
    == "Odo’s sealed letter said, “Pay off the debt.” "
      + "Aveline was out of debt in 1222, on the Alewife’s gift, but it didn’t last."
}

test "a builder who was never out of debt never got round to it" {
  book = after_the_alewife_calls([Move.refuse] + spending)
  expect book.game().phase == :writing and book.game().purse == -98
  expect said_at_the_way_out(book)
    == "Odo’s sealed letter said, “Pay off the debt.” Aveline never got round to it."
}

test "a gift that outlasts a tour of the relics has paid off the debt" {
  book = after_the_alewife_calls([:promise, :collect])
  tab = open_book(book)
  expect tab.has_text(css(".news"), "Odo’s letter is obeyed") and figures(tab)[1] == "76 marks"
  expect said_at_the_way_out(book)
    == "Odo’s sealed letter said, “Pay off the debt.” Aveline had done it by 1226."
}

test "the reminder says that a gift doesn't count, for as long as it has left nothing owing" {
  plain = "O For Odo: pay off the debt"
  tab = open_book(after_the_alewife_calls([]))
  expect figures(tab)[1] == "18 marks" and duties(tab) == [plain]

  tab.click("Promise")
  expect figures(tab)[1] == "22 marks" and not tab.screen().contains("legacy of")
  expect duties(tab)[0]
    == "{plain}. A gift alone doesn’t count. End a job or a tour of the relics owing nothing."

  pick_site(tab, :nave)
  tab.click("Stone vault")
  expect tab.texts(css(".in-debt dd")) == ["69 marks"] and duties(tab)[0] == plain
}
