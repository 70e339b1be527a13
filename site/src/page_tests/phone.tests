// What a reader can see on a small screen.
import test_tabs { BoundingBox, BrowserTab, css }
import ../rules/book { Book }
import ../rules/designs { Site }
import ../rules/game { Game }
import ../rules/offers { tour_omens }
import ../testing/reader { figures, make_move, open_book, pick_site }
import ../testing/samples { sample_book, turn_with_most }
import ../words/news

with test_tabs

fn open_at_size(book: Book, width: Int, height: Int) -> BrowserTab {
  tab = open_book(book)
  tab.set_reduced_motion(true)
  tab.resize(width, height)
  tab
}

// The years left, the purse and any news are inside the window, and none is behind the pop-up or
// behind another of them.
fn expect_ledger_in_view(tab: BrowserTab, height: Int) {
  var boxes = tab.bounding_boxes(css(".ledger dl > :nth-child(-n + 2) > :not(.candle)"))
  if tab.texts(css(".news")).any(it => not it.is_empty()) {
    boxes.push(tab.bounding_box(css(".news")))
  }

  // Neighbors may share an edge, give or take some rounding.
  inner = boxes.map(it => BoundingBox { ..it, y: it.y + 0.5, height: it.height - 1.0 })
  stage = tab.bounding_box(css(".stage"))
  for box in inner {
    expect box.y >= 0.0 and box.y + box.height <= F64(height)
    expect not box.overlaps(stage) and inner.count(other => other.overlaps(box)) == 1
  }
}

fn expect_whole_tabs(tab: BrowserTab) {
  passage = tab.bounding_box(css(".passage"))
  boxes = tab.bounding_boxes(css("[role=tab]"))
  expect boxes.size == 8 and not tab.overflows_horizontally(css(".sites, [role=tab]"))
  expect boxes.all(it => it.x >= passage.x and it.x + it.width <= passage.x + passage.width)
}

fn expect_no_sideways_scrolling(tab: BrowserTab) {
  expect not tab.overflows_horizontally(css("html"))
  expect not tab.overflows_horizontally(css(".leaf, .passage, .site-panel, .offer"))
}

test "on a phone, the years, the purse and the news are in view at an audience and in the workshop" {
  (width, height) = each((360, 740), (320, 640))
  tab = open_at_size(Book { seed: 1 }, width, height)
  tab.click("Take up the compasses")
  expect figures(tab)[..2] == ["42 years left", "70 marks"]
  expect_ledger_in_view(tab, height)

  tab.click("Come back later")
  expect tab.texts(css(".news")) == ["1180. The Bishop is asked to come back later."]
  expect_ledger_in_view(tab, height)

  tab.scroll_by(css(".stage"), 0.0, 2000.0)
  tab.click("Tour the relics")
  expect tab.is_visible("The Bishop calls") and figures(tab)[..2] == ["38 years left", "94 marks"]
  expect tab.texts(css(".news")) == ["1184. The relics go on tour, and bring home 24 marks."]
  expect_ledger_in_view(tab, height)
}

test "on a phone, all eight tabs are whole, and nothing scrolls sideways" {
  (width, height) = each((360, 740), (320, 640))
  tab = open_at_size(Book { seed: 1, moves: [:take_office, :put_off] }, width, height)
  expect_whole_tabs(tab)
  expect_no_sideways_scrolling(tab)
}

// The start of an audience or of the workshop is in the window, and nothing lies over it.
fn expect_start_in_view(tab: BrowserTab, height: Int) {
  start = tab.bounding_box(css(".patron, .sites"))
  expect start.y >= 0.0 and start.y + start.height <= F64(height)
  expect not tab.bounding_boxes(css(".stage, .ledger dl, .news")).any(it => it.overlaps(start))
}

const screens = [(320, 640), (360, 740), (768, 1024), (740, 360), (915, 412)]

test "on any small screen, the ledger and the news are in view after every move of a life" {
  set_time_limit(120s)
  (width, height) = each(screens)
  book = sample_book(200)
  tab = open_at_size(Book { seed: book.seed }, width, height)
  var game = Game(book.seed)
  for move in book.moves {
    make_move(tab, game, move)
    was_working = game.phase == :working
    game.play(move)
    expect_ledger_in_view(tab, height)
    if game.phase is :audience(_) or (game.phase == :working and not was_working) {
      expect_start_in_view(tab, height)
    }

    if game.now.builder == :aveline { break }
  }
}

test "even the longest news is in view on the smallest phone, and leaves room for the audience" {
  set_time_limit(120s)
  book = turn_with_most(game => {
    if game.phase is not :audience(_) { return 0 }
    entries = game.annals.filter(entry => entry.by == game.now)
    entries.filter_map(entry => news.report(entry, game.cathedral)).sum(report => report.size)
  })

  before = Book { ..book, moves: book.moves[..book.moves.size - 1] }
  tab = open_at_size(before, 320, 640)
  make_move(tab, before.game(), book.moves[before.moves.size])
  expect tab.texts(css(".news"))[0].size > 150
  expect_ledger_in_view(tab, 640)
  expect_start_in_view(tab, 640)
}

const widths = [320, 340, 360, 390, 600, 860, 861, 1024, 1366]

test "from 320 pixels up, the fullest workshops have whole tabs and don't scroll sideways" {
  set_time_limit(120s)
  measure = each("parts", "omens", "figures")
  tab = open_book(turn_with_most(game => {
    if game.phase != :working { return 0 }
    match measure {
      "parts" => game.cathedral.standing_parts().size
      "omens" => tour_omens(game).sum(omen => news.forecast(omen).size)
      else => "{game.years_left()}{game.purse.abs()}{game.offerings()}{game.wonder()}".size
    }
  }))

  tab.set_reduced_motion(true)
  for width in widths {
    tab.resize(width, 640)
    expect_whole_tabs(tab)
    expect not tab.overflows_horizontally(css(".ledger dl, footer button"))
    for site in if width == 320 { Site.all[..] } else { [Site.crossing][..] } {
      pick_site(tab, site)
      expect_no_sideways_scrolling(tab)
    }
  }
}

test "from 320 pixels up, no kind of leaf scrolls sideways" {
  set_time_limit(120s)
  book = sample_book(1)
  last_job = book.moves.find_last_where(it => it is :work(_, _)) else panic("nothing was built")
  last_arrival = book.moves.find_last_where(it => it == :take_office) else panic("nobody came")
  (count, button) = each(
    (0, "Title page"),
    (0, "I. Odo of Caen"),
    (1, "I. Odo of Caen"),
    (last_arrival, "Break the seal"),
    (last_job, "VII. Lucia da Siena"),
    (book.moves.size - 1, "VII. Lucia da Siena"),
    (book.moves.size, "VI. Joan Wynford"),
    (book.moves.size, "Tour"),
    (book.moves.size, "On to the north tower"),
  )

  tab = open_at_size(Book { ..book, moves: book.moves[..count] }, 360, 740)
  tab.click(button)
  expect_no_sideways_scrolling(tab)
  for width in widths {
    tab.resize(width, 640)
    expect_no_sideways_scrolling(tab)
  }
}
