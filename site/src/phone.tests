// What a reader can see on a small screen.
import test_tabs { BrowserTab, css }
import ./reader { figures, open_book }
import ./rules/book { Book }

with test_tabs

fn open_at_size(book: Book, width: Int, height: Int) -> BrowserTab {
  tab = open_book(book)
  tab.set_reduced_motion(true)
  tab.resize(width, height)
  tab
}

// The years left, the purse and any news are inside the window, and none is behind the pop-up or
// behind another of them.
fn expect_ledger_in_view(tab: BrowserTab, height: Int) {
  var boxes = tab.bounding_boxes(css(".ledger dl > :nth-child(-n + 2) > :not(.candle)"))
  if tab.texts(css(".news")).any(it => not it.is_empty()) {
    boxes.push(tab.bounding_box(css(".news")))
  }

  // Neighbors may share an edge, give or take some rounding.
  inner = boxes.map(it => test_tabs.BoundingBox { ..it, y: it.y + 0.5, height: it.height - 1.0 })
  stage = tab.bounding_box(css(".stage"))
  for box in inner {
    expect box.y >= 0.0 and box.y + box.height <= F64(height)
    expect not box.overlaps(stage) and inner.count(other => other.overlaps(box)) == 1
  }
}

fn expect_whole_tabs(tab: BrowserTab) {
  passage = tab.bounding_box(css(".passage"))
  boxes = tab.bounding_boxes(css("[role=tab]"))
  expect boxes.size == 8 and not tab.overflows_horizontally(css(".sites, [role=tab]"))
  expect boxes.all(it => it.x >= passage.x and it.x + it.width <= passage.x + passage.width)
}

fn expect_no_sideways_scrolling(tab: BrowserTab) {
  expect not tab.overflows_horizontally(css("html"))
  expect not tab.overflows_horizontally(css(".leaf, .passage"))
}

test "on a phone, the years, the purse and the news are in view at an audience and in the workshop" {
  (width, height) = each((360, 740), (320, 640))
  tab = open_at_size(Book { seed: 1 }, width, height)
  tab.click("Take up the compasses")
  expect figures(tab)[..2] == ["42 years left", "70 marks"]
  expect_ledger_in_view(tab, height)

  tab.click("Come back later")
  expect tab.texts(css(".news")) == ["1180. The Bishop is asked to come back later."]
  expect_ledger_in_view(tab, height)

  tab.scroll_by(css(".stage"), 0.0, 2000.0)
  tab.click("Tour the relics")
  expect tab.is_visible("The Bishop calls") and figures(tab)[..2] == ["38 years left", "94 marks"]
  expect tab.texts(css(".news")) == ["1184. The relics go on tour, and bring home 24 marks."]
  expect_ledger_in_view(tab, height)
}

test "on a phone, all eight tabs are whole, and nothing scrolls sideways" {
  (width, height) = each((360, 740), (320, 640))
  tab = open_at_size(Book { seed: 1, moves: [:take_office, :put_off] }, width, height)
  expect_whole_tabs(tab)
  expect_no_sideways_scrolling(tab)
}
