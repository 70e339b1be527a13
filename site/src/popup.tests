import test_tabs { css }
import ./testing/reader { open_after, open_book }
import ./testing/samples { sample_book }

with test_tabs

// The scissors leave a pale edge around each cut-out, which needs room too.
const edge = 2.0

test "the peak of the sky isn't cut off on a life's spread, at 1366 by 768" {
  tab = open_after([:take_office, :refuse])
  tab.set_reduced_motion(true)
  tab.resize(1366, 768)
  expect tab.bounding_box(css(".sky.band-0")).y >= tab.bounding_box(css(".stage")).y + edge
}

test "on each kind of spread and any shape of screen, the whole book is on its stage" {
  set_time_limit(120s)
  tab = open_book(sample_book(1))
  tab.set_reduced_motion(true)
  tab.click(each("Title page", "VII. Lucia da Siena", "Tour"))
  for (width, height) in [
    (1366, 768), (1920, 1080), (1920, 640), (1024, 768), (844, 390), (360, 740),
  ] {
    tab.resize(width, height)
    stage = tab.bounding_box(css(".stage"))
    margin = edge * min(stage.height / 500.0, 1.0)
    for piece in tab.bounding_boxes(css(".cut-out > svg > *, .board-edge, .flap")) {
      expect piece.y >= stage.y + margin and piece.y + piece.height <= stage.y + stage.height
      expect piece.x >= stage.x and piece.x + piece.width <= stage.x + stage.width
    }
  }
}
