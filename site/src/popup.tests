import test_tabs { css }
import ./reader { open_after }

with test_tabs

// The scissors leave a pale edge around each cut-out, which needs room too.
const edge = 2.0

test "the peak of the sky isn't cut off on a life's spread, at 1366 by 768" {
  tab = open_after([:take_office, :refuse])
  tab.set_reduced_motion(true)
  tab.resize(1366, 768)
  expect tab.bounding_box(css(".sky.band-0")).y >= tab.bounding_box(css(".stage")).y + edge
}
