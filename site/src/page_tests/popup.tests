// The pop-up: how parts are drawn and picked, and that the book fits its stage.
import test_tabs { css, role, wait }
import ../rules/book { Book }
import ../rules/builders { Builder }
import ../rules/designs { Design, Site }
import ../testing/reader { open_after, open_book }
import ../testing/samples { eventful_book, sample_book, sample_where }
import ../testing/scenes { odo_at_work, odos_life }
import ../testing/scripts { lay }
import ../testing/witness { witness_of }
import ../words/names

with test_tabs

test "pointing at an offer shows a ghost of it, and builds nothing" {
  tab = open_after(odo_at_work)
  tab.hover("Bedrock footing")
  expect tab.count(css("[data-site=choir] .ghost-part .as-bedrock")) == 1
  tab.hover(css("h2"))
  expect tab.count(css(".ghost-part")) == 0 and tab.count(css(".part")) == 0
}

test "the keyboard can choose a site, and see each offer's ghost, as the pointer can" {
  tab = open_after(odo_at_work)
  tab.press_in(role(:tab, "Choir"), "left")
  for design in [Design.rubble, Design.piles, Design.bedrock] {
    tab.focus(names.capitalized(design.label))
    expect tab.count(css("[data-site=crossing] .ghost-part .as-{design.name}")) == 1
  }
}

test "a site can be chosen by clicking the pop-up" {
  tab = open_after(odo_at_work + [lay(:nave, :rubble)])
  tab.click(css(".footprint[data-site=porch] .plot"))
  expect tab.texts(css("h3")) == ["Lay a footing for the porch"]
  tab.click(css("[data-site=nave] .part"))
  expect tab.texts(css("h3")) == ["Raise the nave"]
}

test "each part is drawn on top of the one that carries it" {
  tab = open_after(odos_life)
  wait(3s)
  footing = tab.bounding_box(css("[data-site=nave] .as-bedrock > .masonry"))
  wall = tab.bounding_box(css("[data-site=nave] g:nth-child(2) > .part .as-arcade > .masonry"))
  expect (wall.y + wall.height - footing.y).abs() < 2.0
}

// A whole game in which this builder finishes another's part as it was drawn.
fn book_with_seam(finisher: Builder) -> Book {
  sample_where((_, witness) => witness.standing().any(work => {
    work.finished?.builder == finisher and work.begun.builder != finisher and work.reuse is none
  }))
}

// The guide tells visitors that they can tell who built a part by its stone.
test "each part of a whole game is drawn in the stone of those who worked on it" {
  set_time_limit(120s)

  // Odo has nobody's work to finish.
  finisher = each(Builder.all)
  book = if finisher == :odo { eventful_book() } else { book_with_seam(finisher) }
  seen = witness_of(book)
  tab = open_book(book)
  for site in Site.all {
    for set in seen.against(site) {
      stone = ".by-{set.begun.builder.name}.as-{set.design.name}"
      expect tab.count(css("[data-site={site.name}] .part > {stone}")) == 1
    }

    for level, work in seen.on(site) {
      part = "[data-site={site.name}] g:nth-child({level + 1}) > .part"
      first = ".work.by-{work.begun.builder.name}.as-{work.design.name}"
      if work.finished?.builder == work.begun.builder {
        expect tab.count(css("{part} > {first}")) == 1
        continue
      }

      above = if work.reuse is some(reuse) {
        ".reuse.as-{reuse.name}"
      } else if work.finished is some(end) {
        ".work.by-{end.builder.name}.as-{work.design.name}"
      } else {
        "g > .scaffolding"
      }

      expect tab.count(css("{part} > .stump > {first}")) == 1
      expect tab.count(css("{part} > {above}")) == 1
    }
  }
}

// The scissors leave a pale edge around each cut-out, which needs room too.
const edge = 2.0

test "the peak of the sky isn't cut off on a life's spread, at 1366 by 768" {
  tab = open_after([:take_office, :refuse])
  tab.set_reduced_motion(true)
  tab.resize(1366, 768)
  expect tab.bounding_box(css(".sky.band-0")).y >= tab.bounding_box(css(".stage")).y + edge
}

test "on each kind of spread and any shape of screen, the whole book is on its stage" {
  set_time_limit(120s)
  tab = open_book(sample_book(1))
  tab.set_reduced_motion(true)
  tab.click(each("Title page", "VII. Lucia da Siena", "Tour"))
  for (width, height) in [
    (1366, 768), (1920, 1080), (1920, 640), (1024, 768), (844, 390), (360, 740),
  ] {
    tab.resize(width, height)
    stage = tab.bounding_box(css(".stage"))
    margin = edge * min(stage.height / 500.0, 1.0)
    for piece in tab.bounding_boxes(css(".cut-out > svg > *, .board-edge, .flap")) {
      expect piece.y >= stage.y + margin and piece.y + piece.height <= stage.y + stage.height
      expect piece.x >= stage.x and piece.x + piece.width <= stage.x + stage.width
    }
  }
}
