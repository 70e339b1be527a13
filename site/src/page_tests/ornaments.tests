// Shields and gargoyles: where they go, that each has its own place, and clicking on them.
import test_tabs { BrowserTab, css }
import ../rules/book { Book }
import ../rules/builders { Builder }
import ../rules/designs { Design, Site }
import ../rules/game { Move }
import ../testing/reader { hold_still, open_after, open_book, open_stop, open_workshop, walk_on }
import ../testing/samples { sample_book, sample_where }
import ../testing/scenes { odo_at_work }
import ../testing/scripts { idle_until, lay, scripted, then }
import ../testing/witness { Note, Work, witness_of }

with test_tabs

test "a kept promise hangs a shield on the part that kept it" {
  tab = open_after([:take_office, :promise])
  expect tab.count(css(".site .shield")) == 0
  tab.click("Rubble footing")
  expect tab.count(css("[data-site=choir] .shield.arms-bishop")) == 1
}

test "a refused patron is carved on the next wall that's finished, once" {
  tab = open_after(odo_at_work + [lay(:choir, :rubble)])
  expect tab.count(css(".gargoyle")) == 0
  tab.click("Stout wall")
  tab.click("Timber roof")
  expect tab.count(css(".gargoyle")) == 1
  expect tab.count(css("[data-site=choir] .gargoyle.arms-bishop")) == 1
}

// Idles until the book's last patron has called, and been refused.
fn to_the_last_refusal(book: Book) -> Book {
  idle_until(
    book,
    game => game.now.builder == :lucia and game.now.year > 1458 and game.phase == :working,
  )
}

test "the guide tells of 14 gargoyles on one part, and all 14 caps show" {
  lucia_arrives = idle_until(Book { seed: 1 }, game => game.now.builder == :lucia)
  waited = to_the_last_refusal(then(lucia_arrives, [:take_office, lay(:porch, :rubble)]))
  expect waited.game().now.year == 1462

  tab = open_stop(then(waited, [lay(:porch, :arcade)]), :porch)
  hold_still(tab)
  expect tab.texts(css("#account-1 p"))[0].split_text("The gargoyle is").list().size == 14 + 1
  caps = tab.bounding_boxes(css("[data-site=porch] .gargoyle .cap"))
  expect caps.size == 14
  expect caps.count(cap => caps.count(other => other.overlaps(cap)) == 1) == 14
}

// No gargoyle or shield on the site touches another, even one that's on the part above or below.
fn expect_own_places(tab: BrowserTab, site: Site) {
  carvings = css("[data-site={site.name}] :is(.gargoyle, .shield)")
  if tab.count(carvings) == 0 { return }
  boxes = tab.bounding_boxes(carvings)
  expect boxes.count(box => boxes.count(other => other.overlaps(box)) > 1) == 0
}

// Every patron is refused, and the only work is on this site. One builder raises its walls, and
// Lucia adds a battlement, which is the lowest of the roofs.
fn crowded(site: Site, raiser: Builder) -> Book {
  arrival = idle_until(Book { seed: 1 }, game => game.now.builder == raiser)
  walls = List.filled(site.fewest_storeys, lay(site, :arcade))
  raised = then(arrival, [Move.take_office, lay(site, :piles)] + walls)
  then(to_the_last_refusal(raised), [lay(site, :battlement)])
}

test "however the 14 gargoyles are shared between a wall and a roof, each has its own place" {
  set_time_limit(120s)
  site = each(Site.porch, Site.north_tower, Site.nave)
  tab = open_stop(crowded(site, each(Builder.odo, Builder.margery, Builder.joan)), site)
  hold_still(tab)
  expect tab.count(css("[data-site={site.name}] .gargoyle")) == 14
  expect_own_places(tab, site)
}

test "each gargoyle and shield of a whole game has its own place" {
  set_time_limit(120s)
  tab = open_book(sample_book(each(0..4)))
  tab.set_reduced_motion(true)
  for site in Site.all { expect_own_places(tab, site) }
}

// Clicks whatever is at the middle of the target's nth match, as a reader would. The book leans
// toward the pointer, which has to follow it.
fn click_at(tab: BrowserTab, target: Str, nth: Size) {
  stage = tab.bounding_box(css(".stage"))
  for _ in 0..3 {
    box = tab.bounding_boxes(target)[nth]
    tab.point_at(
      css(".stage"),
      box.x + box.width / 2.0 - stage.x,
      box.y + box.height / 2.0 - stage.y,
    )
  }

  tab.pointer_down()
  tab.pointer_up()
}

// The gargoyle on the porch's spire sticks out in front of the nave.
fn with_overhang() -> Book {
  nave = [lay(:nave, :rubble), lay(:nave, :stout_wall)]
  porch = [lay(:porch, :piles), lay(:porch, :stout_wall), lay(:porch, :spire)]
  scripted(1, [Move.take_office] + nave + porch)
}

test "a click on the cap or the eye of a gargoyle that overhangs asks about the part that it's on" {
  tab = open_stop(with_overhang(), :porch)
  hold_still(tab)
  click_at(tab, css("[data-site=porch] .gargoyle {each(".cap", "circle")}"), 0)
  expect tab.texts(css("h2")) == ["The porch"] and tab.texts(css(".account.lit h3")) == ["Spire"]
}

// The notes of the part's shields or of its gargoyles, whichever has this bit.
fn carvings_on(work: Work, bit: Str) -> List<Note> {
  is_shield = bit.starts_with(".shield")
  work.notes.filter(it => if is_shield { it.deed is :kept(_) } else { it.deed is :refused(_) })
}

test "a click on any ornament of a whole game lights the story of the part where the witness saw it" {
  set_time_limit(120s)

  // The game has such an ornament on this design, or else one that was moved off a lost roof.
  (bit, design) = each<(Str, Design?)>(
    (".gargoyle .cap", :spire),
    (".gargoyle circle", :dome),
    (".gargoyle .cap", none),
    (".shield .field", :spire),
    (".shield .field", :rubble),
  )

  book = sample_where((_, witness) => witness.standing().any(work => {
    carvings_on(work, bit).any(it => {
      if design is none { it.moved_from is not none } else { design == work.design }
    })
  }))

  (seen, tab) = (witness_of(book), open_stop(book, :north_tower))
  hold_still(tab)
  for site in Site.all {
    hosts = seen.on(site).flat_map(work => List.filled(carvings_on(work, bit).size, work))
    target = css("[data-site={site.name}] {bit}")
    expect tab.count(target) == hosts.size
    for nth, host in hosts {
      click_at(tab, target, nth)
      place = seen.all_on(site).find(host) else panic("the witness lost a part")
      expect tab.texts(css("h2")) == ["The {site.label}"]
      expect tab.count(css(".account:nth-child({place + 1}).lit")) == 1
    }

    walk_on(tab)
  }
}

test "in the workshop, a click on a gargoyle that overhangs chooses its site" {
  tab = open_workshop(with_overhang(), :choir)
  tab.set_reduced_motion(true)
  click_at(tab, css("[data-site=porch] .gargoyle .cap"), 0)
  expect tab.texts(css("[role=tab][aria-selected=true]")) == ["Porch"]
}
