// Opening a book in a browser, and using and reading the page as a reader would.
import json
import test_tabs { BrowserTab, css, open_blank_tab, role, wait }
import ../rules/book { Book }
import ../rules/builders { Builder }
import ../rules/designs { Site }
import ../rules/estimates { Job }
import ../rules/game { Game, Move, Seed }
import ../words/names { capitalized, order, with_article }
import ./scripts { idle_to_the_tour, idle_until, scripted }
import ./witness { Work }

pub const storage_key = "seven-master-builders"

fn open_saved(saved: Str) -> BrowserTab {
  tab = open_blank_tab()
  tab.store(:local, storage_key, "\{\"book\":{saved}}")
  tab.visit("/")
  tab
}

pub fn open_book(book: Book) -> BrowserTab {
  open_saved(`{"stet_version":2,` + json.encode(book)[1..])
}

// With seed 0, Odo has the floods and Aveline has the quarry feud.
pub fn open_after(moves: List<Move>) -> BrowserTab { open_book(scripted(0, moves)) }

// Opens a book that the first edition saved.
pub fn open_old_book(seed: Seed, moves: List<Move>) -> BrowserTab {
  open_saved(json.encode(Book { seed, moves }).replace(`,"old_moves":0`, ""))
}

// Opens the workshop at this site, once any patron who is waiting has been refused.
pub fn open_workshop(book: Book, site: Site) -> BrowserTab {
  tab = open_book(idle_until(book, game => game.phase == :working))
  pick_site(tab, site)
  tab
}

// Follows the guide to the next stop of the tour.
pub fn walk_on(tab: BrowserTab) { tab.click(css("footer .primary")) }

// Follows the guide from the first stop to the last.
pub fn walk_to_the_way_out(tab: BrowserTab) {
  for _ in 0..=Site.all.size { walk_on(tab) }
}

// Idles to the end of the book, and follows the guide to this site.
pub fn open_stop(book: Book, site: Site) -> BrowserTab {
  tab = open_book(idle_to_the_tour(book))
  for _ in 0..=Int(site) { walk_on(tab) }
  tab
}

pub fn open_way_out(book: Book) -> BrowserTab {
  tab = open_book(idle_to_the_tour(book))
  walk_to_the_way_out(tab)
  tab
}

// Lets the pop-up come to rest on a laptop's screen, so that it can be measured.
pub fn hold_still(tab: BrowserTab) {
  tab.set_reduced_motion(true)
  tab.resize(1366, 768)
  wait(3s)
}

pub fn pick_site(tab: BrowserTab, site: Site) { tab.click(role(:tab, capitalized(site.label))) }

// Takes a job by its button, and refuses any patron who calls after it.
pub fn build(tab: BrowserTab, title: Str) {
  tab.click(title)
  if tab.is_visible("Refuse") { tab.click("Refuse") }
}

// The label of the job's button, when its site is chosen.
pub fn job_title(game: Game, site: Site, job: Job) -> Text {
  capitalized(match job {
    :begin(design) => design.label
    :resume => "finish it"
    :reuse(reuse) => reuse.label
    :buttress => game.cathedral.stack(site).next_buttresses()?.label else panic("none may be built")
  })
}

// Makes the move by its buttons. `game` is as it stands on the page.
pub fn make_move(tab: BrowserTab, game: Game, move: Move) {
  match move {
    :take_office => {
      if tab.is_visible("Break the seal") { tab.click("Break the seal") }
      tab.click("Take up the compasses")
    }
    :promise => tab.click("Promise")
    :refuse => tab.click("Refuse")
    :put_off => tab.click("Come back later")
    :collect => tab.click("Tour the relics")
    :work(site, job) => {
      pick_site(tab, site)
      tab.click(job_title(game, site, job))
    }
    :seal(instruction, _) => {
      tab.click("{capitalized(order(instruction, game.cathedral, speaker: game.now.builder))}.")
      tab.click("Seal it, and turn the page")
    }
  }
}

// The titles of the jobs that are on offer, whether or not they could be taken.
pub fn offered(tab: BrowserTab) -> List<Text> {
  tab.texts(css(".offer > strong")).map(it => it.replace(" loved", "").replace(" loathed", ""))
}

// The texts of this class in one job's offer.
pub fn terms(tab: BrowserTab, title: Str, class: Str) -> List<Text> {
  tab.texts(css("[aria-label='{title}'] .{class}"))
}

// The years left, the purse or the debt, the offerings and the wonder.
pub fn figures(tab: BrowserTab) -> List<Text> { tab.texts(css(".ledger dd:not(.candle)")) }

pub fn year_on(tab: BrowserTab) -> Int {
  [label] = tab.texts(css(".calendar dt")) else panic("the page has no calendar")
  label.strip_prefix("Year ")?.to_int() else panic("that's no year")
}

// The year, and the purse or the debt.
pub fn year_and_purse(tab: BrowserTab) -> (Int, Text) { (year_on(tab), figures(tab)[1]) }

// The letter, the promises and any waiting patron, as the ledger lists them.
pub fn duties(tab: BrowserTab) -> List<Text> { tab.texts(css(".duties li")) }

// The six cells of each of the register's lines.
pub fn register_rows(tab: BrowserTab) -> List<List<Text>> {
  cells = tab.texts(css("tbody tr:has(td:nth-child(6)) td"))
  var rows = List<List<Text>>()
  for row in cells.chunks(6) { rows.push(row) }
  rows
}

// A line of the register credits whoever began the work, so it has to say what they chose to begin.
pub fn registered_as(work: Work) -> Text {
  name = if work.reuse is some(reuse) {
    "{capitalized(reuse.label)}, begun as {with_article(work.design.label)}"
  } else {
    capitalized(work.design.label)
  }

  by = work.taken_down else return name
  "{name}, taken down by {by.builder.full_name} in {by.year}"
}

// Each year in the text, with the builder whom a reader would give it to: whoever was named last.
pub fn credits_in(text: Str) -> List<(Builder, Int)> {
  var found = List<(Builder, Int)>(), named: Builder? = none
  for word in text.replace("–", " ").words() {
    named = Builder.all.first_where(it => word.starts_with(it.first_name)) else named
    year = word.first_bytes(4).to_int() else continue
    found.push((named else panic("the year is nobody's"), year))
  }

  found
}
