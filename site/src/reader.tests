// What the page tests share.
import json
import test_tabs { BrowserTab, css, open_blank_tab, role }
import ./rules/book { Book }
import ./rules/designs { Site }
import ./rules/estimates { Job }
import ./rules/game { Game, Move, Seed }
import ./rules/helpers { idle_to_the_tour, idle_until, lay, scripted }
import ./rules/spots { Spot }
import ./rules/wishes { Wish }
import ./rules/witness { Work }
import ./words/names { capitalized, order, with_article }

pub const storage_key = "seven-master-builders"

fn open_saved(saved: Str) -> BrowserTab {
  tab = open_blank_tab()
  tab.store(:local, storage_key, "\{\"book\":{saved}}")
  tab.visit("/")
  tab
}

pub fn open_book(book: Book) -> BrowserTab {
  open_saved(`{"stet_version":2,` + json.encode(book)[1..])
}

// Opens a book that the first edition saved.
pub fn open_old_book(seed: Seed, moves: List<Move>) -> BrowserTab {
  open_saved(json.encode(Book { seed, moves }).replace(`,"old_moves":0`, ""))
}

// Opens the workshop at this site, once any patron who is waiting has been refused.
pub fn open_workshop(book: Book, site: Site) -> BrowserTab {
  tab = open_book(idle_until(book, game => game.phase == :working))
  tab.click(role(:tab, capitalized(site.label)))
  tab
}

// Idles to the end of the book, and follows the guide to this site.
pub fn open_stop(book: Book, site: Site) -> BrowserTab {
  tab = open_book(idle_to_the_tour(book))
  for _ in 0..=Int(site) { tab.click(css("footer .primary")) }
  tab
}

// Takes a job by its button, and refuses any patron who calls after it.
pub fn build(tab: BrowserTab, title: Str) {
  tab.click(title)
  if tab.is_visible("Refuse") { tab.click("Refuse") }
}

// The label of the job's button, when its site is chosen.
pub fn job_title(game: Game, site: Site, job: Job) -> Text {
  capitalized(match job {
    :begin(design) => design.label
    :resume => "finish it"
    :reuse(reuse) => reuse.label
    :buttress => game.cathedral.stack(site).next_buttresses()?.label else panic("none may be built")
  })
}

// Makes the move by its buttons. `game` is as it stands on the page.
pub fn make_move(tab: BrowserTab, game: Game, move: Move) {
  match move {
    :take_office => {
      if tab.is_visible("Break the seal") { tab.click("Break the seal") }
      tab.click("Take up the compasses")
    }
    :promise => tab.click("Promise")
    :refuse => tab.click("Refuse")
    :put_off => tab.click("Come back later")
    :collect => tab.click("Tour the relics")
    :work(site, job) => {
      tab.click(role(:tab, capitalized(site.label)))
      tab.click(job_title(game, site, job))
    }
    :seal(instruction, _) => {
      tab.click("{capitalized(order(instruction, game.cathedral, speaker: game.now.builder))}.")
      tab.click("Seal it, and turn the page")
    }
  }
}

// The titles of the jobs that are on offer, whether or not they could be taken.
pub fn offered(tab: BrowserTab) -> List<Text> {
  tab.texts(css(".offer > strong")).map(it => it.replace(" loved", "").replace(" loathed", ""))
}

// The texts of this class in one job's offer.
pub fn terms(tab: BrowserTab, title: Str, class: Str) -> List<Text> {
  tab.texts(css("[aria-label='{title}'] .{class}"))
}

// With seed 0, Odo has the floods and Aveline has the quarry feud.
pub fn open_after(moves: List<Move>) -> BrowserTab { open_book(Book { seed: 0, moves }) }

// The years left, the purse or the debt, the offerings and the wonder.
pub fn figures(tab: BrowserTab) -> List<Text> { tab.texts(css(".ledger dd:not(.candle)")) }

// A line of the register credits whoever began the work, so it has to say what they chose to begin.
pub fn registered_as(work: Work) -> Text {
  name = if work.reuse is some(reuse) {
    "{capitalized(reuse.label)}, begun as {with_article(work.design.label)}"
  } else {
    capitalized(work.design.label)
  }

  by = work.taken_down else return name
  "{name}, taken down by {by.builder.full_name} in {by.year}"
}

// Odo's whole life. He leaves 40% of a dome on the nave, and a debt of 24 marks.
pub const odos_life: List<Move> = [
  :take_office,
  :refuse,
  :work(:nave, :begin(:bedrock)),
  :work(:nave, :begin(:arcade)),
  :refuse,
  :work(:nave, :begin(:arcade)),
  :work(:nave, :begin(:dome)),
]

// Odo begins a wall of glass in the nave, which he loathes, and asks that it be put to a new use.
// Aveline has no head for heights, and these are her moves.
pub fn after_the_wall_of_glass(moves: List<Move>) -> Book {
  odos_work = [lay(:nave, :bedrock), lay(:nave, :rose), lay(:nave, :glass_wall)]
  wish = Wish { spot: Spot { site: :nave, level: 2 }, want: :new_use }
  scripted(2, [Move.take_office] + odos_work + [:seal(:work(wish), ""), :take_office] + moves)
}
