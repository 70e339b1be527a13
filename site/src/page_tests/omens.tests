// What a job or a tour of the relics says that it would mean for patrons and for the letter.
import test_tabs { BrowserTab, css }
import ../rules/book { Book }
import ../rules/game { Game, Move }
import ../rules/omens { foreseen }
import ../rules/spots { Spot }
import ../rules/wishes { Wish }
import ../testing/reader {
  duties, figures, job_title, offered, open_after, open_book, open_workshop, pick_site, terms,
  year_and_purse, year_on,
}
import ../testing/samples { all_samples, first_turn, legal_moves }
import ../testing/scenes { first_call }
import ../testing/scripts { idle_to_the_letter, lay, scripted, then, tours }
import ../testing/witness { witness_of }

with test_tabs

const tour = "Tour the relics"

fn omens(tab: BrowserTab, title: Str) -> List<Text> { terms(tab, title, "omen") }

test "an offer says when it would keep a promise, and then it does" {
  tab = open_after([:take_office, :promise])
  expect omens(tab, "Rubble footing") == ["Keeps your promise to the Bishop"]
  tab.click("Rubble footing")
  expect duties(tab).is_empty()
  expect figures(tab) == ["33 years left", "102 marks", "3 a year", "2"]
}

test "a job or a tour warns that it leaves too few years for a promise, which breaks no sooner" {
  too_few = "Leaves too few years to keep your promise to the Bishop"
  breaks = "Breaks your promise to the Bishop: −25 marks"
  moves = [Move.take_office, :promise] + tours(6) + [lay(:porch, :bedrock)]
  tab = open_workshop(scripted(1, moves), :choir)
  expect year_on(tab) == 1216 and figures(tab)[0] == "6 years left"
  expect omens(tab, "Rubble footing") == ["Keeps your promise to the Bishop"]

  pick_site(tab, :nave)
  expect omens(tab, "Rubble footing") == [too_few] and omens(tab, tour) == [too_few]
  expect omens(tab, "Piled footing") == ["You’ll live to build, and pay for, only 70%", breaks]

  tab.click("Rubble footing")
  expect year_on(tab) == 1221 and figures(tab)[1] == "210 marks"
  expect duties(tab) == ["For the Bishop: lay a footing for the choir"]
  expect omens(tab, tour) == [breaks]

  tab.click(tour)
  expect figures(tab)[..2] == ["0 years left", "191 marks"]
}

test "a job or a tour warns that it leaves too few years for a letter, unless it's too late already" {
  too_few = "Leaves too few years to obey Odo’s letter"
  odo_writes = idle_to_the_letter(scripted(1, [:take_office, lay(:nave, :rubble)]))
  wish = Wish { spot: Spot { site: :nave, level: 1 }, want: :design(:stout_wall) }
  tab = open_workshop(then(odo_writes, [:seal(:work(wish), "")]), :nave)
  expect terms(tab, "Stout wall", "price")[0].starts_with("15 years")
  for _ in 0..7 {
    expect omens(tab, tour).is_empty()
    tab.click(tour)
    if tab.is_visible("Refuse") { tab.click("Refuse") }
  }

  pick_site(tab, :porch)
  expect year_on(tab) == 1250 and figures(tab)[0] == "17 years left"
  expect omens(tab, tour) == [too_few] and omens(tab, "Rubble footing") == [too_few]

  tab.click(tour)
  expect year_on(tab) == 1254 and duties(tab) == ["O For Odo: give the nave a stout wall"]
  expect omens(tab, tour).is_empty() and omens(tab, "Rubble footing").is_empty()
}

test "a job warns that it would do what a patron is waiting for, and the news says that they're gone" {
  tab = open_book(then(first_call, [:put_off]))
  footings = ["Rubble footing", "Piled footing", "Bedrock footing"]
  pick_site(tab, :porch)
  expect offered(tab) == footings.map(it => Text(it)) and tab.count(css(".omen")) == 0

  pick_site(tab, :choir)
  for title in footings {
    expect omens(tab, title) == ["The Bishop won’t come back: no gift or shield"]
  }

  expect omens(tab, tour).is_empty()

  tab.click("Rubble footing")
  if each(false, true) { tab.reload() }
  expect year_and_purse(tab) == (1185, "65 marks") and figures(tab)[3] == "0"
  expect tab.texts(css(".news"))
    == ["1185. The rubble footing for the choir is finished. The Bishop doesn’t come back."]
}

test "a tour warns that it would leave too few years for a waiting patron" {
  tab = open_book(then(first_call, tours(3) + [lay(:nave, :bedrock)]))
  expect year_on(tab) == 1204 and figures(tab)[0] == "18 years left"
  expect tab.is_visible("Promise, and take 70 marks")
  expect tab.texts(css(".reckoning"))[0].starts_with("It would take you 15 years")

  tab.click("Come back later")
  expect duties(tab) == ["The Abbess is waiting: give the nave a wall of glass"]
  expect omens(tab, tour) == ["The Abbess won’t come back: no gift or shield"]

  tab.click("Tour the relics")
  expect year_and_purse(tab) == (1208, "142 marks")
  expect tab.texts(css(".news"))
    == ["1208. The relics go on tour, and bring home 24 marks. The Abbess doesn’t come back."]
}

// The last sample game in which a tour, or else a job, should say this, up to just before that.
fn about_to_say(phrase: Str, by_tour: Bool) -> Book {
  first_turn(all_samples.reversed(), turn => {
    is_wanted = if by_tour { turn.move == :collect } else { turn.move is :work(_, _) }
    is_wanted and foreseen(turn.game, turn.witness, turn.move).any(it => it.contains(phrase))
  })
}

// Turns to the move's button, and leaves out what it says about the building itself.
fn said_of(tab: BrowserTab, game: Game, move: Move) -> List<Text> {
  :work(site, job) = move else return omens(tab, tour).sorted()
  pick_site(tab, site)
  title = job_title(game, site, job)
  omens(tab, title).filter(it => not it.contains("roofed") and not it.contains("live to")).sorted()
}

test "wherever any omen is due, each job and the tour show just what the witness foresees" {
  set_time_limit(120s)
  phrase =
    each("Keeps", "Breaks", "Obeys", "Forfeits", "years to keep", "years to obey", "come back")

  // No tour keeps a promise.
  book = about_to_say(phrase, each(false, true) and phrase != "Keeps")
  (game, witness) = (book.game(), witness_of(book))
  tab = open_book(book)
  for move in legal_moves(game) {
    expect said_of(tab, game, move) == foreseen(game, witness, move)
  }
}
