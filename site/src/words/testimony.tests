// Whatever the guide or a patron says of a person, a year or a sum is checked against a witness,
// over whole games. Each phrase here ties a name to what that person did, and leaves the jokes out.
import ../rules/book { Book }
import ../rules/builders { Builder }
import ../rules/designs { Design, Site }
import ../rules/game { Game }
import ../rules/letters { Letter }
import ../rules/patrons { Patron, Request }
import ../rules/survey
import ../rules/wishes { Wish }
import ../testing/reader { credits_in }
import ../testing/samples { sample_book, sample_count, sample_where, with_exact_rescue }
import ../testing/witness {
  Note, Witness, Work, fits, load_on, site_of, watch, weakest, witness_of,
}
import ./guide
import ./lives
import ./names { capitalized, marks, with_article }
import ./news
import ./stories { stone }

// The text has each of the phrases, and outside them it has no name, no stone and no number.
fn expect_only(text: Str, phrases: [Text]) {
  var rest = Text(text)
  for phrase in phrases.sorted_by(it => -it.size) {
    expect rest.contains(phrase)
    (before, after) = rest.cut_text(phrase)
    rest = "{before}…{after else ""}"
  }

  for builder in Builder.all {
    expect not rest.contains(builder.first_name) and not rest.contains(stone(builder))
  }

  for patron in Patron.all { expect not rest.contains(patron.title) }
  expect not rest.bytes.any(byte => byte.is_digit())
}

fn finisher(work: Work) -> Str {
  work.finished?.builder.first_name else panic("it was never finished")
}

// Such as "Odo’s arcade", or "Aveline’s alehouse" once she has made one of it.
fn called(work: Work) -> Text {
  if work.reuse is some(reuse) { return "{finisher(work)}’s {reuse.label}" }
  "{work.begun.builder.first_name}’s {work.design.label}"
}

// Such as "Odo’s arcade in the nave", whatever became of it.
fn stump(witness: Witness, wish: Wish, speaker: Builder?) -> Text {
  at_level = witness.all_on(wish.spot.site).filter(it => it.supports.size == wish.spot.level)
  work = at_level[wish.spot.generation]
  owner = if speaker == work.begun.builder { "my" } else { "{work.begun.builder.first_name}’s" }
  "{owner} {work.design.label} {names.place(work.design.tier, wish.spot.site)}"
}

// Whether whoever made the wish could see such a thing on the site. An alehouse isn't an arcade.
fn stood_already(witness: Witness, wish: Wish, design: Design) -> Bool {
  first = witness.on(wish.spot.site).find_where(work => called(work).ends_with(design.label))
  first is some(level) and level < wish.spot.level
}

fn errand(witness: Witness, wish: Wish, speaker: Builder? = none) -> Text {
  site = wish.spot.site.label
  match wish.want {
    :footing => "lay a footing for the {site}"
    :design(design) => if stood_already(witness, wish, design) {
      "give the {site} another {design.label}"
    } else {
      "give the {site} {with_article(design.label)}"
    }
    :roof => "put a roof of any kind on the {site}"
    :completion => "finish {stump(witness, wish, speaker)}"
    :new_use => "find a new use for {stump(witness, wish, speaker)}"
  }
}

fn quoted(witness: Witness, letter: Letter) -> Text {
  order = match letter.instruction {
    :work(wish) => capitalized(errand(witness, wish, speaker: letter.author))
    :spare(site) => "Leave the {site.label} alone"
    :repay => "Pay off the debt"
  }

  "{letter.author.first_name}’s sealed letter said, “{order}.”"
}

// What the story of a part has to say about a deed that left its mark there.
fn of_mark(witness: Witness, work: Work, note: Note) -> Text {
  (who, year) = (note.by.builder.first_name, note.by.year)
  match note.deed {
    :borrowed(debt) if work.design.tier == :buttress =>
      "{who} borrowed to build them, and left the works owing {marks(debt)}."
    :borrowed(debt) => "{who} borrowed to build it, and left the works owing {marks(debt)}."
    :kept(request) => "The shield with the {request.patron.emblem} is {request.patron.title}’s, "
      + "who paid {who} {marks(request.gift)} to {errand(witness, request.wish)}."
    :refused(request) => "The gargoyle is {request.patron.title}, who in {year} asked {who} to "
      + "{errand(witness, request.wish)}, and was refused."
    :obeyed(letter) => "{quoted(witness, letter)} And so {who} did."
    :defied(letter) => {
      is_lost = work.taken_down is not none
      deed = if work.finished?.builder == note.by.builder {
        if is_lost { " carefully, and went ahead" } else { " carefully, and did this" }
      } else {
        if is_lost {
          ", and spent the last years on that roof"
        } else {
          ", and spent the last years on this"
        }
      }

      "{quoted(witness, letter)} {who} read it{deed}."
    }
    :broke(_) => panic("a broken promise leaves no mark")
  }
}

fn of_interruption(work: Work) -> List<Text> {
  beginner = work.begun.builder
  years_left = names.years(beginner.last_year - work.begun.year)
  late = "{beginner.first_name} began it with only {years_left} left"
  end = work.finished else return ["{late}, and nobody ever took it up."]
  if work.reuse is some(reuse) {
    sight: Text = if work.taken_down is none { "that’s {with_article(reuse.label)}. " } else { "" }
    return [
      "{sight}It was meant to be {with_article(work.design.label)}, but {late}. {finisher(work)} ",
    ]
  }

  if end.builder == beginner { return [] }
  join = if work.taken_down is none { "turns into" } else { "below, and" }
  [
    "{stone(beginner)} {join} {stone(end.builder)}",
    "{late}. {finisher(work)} was willing to finish it",
  ]
}

// The things that the first builder of the part chose, or had to settle for.
fn of_choices(witness: Witness, site: Site, work: Work) -> List<Text> {
  (below, level) = (work.supports, work.supports.size)
  builder = work.begun.builder
  who = builder.first_name
  var phrases = List<Text>()
  if work.design == builder.loves {
    phrases.push("{who} loved {with_article(work.design.label)}")
  }

  // "This" is what a visitor sees, so it won't do once a successor has made something else of it,
  // or taken it down.
  if work.design == builder.loathes {
    thing = if work.reuse is none and work.taken_down is none {
      Text("this sort of thing")
    } else {
      with_article(work.design.label)
    }

    phrases.push("{who} loathed {thing},")
  }

  loads = witness.all_on(site).map(it => load_on(it.supports + [it], 0))
  load = loads.max() else panic("something was built here")
  if work.design == :bedrock and work.finished?.builder == builder and load <= 12 {
    phrases.push("{who} dug down to the rock so that it could carry 21")
    phrases.push("asked for {load}.")
  }

  is_humble = work.design is :timber_roof | :battlement
  dreams: List<Design> = if is_humble { [builder.loves, :vault, :spire] } else { [builder.loves] }
  too_heavy = dreams.first_where(it => {
    it.tier == work.design.tier and it.belongs(site, level) and not fits(below, site, it)
  })

  if too_heavy is some(dream) and weakest(below) is some((support, spare)) {
    phrases.push("{who} couldn’t have had {with_article(dream.label)} here.")
    phrases.push("That weighs {dream.weight}, and {called(support)} had {spare} to spare.")
  }

  phrases
}

// The first work that wouldn't have fitted if the site had had only the sets before this one.
fn of_need(witness: Witness, site: Site, set: Work) -> Text {
  works = witness.all_on(site).filter(it => it.design.tier is :storey | :crown)
  propped = if set.design == :buttresses { 0 } else { 3 }
  first = works
      .sorted_by(it => it.begun.year)
      .first_where(
        it => not fits(it.supports.map(under => Work { ..under, propped }), site, it.design)
      )
    else return "nothing needed them."

  (builder, label) = (first.begun.builder, first.design.label)
  alike = works.filter(it => it.design == first.design and it.begun.builder == builder)
  place = alike.find(first) else panic("it's like itself")
  which = if alike.size == 1 { "" } else { ["first ", "second ", "third ", "fourth "][place] }
  fate: Text = match (first.reuse, first.taken_down) {
    (none, none) => ""
    (none, some(_)) => ", which has since been taken down"
    (some(reuse), none) => ", which became {with_article(reuse.label)}"
    (some(reuse), some(_)) =>
      ", which became {with_article(reuse.label)} and has since been taken down"
  }

  "need them was {builder.first_name}’s {which}{label}{fate}."
}

// What a lost roof's story says of its end, and what a storey's says of the roofs that it has lost.
fn of_losses(witness: Witness, site: Site, work: Work) -> List<Text> {
  works = witness.all_on(site)
  var phrases = List<Text>()
  for note in work.notes {
    roof = works.first_where(it => it.begun == note.moved_from) else continue
    phrases.push("It was moved here when {called(roof)} came down.")
  }

  if work.taken_down is some(by) {
    next = works.first_where(it => it.begun == by) else panic("nothing took its place")
    phrases.push("There was once {with_article(work.reuse?.label else work.design.label)} here.")
    phrases.push(
      "{by.builder.first_name} took it down to make way for {with_article(next.design.label)}."
    )
  }

  phrases
}

fn story_phrases(witness: Witness, site: Site, work: Work) -> List<Text> {
  var phrases = of_interruption(work) + of_choices(witness, site, work)

  // With no other reason to give, the guide says why its builder would choose such a thing.
  has_letter = work.notes.any(note => note.deed is :obeyed(_) | :defied(_))
  if phrases.is_empty() and not has_letter { phrases.push(work.begun.builder.first_name) }
  if work.design.tier == :buttress { phrases.push(of_need(witness, site, work)) }
  phrases + of_losses(witness, site, work) + work.notes.map(note => of_mark(witness, work, note))
}

test "each part's story credits just the people, years and sums that the witness saw" {
  book = sample_book(each(0..sample_count))
  (game, witness) = (book.game(), witness_of(book))
  for site in Site.all {
    accounts = survey.accounts(game, site)
    works = witness.all_on(site)
    expect accounts.size == works.size
    for i, account in accounts {
      expect_only(stories.story(account, game.cathedral), story_phrases(witness, site, works[i]))
    }
  }
}

test "the guide never points at a lost roof" {
  game = sample_book(each(0..sample_count)).game()
  for account in Site.all.flat_map(site => survey.accounts(game, site)) {
    if account.taken_down is none { continue }
    told = stories.story(account, game.cathedral)
    pointers = ["See ", "that’s", " this.", "this sort", "is now", "The gargoyle", "The shield"]
    expect pointers.filter(it => told.contains(it)).is_empty()
  }
}

// Tries every way of building on, with no more buttresses. A stump is strongest if it's finished as
// it was drawn.
fn can_be_roofed(works: [Work], site: Site) -> Bool {
  top = works.last() else return true
  ready = works.map(work => Work { ..work, finished: work.begun })
  top.design.tier == :crown or Design.all.any(design => {
    next = Work { design, begun: top.begun, propped: top.propped }
    fits(ready, site, design) and can_be_roofed(ready + [next], site)
  })
}

// Each site that can't be roofed as it stands, as it stood just after the move that made it so.
fn last_straws(book: Book) -> Map<Site, List<Work>> {
  var found = Map<Site, List<Work>>()
  _ = watch(book, (_, witness) => {
    for site in Site.all {
      works = witness.on(site)
      if can_be_roofed(works, site) {
        _ = found.swap_remove(site)
      } else if not found.has(site) {
        found[site] = works
      }
    }
  })

  found
}

// The phrases of the remark on a site that has no roof. A stump's own story explains it.
fn of_roof(works: [Work], sets: Size, last_straw: List<Work>?) -> List<Text>? {
  top = works.last() else return ["admire the lawn"]
  if top.finished is none or top.design.tier == :crown { return none }
  doomed = last_straw else return ["could have gone on from {called(top)},"]
  culprit = doomed[doomed.size - 1]
  (support, spare) = weakest(doomed) else panic("something stands here")

  // rules/cathedral.tests checks that one more set would always do.
  outlook = [
    "needs buttresses before it can have one",
    "needs flying buttresses before it can have one",
    "never can have",
  ][sets]

  if support == culprit {
    return ["{outlook}. {called(culprit)} can carry only {spare}."]
  }

  ["{outlook}. After {called(culprit)}, {called(support)} had {spare} to spare."]
}

fn of_towers(witness: Witness) -> List<Text>? {
  (north, south) = (witness.on(:north_tower), witness.on(:south_tower))
  for level in 0..min(north.size, south.size) {
    (left, right) = (north[level], south[level])
    if left.reuse != right.reuse or (left.reuse is none and left.design != right.design) {
      return ["the north has {called(left)}, and the south has {called(right)}."]
    }
  }

  none
}

// A builder "never got round to it" only if the witness never saw it done.
fn of_neglect(witness: Witness, builder: Builder) -> Text {
  (when, patron) = witness.rescues.first_where(((by, _)) => by.builder == builder)
    else return "never got round to it."

  "was out of debt in {when.year}, on {patron.title}’s gift, but it didn’t last."
}

// The phrases of each remark on a broken promise or a letter about this site, or about the debt.
fn of_loose_ends(witness: Witness, site: Site?) -> List<List<Text>> {
  var remarks = List<List<Text>>()
  for note in witness.loose_notes {
    (who, year) = (note.by.builder.first_name, note.by.year)
    phrase = match note.deed {
      :broke(request) if request.wish.spot.site == site =>
        "{who} promised {request.patron.title} to {errand(witness, request.wish)}, and had to give "
          + "the {marks(request.gift)} back in {year}."
      :obeyed(letter) if site_of(letter) == site => if site is none {
        "{quoted(witness, letter)} {who} had done it by {year}."
      } else {
        "{quoted(witness, letter)} {who} didn’t lay a finger on it."
      }
      :defied(letter) if site_of(letter) == site =>
        "{quoted(witness, letter)} {who} {of_neglect(witness, note.by.builder)}"
      else => continue
    }

    remarks.push([phrase])
  }

  remarks
}

fn expect_each(remarks: [Text], expected: [List<Text>]) {
  expect remarks.size == expected.size
  for i, remark in remarks { expect_only(remark, expected[i]) }
}

test "the remarks on each site credit just the people, years and sums that the witness saw" {
  book = sample_book(each(0..sample_count))
  (game, witness) = (book.game(), witness_of(book))
  straws = last_straws(book)
  for site in Site.all {
    towers = if site == :south_tower { of_towers(witness) } else { none }
    roof = of_roof(witness.on(site), witness.against(site).size, straws.get(site))
    of_building = [roof, towers].filter_map(it => it)
    expect_each(guide.remarks(game, site), of_building + of_loose_ends(witness, site))
  }

  closing: List<Text> = if witness.purse < 0 {
    ["closed owing {marks(-witness.purse)}"]
  } else {
    ["closed with {marks(witness.purse)} in hand"]
  }

  expect_each(guide.finances(game), of_loose_ends(witness, none) + [closing])
}

// A game in which two gifts clear the debt in one life.
fn with_two_rescues() -> Book {
  sample_where((_, witness) => witness.rescues.any(((by, _)) => {
    witness.rescues.count(((other, _)) => other.builder == by.builder) == 2
  }))
}

test "the guide tells of the first gift that left nothing owing" {
  book = if each(true, false) { with_two_rescues() } else { with_exact_rescue() }
  (game, witness) = (book.game(), witness_of(book))
  expected = of_loose_ends(witness, none)
  expect_each(guide.finances(game)[..expected.size], expected)
}

test "the welcome counts the parts that the witness saw each builder begin and take over" {
  book = sample_book(each(0..sample_count))
  (cathedral, witness) = (book.game().cathedral, witness_of(book))
  works = Site.all.flat_map(site => witness.all_on(site))
  expect_only(guide.welcome(cathedral), ["comes in {witness.standing().size} parts"])
  for builder in Builder.all {
    begun = works.count(work => work.begun.builder == builder)
    finished = works.filter(work => work.finished?.builder == builder)
    taken = finished.count(work => work.begun.builder != builder)
    rest = if taken > 0 { ", took over {taken}" } else { "" }
    expect guide.tally(cathedral, builder) == "began {begun}{rest}"
  }
}

fn all_that_the_guide_says(game: Game) -> Text {
  var said = guide.finances(game).join(" ")
  for site in Site.all {
    said.add(guide.remarks(game, site).join(" "))
    for account in survey.accounts(game, site) { said.add(stories.story(account, game.cathedral)) }
  }

  said
}

// This asks nothing of the witness, who might make the same slip as the guide.
test "every debt that the guide gives is one that the ledger showed" {
  book = sample_book(each(0..sample_count))
  var shown = Set<Int>()
  _ = watch(book, (game, _) => { _ = shown.add(game.purse) })
  for rest in all_that_the_guide_says(book.game()).split_text(" owing ").list()[1..] {
    debt = rest.cut(' ').0.to_int() else panic("that's no sum")
    expect debt > 0 and shown.has(-debt)
  }
}

// Without this, a change to the prices could leave some of the checks above with nothing to check.
test "the sample games have every kind of thing that the guide can say" {
  var said = ""
  for number in 0..sample_count {
    said.add(all_that_the_guide_says(sample_book(number).game()))
  }

  kinds = [
    "nobody ever took it up",
    "turns into",
    "It was meant to be",
    "couldn’t have had",
    "asked for",
    "loved",
    "loathed this",
    "loathed a",
    "borrowed",
    "And so",
    "read it carefully",
    "spent the last years",
    "shield",
    "gargoyle",
    "lawn",
    "could have gone on",
    "needs buttresses",
    "needs flying buttresses",
    "never can have",
    "first part to need",
    "nothing needed",
    "borrowed to build them",
    "which became",
    "has since been taken down",
    "There was once a windmill",
    "below, and",
    "went ahead",
    "on that roof",
    "It was moved here",
    "towers don’t match",
    "had to give",
    "had done it by",
    "didn’t lay a finger",
    "never got round",
    "closed owing",
    "closed with",
    "can have one. After",
    "can carry only",
    "another arcade",
    "was out of debt",
  ]

  expect kinds.filter(kind => not said.contains(kind)).is_empty()
}

// What a patron who walked round the site would have seen.
fn sight(witness: Witness, site: Site) -> Text {
  works = witness.on(site)
  top = works.last() else return "I went to see the {site.label}, and found a field."
  end = top.finished else {
    place = names.place(top.design.tier, site)
    return "{called(top)} {place} has stood unfinished since {top.begun.builder.last_year}."
  }

  date = if top.reuse is none and end.year > top.begun.builder.last_year {
    ", which {finisher(top)} finished in {end.year}"
  } else {
    " of {end.year}"
  }

  if top.design.tier == :crown {
    return "The {site.label} has to make do with {called(top)}{date}."
  }

  "The {site.label} stops at {called(top)}{date}, and is open to the sky."
}

test "each patron describes the site as the witness sees it, and asks for what could be done there" {
  _ = watch(sample_book(each(0..sample_count)), (game, witness) => {
    :audience(request) = game.phase else return
    speech = lives.speech(game, request)
    greeting = if witness.come_back is none { "" } else { "I was told to come back. " }
    seen = "{greeting}{sight(witness, request.wish.spot.site)}"
    asked = "{capitalized(errand(witness, request.wish))}."
    expect speech.starts_with(seen) and speech.ends_with(asked)
    expect_only(speech, [seen, asked])
    expect witness.could_still_grant(request.wish, game.now)
  })
}

test "the news says that a patron doesn't come back just when the witness gives up on them" {
  var waited: Request? = none, told = 0
  _ = watch(sample_book(each(0..sample_count)), (game, witness) => {
    reports = game.annals[told..].filter_map(entry => news.report(entry, game.cathedral))
    gone = if witness.come_back is none { waited } else { none }
    expect reports.filter(it => it.ends_with("doesn’t come back."))
      == [gone].filter_map(it => it).map(it => "{capitalized(it.patron.title)} doesn’t come back.")
    (waited, told) = (witness.waiting, game.annals.size)
  })
}

test "no patron dates a builder's work to a year outside that builder's life" {
  _ = watch(sample_book(each(0..sample_count)), (game, _) => {
    :audience(request) = game.phase else return
    speech = lives.speech(game, request)
    for (builder, year) in credits_in(speech) {
      expect builder.first_year <= year <= builder.last_year
    }
  })
}

test "nothing that's told of a whole game has a straight quotation mark" {
  var said = List<Text>()
  _ = watch(sample_book(each(0..sample_count)), (game, _) => {
    (builder, trouble) = (game.now.builder, game.master().trouble)
    match game.phase {
      :arriving => said.extend([
        lives.arrival(builder),
        lives.trouble_title(trouble),
        lives.trouble_effect(trouble),
      ])
      :audience(request) => said.push(lives.speech(game, request))
      :working | :settling => {}
      :writing => said.push(lives.departure(builder))
      :ended => {
        said.extend([guide.welcome(game.cathedral), all_that_the_guide_says(game)])
        said.append(game.annals.filter_map(entry => news.report(entry, game.cathedral)))
      }
    }
  })

  expect said
    .flat_map(text => text.words().list())
    .filter(word => word.has('\'') or word.has('"'))
    .is_empty()
}
