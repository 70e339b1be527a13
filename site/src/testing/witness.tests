// A witness watches a game being played, and keeps notes of their own by the rules in README.md.
// They see each move, who is in office, what patrons ask and what each job is said to cost. They
// never read the game's building or its annals, so those and the guide can be checked against them.
import ../rules/book { Book }
import ../rules/builders { Builder, Credit }
import ../rules/designs { Design, Reuse, Site }
import ../rules/estimates { Job }
import ../rules/game { Game, Move, Refusal }
import ../rules/letters { Letter }
import ../rules/patrons { Patron, Request }
import ../rules/spots { Spot }
import ../rules/wishes { Wish }
import ./scripts { all_jobs }

pub type Deed =
  | borrowed(marks: Int)
  | kept(Request)
  | broke(Request)
  | refused(Request)
  | obeyed(Letter)
  | defied(Letter)

// If a shield or a gargoyle has been moved, `moved_from` is when the roof that it was on was begun.
pub data Note { by: Credit, deed: Deed, moved_from: Credit? = none }

// `notes` has the deeds that left their mark on this part, and `propped` is the strength that
// buttresses have added to it. `supports` is what stood under it, as that was on the day it was
// begun.
pub data Work {
  design: Design,
  begun: Credit,
  finished: Credit? = none,
  reuse: Reuse? = none,
  notes: List<Note> = [],
  propped: Int = 0,
  supports: List<Work> = [],
  taken_down: Credit? = none,
}

pub data Witness {
  sites: List<List<Work>> = List.filled(Site.all.size, List<Work>()),
  buttresses: List<List<Work>> = List.filled(Site.all.size, List<Work>()),
  lost_roofs: List<List<Work>> = List.filled(Site.all.size, List<Work>()),
  purse: Int = 70,
  promises: List<Request> = [],
  letter: Letter? = none,
  // The request of a patron who has been put off, while they're away and then once they're back.
  waiting: Request? = none,
  come_back: Request? = none,
  grudges: List<Note> = [],
  // The deeds that left no mark on any part.
  loose_notes: List<Note> = [],
  // Each time that a gift took the works out of debt, while a letter was asking for that.
  rescues: List<(Credit, Patron)> = [],
}

pub fn Work.strength(self) -> Int {
  @propped + @design.strength / if @reuse is none { 1 } else { 2 }
}

pub fn load_on(works: [Work], level: Size) -> Int {
  works[level + 1..].sum(work => work.design.weight)
}

// The lowest of the works that have the least to spare, and how much that is.
pub fn weakest(works: [Work]) -> (Work, Int)? {
  spares = List.filled_by(works.size, level => works[level].strength() - load_on(works, level))
  least = try spares.min()
  (works[try spares.find(least)], least)
}

pub fn fits(works: [Work], site: Site, design: Design) -> Bool {
  design.belongs(site, works.size)
    and works.all(work => work.finished is not none)
    and (weakest(works)?.1 else 0) >= design.weight
}

pub fn Witness.on(self, site: Site) -> List<Work> { @sites[Int(site)] }

pub fn Witness.against(self, site: Site) -> List<Work> { @buttresses[Int(site)] }

// All the work that was ever begun on the site, in the order that the guide tells of it.
pub fn Witness.all_on(self, site: Site) -> List<Work> {
  (@on(site) + @lost_roofs[Int(site)]).sorted_by(work => work.begun.year) + @against(site)
}

// What stands today, including buttresses.
pub fn Witness.standing(self) -> List<Work> { (@sites + @buttresses).flat_map(works => works) }

// Whether the builder could begin the design on the site, either on top or in place of its roof.
pub fn Witness.allows(self, site: Site, design: Design, builder: Builder) -> Bool {
  works = @on(site)
  roof = works.last_where(work => work.design.tier == :crown) else return fits(works, site, design)
  end = roof.finished else return false
  end.year <= builder.first_year
    and (roof.reuse?.label else roof.design.label) != design.label
    and fits(works[..works.size - 1], site, design)
}

pub fn Witness.next_buttresses(self, site: Site) -> Design? {
  storeys = @on(site).count(work => work.design.tier == :storey and work.finished is not none)
  match @against(site).size {
    0 if storeys >= 1 => :buttresses
    1 if storeys >= 2 => :flying_buttresses
    else => none
  }
}

// A job that has just been done.
data Worked { site: Site, job: Job }

// Whether the work that has just been done on the site is what the wish asked for.
fn Witness.has_granted(self, wish: Wish, worked: Worked?) -> Bool {
  if worked?.site != wish.spot.site or worked?.job == :buttress { return false }
  top = @on(wish.spot.site).last() else panic("the job left nothing")
  top.finished is not none and match wish.want {
    :footing => top.design.tier == :footing
    :design(design) => top.design == design
    :roof => top.design.tier == :crown
    :completion => top.reuse is none
    :new_use => top.reuse is not none
  }
}

pub fn Witness.could_still_grant(self, wish: Wish, now: Credit) -> Bool {
  works = @on(wish.spot.site)
  now.year < now.builder.last_year and match wish.want {
    :footing => works.is_empty()
    :design(design) => @allows(wish.spot.site, design, now.builder)
    :roof => fits(works, wish.spot.site, :timber_roof)
    :completion | :new_use => works[wish.spot.level].finished is none
  }
}

pub fn site_of(letter: Letter) -> Site? {
  match letter.instruction {
    :work(wish) => wish.spot.site
    :spare(site) => site
    :repay => none
  }
}

fn Witness.note(edit self, marked: Worked?, note: Note) {
  worked = marked else return @loose_notes.push(note)
  at = Int(worked.site)
  edit works = if worked.job == :buttress { @buttresses[at] } else { @sites[at] }
  works[works.size - 1].notes.push(note)
}

fn Witness.settle(edit self, worked: Worked?, now: Credit) {
  for request in replace(edit @promises, []) {
    if @has_granted(request.wish, worked) {
      @note(worked, Note { by: now, deed: :kept(request) })
    } else if @could_still_grant(request.wish, now) {
      @promises.push(request)
    } else {
      @purse -= request.gift
      @note(none, Note { by: now, deed: :broke(request) })
    }
  }

  letter = copy @letter else return
  is_last_year = now.year == now.builder.last_year
  (is_obeyed, is_defied) = match letter.instruction {
    :work(wish) => (@has_granted(wish, worked), not @could_still_grant(wish, now))
    :spare(spared) => (is_last_year and worked?.site != spared, worked?.site == spared)
    :repay => (@purse >= 0, is_last_year)
  }

  if not is_obeyed and not is_defied { return }
  if is_obeyed { @purse += 30 }
  deed: Deed = if is_obeyed { :obeyed(letter) } else { :defied(letter) }
  @note(if worked?.site == site_of(letter) { worked } else { none }, Note { by: now, deed })
  @letter = none
}

// The years that a job would run for, what the purse would gain, and whether it would be finished.
pub fn job_terms(game: Game, site: Site, job: Job) -> (Int, Int, Bool) {
  price = game.master().estimate(game.cathedral, site, job)
  years = min(price.years, game.now.builder.last_year - game.now.year)
  paid = price.marks * max(1, 10 * years / price.years) / 10
  (years, years * game.offerings() - paid, years == price.years)
}

// Why the builder couldn't take on this job, if they couldn't.
pub fn Witness.objection(self, game: Game, site: Site, job: Job) -> Refusal? {
  works = @on(site)
  stump = works.last_where(work => work.finished is none)
  is_possible = match job {
    :begin(design) => @allows(site, design, game.now.builder)
    :resume => stump is not none
    :reuse(reuse) => stump?.design.tier == reuse.tier
    :buttress => @next_buttresses(site) is not none
  }

  if not is_possible { return :impossible }
  (_, gain, is_finished) = job_terms(game, site, job)
  if (stump is not none or job == :buttress) and not is_finished { return :too_late }
  limit = if game.master().trouble == :wary_bankers { 0 } else { 100 }
  if @purse + gain < min(@purse, -limit) { :too_dear } else { none }
}

fn Witness.see_roof_come_down(edit self, site: Site, now: Credit) {
  edit works = @sites[Int(site)]
  var roof = works.pop() else panic("there's no roof")
  for note in replace(edit roof.notes, []) {
    if note.deed is :kept(_) | :refused(_) {
      works[works.size - 1].notes.push(Note { ..note, moved_from: roof.begun })
    } else {
      roof.notes.push(note)
    }
  }

  roof.taken_down = now
  @lost_roofs[Int(site)].push(roof)
}

fn Witness.see_job(edit self, game: Game, site: Site, job: Job) {
  start = game.now
  (years, gain, is_finished) = job_terms(game, site, job)
  end = Credit { ..start, year: start.year + years }
  was_solvent = @purse >= 0
  @purse += gain
  has_borrowed = job is :begin(_) | :buttress and was_solvent and @purse < 0

  if job is :begin(design) {
    expect @allows(site, design, start.builder)
    if @on(site).last()?.design.tier == :crown { @see_roof_come_down(site, start) }
    propped = if design.tier == :crown { 0 } else { 3 * @against(site).size }
    @sites[Int(site)].push(Work { design, begun: start, propped, supports: @on(site) })
  }

  if job == :buttress {
    design = @next_buttresses(site) else panic("there was nothing to buttress")
    @buttresses[Int(site)].push(Work { design, begun: start, finished: end })
    for edit work in @sites[Int(site)] {
      if work.design.tier != :crown { work.propped += 3 }
    }
  }

  if is_finished and job != :buttress {
    edit works = @sites[Int(site)]
    edit top = works[works.size - 1]
    top.finished = end
    if job is :reuse(reuse) { top.reuse = reuse }
    if top.design.tier != :footing { top.notes.append(replace(edit @grudges, [])) }
  }

  @settle(Worked { site, job }, end)
  if has_borrowed and @purse < 0 {
    @note(Worked { site, job }, Note { by: start, deed: :borrowed(-@purse) })
  }
}

// Whether the builder would live to finish some job that grants the wish.
pub fn Witness.has_years_for(self, game: Game, wish: Wish) -> Bool {
  all_jobs.any(job => {
    is_wanted = match (wish.want, job) {
      (:footing, :begin(_)) | (:completion, :resume) | (:new_use, :reuse(_)) => true
      (:design(wanted), :begin(design)) => design == wanted
      (:roof, :begin(design)) => design.tier == :crown
      else => false
    }

    is_wanted
      and @objection(game, wish.spot.site, job) != :impossible
      and job_terms(game, wish.spot.site, job).2
  })
}

// `game` is as it is once the job or the tour has ended.
fn Witness.look_for_patron(edit self, game: Game, worked: Worked?) {
  var request = @waiting.take() else return
  if @has_granted(request.wish, worked) or not @has_years_for(game, request.wish) { return }
  site = request.wish.spot.site
  if worked?.site == site and worked?.job is some(:begin(_)) {
    request.wish.spot = Spot { site, level: @on(site).size }
  }

  @come_back = request
}

// `game` is as it was just before the move.
pub fn Witness.see(edit self, game: Game, move: Move) {
  now = game.now
  was_back = @come_back.take() is not none
  match (game.phase, move) {
    (:audience(request), :promise) => {
      if @letter?.instruction == :repay and @purse < 0 <= @purse + request.gift {
        @rescues.push((now, request.patron))
      }

      @purse += request.gift
      @promises.push(request)
    }
    (:audience(request), :refuse) => @grudges.push(Note { by: now, deed: :refused(request) })
    (:audience(request), :put_off) => {
      expect not was_back and @waiting is none
      @waiting = request
    }
    (_, :work(site, job)) => @see_job(game, site, job)
    (_, :collect) => {
      years = min(4, now.builder.last_year - now.year)
      @purse += 2 * years * game.offerings()
      @settle(none, Credit { ..now, year: now.year + years })
    }
    (_, :seal(instruction, postscript)) => {
      @letter = Letter { author: now.builder, instruction, postscript }
      if @purse < 0 and now.builder != :lucia { @purse = (@purse * 5).floor_div(4) }
    }
    else => {}
  }

  if @waiting is not none and move != :put_off {
    worked = if move is :work(site, job) { some(Worked { site, job }) } else { none }
    @look_for_patron(game.after(move), worked)
  }
}

// Plays the book, and calls `check` after each move.
pub fn watch(book: Book, check: fn(Game, Witness)) -> Witness {
  var game = Game(book.seed), witness = Witness {}
  for move in book.moves {
    witness.see(game, move)
    game.play(move)
    check(game, witness)
  }

  witness
}

pub fn witness_of(book: Book) -> Witness {
  watch(book, (_, _) => {})
}

pub fn Witness.notes(self) -> List<Note> {
  Site.all.flat_map(site => @all_on(site)).flat_map(work => work.notes) + @loose_notes
}

pub fn expect_agreement(game: Game, witness: Witness) {
  expect game.purse == witness.purse
  expect game.promises == witness.promises and game.letter == witness.letter
  expect game.waiting() == witness.waiting
    and game.has_come_back() == (witness.come_back is not none)
  if witness.come_back is some(request) { expect game.phase == :audience(request) }
  for site in Site.all {
    expect game.cathedral.stack(site).parts.map(it => (it.design, it.begun, it.finished, it.reuse))
      == witness.on(site).map(it => (it.design, it.begun, it.finished, it.reuse))
    expect game.cathedral.parts_ever_on(site).map(((spot, it)) => {
      (it.design, it.begun, it.finished, it.reuse, game.cathedral.taken_down(spot))
    })
      == witness.all_on(site).map(it => (it.design, it.begun, it.finished, it.reuse, it.taken_down))
  }

  finished = witness.standing().filter(work => work.finished is not none)
  faithful = witness.notes().count(note => note.deed is :kept(_) | :obeyed(_))
  expect game.wonder()
    == finished.sum(work => work.reuse?.wonder else work.design.wonder) + 2 * faithful
}
