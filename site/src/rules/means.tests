import ../testing/samples { sample_book, sample_count }
import ../testing/scenes { with_both_patrons_due }
import ../testing/witness { Witness, fits, watch }
import ./designs { Design, Reuse }
import ./estimates { Estimate }

// What each job that would keep the promise is said to take.
fn prices(game: Game, witness: Witness, wish: Wish) -> List<Estimate> {
  site = wish.spot.site
  designs = Design.all.filter(design => fits(witness.on(site), site, design))
  jobs: List<Job> = match wish.want {
    :footing => designs.map(design => Job.begin(design))
    :design(design) => [:begin(design)]
    :roof => designs.filter(design => design.tier == :crown).map(design => Job.begin(design))
    :completion => [:resume]
    :new_use => [:reuse(Reuse.all[0])]
  }

  jobs.map(job => game.master().estimate(game.cathedral, site, job))
}

// Works the answer out by sums, without playing any moves.
fn reckon(game: Game, prices: [Estimate], cash: Int, legacy: Int) -> Means {
  limit = if game.master().trouble == :wary_bankers { 0 } else { 100 }
  for toured in 0..game.years_left() by 4 {
    raised = cash + toured * 2 * game.offerings()
    purse = if toured > 0 and raised >= 0 { raised + legacy } else { raised }
    for price in prices {
      if price.years > game.years_left() - toured { continue }
      if purse + price.years * game.offerings() - price.marks >= min(purse, -limit) {
        return if toured == 0 { :enough } else { :enough_after_touring }
      }
    }
  }

  :too_little
}

// A tour that clears the debt earns the legacy of a letter that asked for that.
fn legacy_due(witness: Witness) -> Int {
  if witness.letter?.instruction == :repay { 30 } else { 0 }
}

test "at every audience, the builder's means are what the witness's sums make them" {
  _ = watch(sample_book(each(0..sample_count)), (game, witness) => {
    :audience(request) = game.phase else return
    all = prices(game, witness, request.wish)
    expect means(game) == reckon(game, all, witness.purse + request.gift, legacy_due(witness))
  })
}

test "the sample games have every answer, and some that turn on a slower job or on a legacy" {
  var answers = Set<Means>(), by_slower_job = 0, by_legacy = 0
  for number in 0..sample_count {
    _ = watch(sample_book(number), (game, witness) => {
      :audience(request) = game.phase else return
      (all, cash) = (prices(game, witness, request.wish), witness.purse + request.gift)
      quickest = all.min_by(price => price.years) else panic("no job would do")
      answer = reckon(game, all, cash, legacy_due(witness))
      answers.add(answer)
      if answer != reckon(game, [quickest], cash, legacy_due(witness)) { by_slower_job += 1 }
      if answer != reckon(game, all, cash, 0) { by_legacy += 1 }
    })
  }

  expect answers.size == 3 and by_slower_job > 0 and by_legacy > 0
}

test "the second patron at the door doesn't make the first one's promise seem too dear" {
  expect means(with_both_patrons_due().game()) == :enough
}
