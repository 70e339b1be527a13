// How a builder's years are spent: on a job, or on a tour of the relics.
part of game

const collection_years = 4

// What this builder would really put into a job. `share` is less than 10 if their life ends first.
data Effort { years: Int, marks: Int, share: Tenths }

fn Game.effort(self, site: Site, job: Job) -> Effort {
  claim if @master().estimate(@cathedral, site, job) returns estimate {
    spec is_too_long = estimate.years > @years_left()
    if succeeds {
      result.years == min(estimate.years, @years_left())
        and is_too_long == (result.share < 10)
        and (job is :begin(_) or not is_too_long)
        and 0 <= result.marks <= estimate.marks
    } else {
      fails :too_late and is_too_long and job is not :begin(_)
    }
  }

  estimate = @master().estimate(@cathedral, site, job)
  if estimate.years <= @years_left() {
    return Effort { years: estimate.years, marks: estimate.marks, share: 10 }
  }

  // The masons think it bad luck to abandon the same wall twice, or a buttress even once.
  if job is not :begin(_) { fail Refusal.too_late }
  share = max(1, 10 * @years_left() / estimate.years)
  Effort { years: @years_left(), marks: estimate.marks * share / 10, share }
}

fn Game.work(edit self, site: Site, job: Job) {
  require @phase == :working
  claim if fails refusal { is_fairly_refused(old self, :work(site, job), refusal) }
  claim @cathedral.continues(old @cathedral)
  claim @cathedral.credits_new_work(old @cathedral, old @now, @now)
  claim if succeeds { @has_called_back(old @postponed) }
  claim @has_entered_one_move(old @annals.size)
  claim if succeeds { @has_entered_absence(old @annals.size, (old self).waiting()) }

  if not job.is_possible(@cathedral, site, @now.builder) { fail Refusal.impossible }
  effort = @effort(site, job)
  gain = effort.years * @offerings() - effort.marks
  if gain < 0 and @purse + gain < -@master().credit_limit() { fail Refusal.too_dear }

  begun = @now
  spot = job.spot(@cathedral, site)
  @purse += gain
  if job is :begin(_) | :buttress { @record(:began(spot)) }
  @pass_years(effort.years)
  carry_out(edit @cathedral, site, job, begun, @now, effort.share)
  @record(if effort.share == 10 { :finished(spot) } else { :left_off(spot) })
  @take_stock(spot)
}

// Does `share` tenths of the job, from `start` to `end`.
fn carry_out(
  edit cathedral: Cathedral,
  site: Site,
  job: Job,
  start: Credit,
  end: Credit,
  share: Tenths,
) {
  proved require job.is_possible(cathedral, site, start.builder)
  proved require start.builder == end.builder and start.year < end.year
  proved require share == 10 or (job is :begin(_) and end.year == end.builder.last_year)
  proved require cathedral.is_dated_by(start) and cathedral.was_built_upward()
  proved require cathedral.was_built_in_turn() and cathedral.lost_only_older_roofs()
  claim cathedral.is_dated_by(end)
  claim cathedral.was_built_upward()
  claim cathedral.was_built_in_turn()
  claim cathedral.lost_only_older_roofs()
  claim cathedral.continues(old cathedral)
  claim cathedral.credits_new_work(old cathedral, start, end)
  claim every other: Site {
    other == site or cathedral.stack(other) == (old cathedral).stack(other)
  }

  claim is_outcome(job, (old cathedral).stack(site), cathedral.stack(site), start, end)
  claim (share < 10) == (job != :buttress and cathedral.stack(site).unfinished() is not none)

  prove every level, part in cathedral.stack(site).parts {
    cathedral.part(cathedral.spot_at(site, level)) == part and part.is_dated_by(start)
  }

  whole = job.finished_part(cathedral.stack(site), start, end)
  match job {
    :begin(_) if share < 10 => cathedral.add(site, Part { ..whole, reached: share, finished: none })
    :begin(_) => cathedral.add(site, whole)
    :resume | :reuse(_) => cathedral.finish(site, end, whole.reuse)
    :buttress => cathedral.buttress(site, whole)
  }
}

// In the first edition, a builder who had nothing left to build toured for the rest of their life.
pub fn Game.years_to_collect(self) -> Int {
  claim if @edition == :second or any wish: Wish { wish.is_wishable(@cathedral) } {
    result == min(4, @years_left())
  }

  claim if @edition == :first and every wish: Wish { not wish.suits(@cathedral) } {
    result == @years_left()
  }

  if @edition == :first and all_wishes(@cathedral).is_empty() {
    @years_left()
  } else {
    min(collection_years, @years_left())
  }
}

// Touring the parishes with the relics doubles the offerings, while the works stand idle.
pub fn Game.takings(self) -> Int { 2 * @years_to_collect() * @offerings() }

fn Game.collect(edit self) {
  require @phase == :working
  claim @has_called_back(old @postponed)

  marks = @takings()
  @pass_years(@years_to_collect())
  @purse += marks
  @record(:collected(marks))
  @take_stock(none)
}

fn Game.pass_years(edit self, years: Int) {
  proved require @phase == :working and 0 < years <= @years_left()

  @phase = :settling
  @now = Credit { ..@now, year: @now.year + years }
}

// Sees what the passing years have settled. `worked` is the part that they were spent on.
fn Game.take_stock(edit self, worked: Spot?) {
  proved require @phase == :settling
  claim @now == old @now and @phase != :settling
  claim @has_called_back(old @postponed)
  claim @has_entered_absence(old @annals.size, (old @postponed)?.request)
  claim every at in old @annals.size..@annals.size { @annals[at].event.is_verdict() }
  claim if (old @annals).last()?.purse == old @purse { @annals.last()?.purse == @purse }

  for request in replace(edit @promises, []) { @review_promise(request) }
  if @letter is some(letter) { @review_letter(copy letter, worked) }
  @call_back()
}
