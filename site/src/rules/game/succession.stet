// From one builder to the next: the sealed letter, the debt, and whether the letter is obeyed.
part of game

pub fn Game.instructions(self) -> List<Instruction> {
  letters.instructions(@now.builder, @cathedral, @purse)
}

fn Game.seal(edit self, instruction: Instruction, postscript: Str) {
  require @phase == :writing

  if not @instructions().has(instruction) or postscript.char_count() > letters.longest_postscript {
    fail Refusal.impossible
  }

  letter = Letter { author: @now.builder, instruction, postscript }
  @record(:sealed(letter))
  @letter = letter
  @hand_over()
}

// The bankers add a quarter to any debt that passes to a new builder.
fn Game.hand_over(edit self) {
  require @phase == :writing

  next = @now.builder.successor() else {
    @phase = :ended
    return
  }

  @now = Credit { builder: next, year: next.first_year }
  @phase = :arriving
  @visits = 0
  if @purse < 0 {
    interest = (-@purse).ceil_div(4)
    @purse -= interest
    @record(:charged_interest(interest))
  }
}

// The letter that this builder left, once a successor has taken office and read it.
pub fn Game.opened_letter(self, author: Builder) -> Letter? {
  reader = try author.successor()
  if @phase == :arriving and reader == @now.builder { return none }
  for entry in @annals {
    if entry.event is :sealed(letter) and letter.author == author { return letter }
  }

  none
}

// Whether the instruction has been obeyed, or none while it's too soon to say.
fn Game.has_obeyed(self, instruction: Instruction, worked: Spot?) -> Bool? {
  is_over = @years_left() == 0
  match instruction {
    :work(wish) if wish.granted_at(@cathedral) is not none => true
    :work(wish) if @is_hopeless(wish) => false
    :spare(site) if worked?.site == site => false
    :spare(_) if is_over => true
    :repay if @purse >= 0 => true
    :repay if is_over => false
    else => none
  }
}

fn Game.review_letter(edit self, letter: Letter, worked: Spot?) {
  has_obeyed = @has_obeyed(letter.instruction, worked) else return
  spot = if worked?.site == letter.instruction.site() { worked } else { none }
  if has_obeyed { @purse += letters.legacy }
  @record(if has_obeyed { :obeyed(letter, spot) } else { :defied(letter, spot) })
  @letter = none
}
