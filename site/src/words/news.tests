import ../rules/annals { Event }
import ../rules/designs { Reuse }
import ../rules/letters { Letter }
import ../rules/patrons { Request }
import ../rules/wishes { Wish }
import ../testing/buildings { by_aveline, with_stump }

const arcade = Spot { site: :nave, level: 1 }

// What the annals say after Aveline has dealt with Odo's arcade.
fn told(event: Event, reuse: Reuse? = none) -> Text? {
  var cathedral = with_stump(:nave, 4)
  cathedral.finish(:nave, by_aveline, reuse)
  report(Entry { by: by_aveline, event, purse: 0 }, cathedral)
}

test "inherited work is known by its first builder's name" {
  expect told(:finished(arcade)) == "Odo’s arcade in the nave is finished at last."
  expect told(:finished(arcade), reuse: :alehouse)
    == "Odo’s arcade in the nave becomes an alehouse."
}

test "a letter is known by its author's name, and not its reader's" {
  letter = Letter { author: :odo, instruction: :repay, postscript: "" }
  expect told(:obeyed(letter, none))
    == "Odo’s letter is obeyed, and the legacy of 30 marks is paid."
  expect told(:defied(letter, none)) == "Odo’s letter goes unheeded."
}

test "the Constable's apostrophe is curly, like all the others" {
  request = Request { patron: :constable, wish: Wish { spot: arcade, want: :completion }, gift: 20 }
  expect told(:refused(request)) == "The King’s Constable is refused, and leaves in a temper."
}
