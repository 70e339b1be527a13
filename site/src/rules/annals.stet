// The record of what each builder did, from which the page and the guide tell their stories.
import ./builders { Credit }
import ./cathedral { Spot }

pub type Event =
  | began(Spot)
  | left_off(Spot)
  | finished(Spot)
  | collected(marks: Int)
  | charged_interest(marks: Int)

// `purse` is what the works had in hand afterward, and is negative for a debt.
pub data Entry { by: Credit, event: Event, purse: Int }
