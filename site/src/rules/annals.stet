// The record of what each builder did, from which the page and the guide tell their stories.
import ./builders { Credit }
import ./letters { Letter }
import ./patrons { Request }
import ./spots { Spot }

// A letter that's obeyed or defied has a spot if it was some work there that settled it.
pub type Event =
  | began(Spot)
  | left_off(Spot)
  | finished(Spot)
  | collected(marks: Int)
  | charged_interest(marks: Int)
  | promised(Request)
  | refused(Request)
  | put_off(Request)
  | stayed_away(Request)
  | kept(Request, Spot)
  | broke(Request)
  | sealed(Letter)
  | obeyed(Letter, Spot?)
  | defied(Letter, Spot?)

// `purse` is what the works had in hand afterward, and is negative for a debt.
pub data Entry { by: Credit, event: Event, purse: Int }

// Whether the event settles a promise or a letter, one way or the other, or ends a patron's wait
// with nothing to show for it.
pub fn Event.is_verdict(self) -> Bool {
  self is :kept(_, _) | :broke(_) | :obeyed(_, _) | :defied(_, _) | :stayed_away(_)
}

// Whether `last` is the final entry of the job that was begun at `first`. A job enters its
// beginning and its end, and then any verdicts.
pub spec fn is_whole_job(annals: [Entry], first: Int, last: Int) -> Bool {
  0 <= first < last < annals.size
    and (every at in first + 2..=last { annals[at].event.is_verdict() })
    and (last + 1 == annals.size or not annals[last + 1].event.is_verdict())
}

pub fn end_of_job(annals: [Entry], first: Size) -> Size {
  require first + 1 < annals.size
  claim is_whole_job(annals, first, result)

  var last = first + 1
  while annals.get(last + 1) is some(next) and next.event.is_verdict() { last += 1 }
  last
}
