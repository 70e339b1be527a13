// What has just happened, and what a job or a tour would bring about.
import ../rules/annals { Entry }
import ../rules/cathedral { Cathedral }
import ../rules/letters
import ../rules/omens { Omen }
import ../rules/spots { Spot }
import ./names { capitalized, marks }

fn completion(cathedral: Cathedral, spot: Spot) -> Text {
  part = cathedral.part(spot) else panic("nothing stands there")
  work = "{part.design.label} {names.place(part.design.tier, spot.site)}"
  if part.reuse is some(reuse) {
    "{names.drawn_work(cathedral, spot)} becomes {names.with_article(reuse.label)}."
  } else if part.reached < 10 {
    "{names.drawn_work(cathedral, spot)} is finished at last."
  } else if spot.is_buttress {
    "The {work} are finished."
  } else {
    "The {work} is finished."
  }
}

// What came down when work began at this spot, if anything did.
fn demolition(cathedral: Cathedral, spot: Spot) -> Text? {
  roof = cathedral.part(try spot.previous_in_place()) else panic("no roof stood there")
  "{names.owned(roof)} {names.place(:crown, spot.site)} is taken down."
}

// A sentence for the annals, or none if the event goes without saying.
pub fn report(entry: Entry, cathedral: Cathedral) -> Text? {
  match entry.event {
    :began(spot) => demolition(cathedral, spot)
    :sealed(_) => none
    :finished(spot) => completion(cathedral, spot)
    :left_off(spot) => "Work stops on {names.drawn_work(cathedral, spot)}."
    :collected(sum) => "The relics go on tour, and bring home {marks(sum)}."
    :charged_interest(sum) => "The bankers add {marks(sum)} to the debt."
    :promised(request) =>
      "{capitalized(request.patron.title)} gives {marks(request.gift)}, for a promise."
    :refused(request) => "{capitalized(request.patron.title)} is refused, and leaves in a temper."
    :put_off(request) => "{capitalized(request.patron.title)} is asked to come back later."
    :stayed_away(request) => "{capitalized(request.patron.title)} doesn’t come back."
    :kept(request, _) => "{capitalized(request.patron.title)} is delighted, and hangs up a shield."
    :broke(request) => "{capitalized(request.patron.title)} takes back {marks(request.gift)}."
    :obeyed(letter, _) => "{letter.author.first_name}’s letter is obeyed, and the legacy of "
      + "{marks(letters.legacy)} is paid."
    :defied(letter, _) => "{letter.author.first_name}’s letter goes unheeded."
  }
}

// A warning or a temptation, for a job or a tour of the relics that's still to be chosen.
pub fn forecast(omen: Omen) -> Text {
  match omen {
    :verdict(:kept(request, _)) => "Keeps your promise to {request.patron.title}"
    :verdict(:broke(request)) =>
      "Breaks your promise to {request.patron.title}: −{marks(request.gift)}"
    :verdict(:obeyed(letter, _)) =>
      "Obeys {letter.author.first_name}’s letter: +{marks(letters.legacy)}"
    :verdict(:defied(letter, _)) => "Forfeits {letter.author.first_name}’s legacy"
    :verdict(:stayed_away(request)) =>
      "{capitalized(request.patron.title)} won’t come back: no gift or shield"
    :verdict(_) => panic("that's no verdict")
    :too_late_to_keep(request) =>
      "Leaves too few years to keep your promise to {request.patron.title}"
    :too_late_to_obey(letter) => "Leaves too few years to obey {letter.author.first_name}’s letter"
  }
}
