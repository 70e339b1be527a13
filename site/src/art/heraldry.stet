// The patrons' coats of arms.
import icons { Icon }
import ../rules/patrons { Patron }

fn charge(patron: Patron) -> icons.Drawing {
  match patron {
    :bishop => icons.key_round
    :countess => icons.bird
    :fishmonger => icons.fish
    :abbess => icons.star
    :constable => icons.crown
    :merchant => icons.scissors
    :alewife => icons.beer
  }
}

// A shield that hangs from the origin.
pub view Shield(patron: Patron) {
  <g class="shield arms-{patron.name}">
    <path class="field" d="M -12 0 h 24 v 14 q 0 10 -12 15 q -12 -5 -12 -15 Z"/>
    <Icon name={charge(patron)} x="-8" y="4" width="16" height="16"/>
  </g>
}

pub view Arms(patron: Patron) {
  <svg class="drawing arms" viewBox="-14 -2 28 33" aria-hidden="true">
    <Shield patron={patron}/>
  </svg>
}
