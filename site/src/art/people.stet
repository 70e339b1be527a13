// The people in the book. Each stands on the origin, and is about 70 high.
import ../rules/builders { Builder }
import ../rules/patrons { Patron }
import ./heraldry { Shield }

data Costume { robe: Literal, skin: Literal, hat: Literal, hat_shape: Str, beard: Literal? = none }

fn costume(builder: Builder) -> Costume {
  match builder {
    :odo => Costume {
      robe: "#7a5a34",
      skin: "#efc39c",
      hat: "#cfc8bb",
      hat_shape: "M -10 -50 q -2 -10 4 -12 q -1 6 -2 12 Z M 10 -50 q 2 -10 -4 -12 q 1 6 2 12 Z",
      beard: "#cfc8bb",
    }
    :aveline => Costume {
      robe: "#4a6fa5",
      skin: "#f5d3b3",
      hat: "#fffaf0",
      hat_shape: "M -12 -40 V -58 q 0 -9 12 -9 t 12 9 V -40 l -4 -2 V -58 h -16 V -42 Z",
    }
    :thibaut => Costume {
      robe: "#a8455c",
      skin: "#e9b68e",
      hat: "#26408b",
      hat_shape: "M -11 -57 q -3 -11 11 -11 q 10 0 19 -4 q -2 8 -8 15 Z",
      beard: "#8a4b24",
    }
    :margery => Costume {
      robe: "#4f7f55",
      skin: "#f3cba6",
      hat: "#e2a53a",
      hat_shape: "M -9 -58 a 5 6 0 1 0 0 11 Z M 9 -58 a 5 6 0 1 1 0 11 Z M -10 -58 q 0 -9 10 -9 t 10 9 q -7 0 -10 -4 q -3 4 -10 4 Z",
    }
    :wenzel => Costume {
      robe: "#a8442f",
      skin: "#f0bf9e",
      hat: "#40342e",
      hat_shape: "M -14 -57 l 4 -4 l 2 -12 h 16 l 2 12 l 4 4 Z",
      beard: "#d9a441",
    }
    :joan => Costume {
      robe: "#4b5c78",
      skin: "#c99268",
      hat: "#f3e9d2",
      hat_shape: "M -9 -56 L -17 -72 Q -6 -71 0 -65 Q 6 -71 17 -72 L 9 -56 Q 0 -63 -9 -56 Z",
    }
    :lucia => Costume {
      robe: "#2f7466",
      skin: "#dca97e",
      hat: "#c8502c",
      hat_shape: "M -10 -57 a 7 6 0 0 1 -1 -11 q 11 -6 22 0 a 7 6 0 0 1 2 10 l 3 18 h -5 l -2 -18 Z",
    }
  }
}

fn finery(patron: Patron) -> Costume {
  match patron {
    :bishop => Costume {
      robe: "#6a3486",
      skin: "#f2bfa2",
      hat: "#fbe9b0",
      hat_shape: "M -9 -59 q -4 -11 9 -21 q 13 10 9 21 Z M 0 -59 v -21",
    }
    :countess => Costume {
      robe: "#2c2c3a",
      skin: "#f7dcc4",
      hat: "#3d3d52",
      hat_shape: "M -10 -57 L 6 -82 q 14 10 12 36 q -6 -14 -11 -30 L 10 -57 q -10 -6 -20 0 Z",
    }
    :fishmonger => Costume {
      robe: "#1f6a96",
      skin: "#e3a67f",
      hat: "#e2b23a",
      hat_shape: "M -15 -55 l 6 -6 q 1 -8 9 -8 t 9 8 l 6 6 q -15 -7 -30 0 Z",
      beard: "#77706a",
    }
    :abbess => Costume {
      robe: "#26408b",
      skin: "#efcaa8",
      hat: "#1c2340",
      hat_shape: "M -14 -36 L -11 -60 q 0 -7 11 -7 t 11 7 L 14 -36 l -6 -6 V -59 h -16 V -42 Z",
    }
    :constable => Costume {
      robe: "#ad2a25",
      skin: "#d9a077",
      hat: "#aab2bb",
      hat_shape: "M -14 -57 l 4 -3 q 0 -9 10 -12 q 10 3 10 12 l 4 3 Z",
      beard: "#3a2a20",
    }
    :merchant => Costume {
      robe: "#2e6e3e",
      skin: "#b9805a",
      hat: "#8f2f28",
      hat_shape: "M -9 -59 q -9 -4 -3 -9 q 12 -6 24 0 q 6 5 -3 9 Z",
      beard: "#2a211c",
    }
    :alewife => Costume {
      robe: "#b06a2a",
      skin: "#f4b79a",
      hat: "#4a3526",
      hat_shape: "M -16 -58 l 8 -3 l 3 -16 h 10 l 3 16 l 8 3 Z",
    }
  }
}

view Figure(costume: Costume) {
  <path fill={costume.robe} d="M -15 0 L -12 -36 Q -11 -45 0 -45 T 12 -36 L 15 0 Z"/>
  <path class="line" d="M -12 -22 h 24"/>
  <circle fill={costume.skin} cy="-54" r="9.5"/>
  if costume.beard is some(beard) {
    <path fill={beard} d="M -9 -52 q 4 3 9 1 q 5 2 9 -1 q 0 11 -9 13 q -9 -2 -9 -13 Z"/>
  }
  <path class="features" d="M -3.5 -55 v 0.4 M 3.5 -55 v 0.4"/>
  <path class="line" d="M -2.5 -49.5 q 2.5 2 5 0"/>
  <path fill={costume.hat} d={costume.hat_shape}/>
}

pub view MasterBuilder(builder: Builder) {
  <Figure costume={costume(builder)}/>
  <path class="compasses" d="M 13 -8 L 20 -32 L 28 -8"/>
  <circle fill={costume(builder).skin} cx="19" cy="-32" r="3.2"/>
}

pub view Caller(patron: Patron) {
  <Figure costume={finery(patron)}/>
  <g transform="translate(13 -32) scale(0.9)"><Shield patron={patron}/></g>
}

pub view CallerPortrait(patron: Patron) {
  <svg class="drawing caller-portrait" viewBox="-30 -84 60 86" aria-hidden="true">
    <Caller patron={patron}/>
  </svg>
}

const guide_costume = Costume {
  robe: "#e2a53a",
  skin: "#a9714b",
  hat: "#3a3036",
  hat_shape: "M -10 -53 q -3 -13 6 -13 a 5 5 0 1 1 8 0 q 9 0 6 13 q -4 -7 -10 -8 q -6 1 -10 8 Z",
}

view Bespectacled() {
  <Figure costume={guide_costume}/>
  <path class="line" d="M -1 -55 a 3 3 0 1 0 0 0.1 h 2 a 3 3 0 1 1 0 0.1"/>
}

pub view Guide() {
  <path class="pole" d="M -17 -30 L -21 -100"/>
  <path
    class="pennant"
    d="M -41 -84 a 21 17 0 0 1 42 -2 q -7 -4 -14 1 q -7 -5 -14 0 q -7 -4 -14 1 Z"
  />
  <Bespectacled/>
  <circle fill={guide_costume.skin} cx="-17" cy="-34" r="3.2"/>
}

pub view GuidePortrait() {
  <svg class="drawing portrait by-joan" viewBox="-22 -77 44 44" aria-hidden="true">
    <Bespectacled/>
  </svg>
}

const coats: List<Literal> = ["#d1403f", "#4f93d2", "#5f9448", "#e58bb0", "#7a5ac0"]
const skins: List<Literal> = ["#f3cba6", "#8d5a3a", "#dca97e"]
const hair: List<Literal> = ["#3a2a20", "#d9a441", "#d8d4cc", "#8a4b24"]
const fringe = "M -10 -54 q -1 -12 10 -12 t 10 12 q -8 -2 -12 -7 q -3 5 -8 7 Z"

pub view Visitors(first: Int, count: Int) {
  for i in first..first + count {
    x = F64(i - first) * 38.0 - F64(count - 1) * 19.0
    <g transform="translate({x} 0) scale({if i % 4 == 2 { 0.62 } else { 0.92 }})">
      <Figure
        costume={Costume {
          robe: coats[i % 5],
          skin: skins[i % 3],
          hat: hair[i % 4],
          hat_shape: fringe,
        }}
      />
      if i % 3 == 0 {
        <rect class="dark" x="-7" y="-37" width="14" height="9" rx="2"/>
        <circle class="water" cy="-32.5" r="3"/>
      }
    </g>
  }
}

pub view Portrait(builder: Builder) {
  <svg class="drawing portrait by-{builder.name}" viewBox="-22 -77 44 44" aria-hidden="true">
    <Figure costume={costume(builder)}/>
  </svg>
}
