// The one instruction that each builder seals for a successor.
import ./builders { Builder }
import ./cathedral { Cathedral }
import ./designs { Site }
import ./wishes { Wish, all_wishes, best_of, better_roofs }

// A builder's savings go with the letter, and are paid to the works when it has been obeyed.
pub const legacy = 30
pub const longest_postscript = 100

pub type Instruction = work(Wish) | spare(Site) | repay

pub fn Instruction.site(self) -> Site? {
  match self {
    :work(wish) => wish.spot.site
    :spare(site) => site
    :repay => none
  }
}

pub data Letter { author: Builder, instruction: Instruction, postscript: Text }

// How much it would mean to this builder to have the wish carried out.
fn longing(author: Builder, wish: Wish) -> Int {
  wish.spot.level + match wish.want {
    :design(design) => if design == author.loves {
      20
    } else if design == author.loathes {
      0
    } else {
      design.wonder
    }
    else => 0
  }
}

// The few things that this builder might write, with at most one of each kind.
pub fn instructions(author: Builder, cathedral: Cathedral, purse: Int) -> List<Instruction> {
  var wishes = all_wishes(cathedral)
  wishes.sort_by(wish => -longing(author, wish))

  // Of several stumps, it's the newest that's on the builder's mind.
  stumps = wishes.filter(wish => wish.want == :completion)
  stump = stumps.max_by(wish => cathedral.part(wish.spot)?.begun.year else 0)
  dearest = [
    stump,
    stump.map(wish => Wish { ..wish, want: :new_use }),
    wishes.first_where(wish => wish.want is :design(_))
      else best_of(better_roofs(cathedral), cathedral),
    wishes.first_where(wish => wish.want == :roof),
    wishes.first_where(wish => wish.want == :footing),
  ]

  var found = dearest.filter_map(wish => wish.map(it => Instruction.work(it)))
  found.push(:spare(most_tempting_site(cathedral)))
  if purse < 0 { found.push(:repay) }
  found
}

// The site that a successor is likeliest to meddle with, which is the tallest that has no roof.
fn most_tempting_site(cathedral: Cathedral) -> Site {
  tallest = Site.all.max_by(site => {
    stack = cathedral.stack(site)
    (not stack.is_roofed(), stack.parts.size)
  })

  tallest else panic("there are no sites")
}
