// The cathedral that pops up on the title page, to show a new reader what theirs might become.
import ./rules/builders { Builder, Credit }
import ./rules/cathedral { Cathedral }
import ./rules/designs { Design, Reuse, Site }
import ./rules/stack { Part }

// `heir` is whoever finished the part, if its builder didn't.
data Course {
  site: Site,
  design: Design,
  builder: Builder,
  heir: Builder? = none,
  reuse: Reuse? = none,
}

const courses: List<Course> = [
  Course { site: :choir, design: :piles, builder: :odo },
  Course { site: :choir, design: :arcade, builder: :odo },
  Course { site: :choir, design: :glass_wall, builder: :aveline },
  Course { site: :choir, design: :vault, builder: :aveline },
  Course { site: :crossing, design: :bedrock, builder: :odo },
  Course { site: :crossing, design: :stout_wall, builder: :odo, heir: :thibaut },
  Course { site: :crossing, design: :rose, builder: :thibaut },
  Course { site: :crossing, design: :spire, builder: :margery },
  Course { site: :nave, design: :piles, builder: :aveline },
  Course { site: :nave, design: :arcade, builder: :aveline, heir: :wenzel },
  Course { site: :nave, design: :rose, builder: :margery },
  Course { site: :nave, design: :timber_roof, builder: :wenzel },
  Course { site: :south_tower, design: :bedrock, builder: :thibaut },
  Course { site: :south_tower, design: :stout_wall, builder: :thibaut },
  Course {
    site: :south_tower,
    design: :arcade,
    builder: :margery,
    heir: :wenzel,
    reuse: :alehouse,
  },
  Course { site: :south_tower, design: :belfry, builder: :wenzel },
  Course { site: :south_tower, design: :timber_roof, builder: :joan },
  Course { site: :north_tower, design: :bedrock, builder: :wenzel },
  Course { site: :north_tower, design: :arcade, builder: :joan },
  Course { site: :north_tower, design: :belfry, builder: :joan },
  Course { site: :north_tower, design: :spire, builder: :joan, heir: :lucia, reuse: :windmill },
  Course { site: :lady_chapel, design: :piles, builder: :joan },
  Course { site: :lady_chapel, design: :arcade, builder: :joan },
  Course { site: :lady_chapel, design: :dome, builder: :lucia },
  Course { site: :porch, design: :rubble, builder: :lucia },
  Course { site: :porch, design: :arcade, builder: :lucia },
  Course { site: :porch, design: :battlement, builder: :lucia },
  Course { site: :chapter_house, design: :rubble, builder: :margery },
  Course { site: :chapter_house, design: :rose, builder: :wenzel },
  Course { site: :chapter_house, design: :vault, builder: :wenzel, heir: :joan, reuse: :orchard },
]

fn credit(builder: Builder) -> Credit { Credit { builder, year: builder.first_year } }

pub fn cathedral() -> Cathedral {
  var built = Cathedral()
  for course in courses {
    built.add(course.site, Part {
      design: course.design,
      begun: credit(course.builder),
      reached: if course.heir is none { 10 } else { 5 },
      finished: credit(course.heir else course.builder),
      reuse: course.reuse,
    })
  }

  built
}

expect Site.all.all(site => cathedral().stack(site).is_roofed())
