// Every part with its builders and dates, in a table that can be sorted.
import fields
import extra/data_table
import widgets/dialog
import ../rules/builders { Credit }
import ../rules/cathedral { Cathedral }
import ../rules/stack { Part }
import ../words/names

data Line { part: Text, site: Text, begun_by: Text, begun: Int, finished_by: Text, finished: Int? }
Line is fields.Fields

// A new use wasn't the idea of whoever began the work, so the entry says what they did begin.
fn entry(part: Part, taken_down: Credit?) -> Text {
  var words = names.capitalized(names.noun(part))
  if part.reuse is not none {
    words.add(", begun as {names.with_article(part.design.label)}")
  }

  if taken_down is some(by) {
    words.add(", taken down by {by.builder.full_name} in {by.year}")
  }

  words
}

fn lines(cathedral: Cathedral) -> List<Line> {
  cathedral.parts_ever_begun().map(((spot, part)) => Line {
    part: entry(part, cathedral.taken_down(spot)),
    site: names.capitalized(spot.site.label),
    begun_by: part.begun.builder.full_name,
    begun: part.begun.year,
    finished_by: part.finished?.builder.full_name else "Nobody",
    finished: part.finished?.year,
  })
}

pub view Register(cathedral: Cathedral, on.close) {
  live columns = [
    data_table.column("begun", "Begun"),
    data_table.column("part", "Part"),
    data_table.column("site", "Site"),
    data_table.column("begun_by", "Begun by"),
    data_table.column("finished", "Finished"),
    data_table.column("finished_by", "Finished by"),
  ]

  // No two parts are begun in the same year, since the masons work on one at a time.
  live table = data_table.table(
    lines(cathedral),
    line => "{line.begun}",
    @columns,
    default_sort: "begun",
    is_paged: false,
  )

  <dialog.Dialog class="register" aria-label="Register of works" on.close={on.close()}>
    <header>
      <h2>"Register of works"</h2>
      <button on.click={on.close()}>"Close"</button>
    </header>
    <data_table.Table
      table={@table}
      class="parts-table"
      label="Parts"
      empty="Nothing was ever built."
    >
      view cell(line, field) {
        // A year has no comma in it.
        match field {
          "begun" => "{line.begun}"
          "finished" => if line.finished is some(year) { "{year}" } else { "Never" }
          else => "{@table.cell_text(line, field)}"
        }
      }
    </data_table.Table>
  </dialog.Dialog>
}
