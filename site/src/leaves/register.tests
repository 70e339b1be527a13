import ../rules/designs { Site }
import ../testing/reader { registered_as }
import ../testing/samples { sample_book, sample_count }
import ../testing/witness { witness_of }

test "the register has a line for each part, with the builders and years that the witness saw" {
  book = sample_book(each(0..sample_count))
  witness = witness_of(book)
  var expected = List<Line>()
  for site in Site.all {
    for work in witness.all_on(site) {
      var line = Line {
        part: registered_as(work),
        site: names.capitalized(site.label),
        begun_by: work.begun.builder.full_name,
        begun: work.begun.year,
        finished_by: "Nobody",
        finished: none,
      }

      if work.finished is some(end) {
        line.finished_by = end.builder.full_name
        line.finished = end.year
      }

      expected.push(line)
    }
  }

  expect lines(book.game().cathedral) == expected
}
