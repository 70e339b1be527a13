import ../rules/cathedral { Spot }
import ../rules/helpers { with_finished, with_stump }
import ../rules/builders { Credit }
import ../rules/wishes { Want, Wish }
import ../rules/witness { sample_book, sample_count, watch }

fn plea_about(cathedral: Cathedral, level: Size, want: Want) -> Text {
  wish = Wish { spot: Spot { site: :nave, level }, want }
  plea(Request { patron: :abbess, wish, gift: 20 }, cathedral, 1267)
}

test "a patron describes what stands on the site, with the right builder and year" {
  var cathedral = with_stump(:nave, 4)
  expect plea_about(cathedral, 1, :completion)
    == "Odo’s arcade in the nave has stood unfinished since 1222. "
      + "I was shown it in a vision, with measurements. Finish Odo’s arcade in the nave."

  cathedral.finish(:nave, Credit { builder: :aveline, year: 1230 }, :alehouse)
  expect plea_about(cathedral, 2, :design(:arcade))
    == "The nave stops at Aveline’s alehouse of 1230, and is open to the sky. "
      + "I was shown it in a vision, with measurements. Give the nave an arcade."
}

test "a patron doesn't date a builder's work to the year in which a successor finished it" {
  var cathedral = with_stump(:nave, 4)
  cathedral.finish(:nave, Credit { builder: :aveline, year: 1230 }, none)
  expect plea_about(cathedral, 2, :roof)
    == "The nave stops at Odo’s arcade, which Aveline finished in 1230, and is open to the sky. "
      + "I was shown it in a vision, with measurements. Put a roof of any kind on the nave."
}

test "a patron who can see a rose window asks for another, and not as if there were none" {
  expect plea_about(with_finished(:nave, [:piles, :rose]), 2, :design(:rose))
    == "The nave stops at Odo’s rose window of 1180, and is open to the sky. "
      + "I was shown it in a vision, with measurements. Give the nave another rose window."
}

// All that the patrons say in a sample game.
fn speeches(number: Int) -> List<Text> {
  var heard = List<Text>()
  _ = watch(sample_book(number), (game, _) => {
    :audience(request) = game.phase else return
    heard.push(plea(request, game.cathedral, game.now.year))
  })

  heard
}

test "the Constable doesn't give Lucia the reason that he gave Margery" {
  expect speeches(0).count(speech => speech.contains("The French can see this")) == 1
}

test "no reason is given twice in a book" {
  heard = speeches(each(0..sample_count))
  for patron in Patron.all {
    for is_late in [false, true] {
      expect heard.count(speech => speech.contains(motive(patron, is_late))) <= 1
    }
  }
}
