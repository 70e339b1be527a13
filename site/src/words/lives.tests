import ../rules/builders { Credit }
import ../rules/spots { Spot }
import ../rules/wishes { Want, Wish }
import ../testing/buildings { with_finished, with_stump }
import ../testing/samples { sample_book, sample_count }
import ../testing/witness { watch }

fn plea_about(cathedral: Cathedral, level: Size, want: Want) -> Text {
  wish = Wish { spot: Spot { site: :nave, level }, want }
  plea(Request { patron: :abbess, wish, gift: 20 }, cathedral, 1267)
}

test "a patron describes what stands on the site, with the right builder and year" {
  var cathedral = with_stump(:nave, 4)
  expect plea_about(cathedral, 1, :completion)
    == "Odo’s arcade in the nave has stood unfinished since 1222. "
      + "I was shown it in a vision, with measurements. Finish Odo’s arcade in the nave."

  cathedral.finish(:nave, Credit { builder: :aveline, year: 1230 }, :alehouse)
  expect plea_about(cathedral, 2, :design(:arcade))
    == "The nave stops at Aveline’s alehouse of 1230, and is open to the sky. "
      + "I was shown it in a vision, with measurements. Give the nave an arcade."
}

test "a patron doesn't date a builder's work to the year in which a successor finished it" {
  var cathedral = with_stump(:nave, 4)
  cathedral.finish(:nave, Credit { builder: :aveline, year: 1230 }, none)
  expect plea_about(cathedral, 2, :roof)
    == "The nave stops at Odo’s arcade, which Aveline finished in 1230, and is open to the sky. "
      + "I was shown it in a vision, with measurements. Put a roof of any kind on the nave."
}

test "a patron who can see a rose window asks for another, and not as if there were none" {
  expect plea_about(with_finished(:nave, [:piles, :rose]), 2, :design(:rose))
    == "The nave stops at Odo’s rose window of 1180, and is open to the sky. "
      + "I was shown it in a vision, with measurements. Give the nave another rose window."
}

// All that the patrons say in a sample game, when they first call.
fn speeches(number: Int) -> List<Text> {
  var heard = List<Text>()
  _ = watch(sample_book(number), (game, witness) => {
    :audience(request) = game.phase else return
    said = speech(game, request)
    if witness.come_back is none { return heard.push(said) }

    // A patron who comes back gives the same reason as before.
    for is_late in [false, true] {
      reason = motive(request.patron, is_late)
      expect said.contains(reason) == heard[heard.size - 1].contains(reason)
    }
  })

  heard
}

test "the Constable doesn't give Lucia the reason that he gave Margery" {
  expect speeches(0).count(it => it.contains("The French can see this")) == 1
}

test "no reason is given twice in a book" {
  heard = speeches(each(0..sample_count))
  for patron in Patron.all {
    for is_late in [false, true] {
      expect heard.count(it => it.contains(motive(patron, is_late))) <= 1
    }
  }
}
