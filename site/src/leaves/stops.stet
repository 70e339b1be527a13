// What the guide says at each stop of the tour.
import ../art/people { Portrait }
import ../rules/builders { Builder }
import ../rules/designs { Site }
import ../rules/game { Game }
import ../rules/spots { Spot }
import ../rules/survey
import ../words/guide
import ../words/names
import ../words/stories
import ./letter { OpenLetter, SealedLetter }

pub view Welcome(game: Game) {
  <p class="opening">{guide.welcome(game.cathedral)}</p>
  <ul class="legend">
    for builder in Builder.all {
      <li>
        <Portrait builder={builder}/>
        <div>
          <strong>{builder.full_name}</strong>
          <small>
            "{names.capitalized(stories.stone(builder))}; {guide.tally(game.cathedral, builder)}"
          </small>
        </div>
      </li>
    }
  </ul>
}

pub fn account_id(spot: Spot) -> HtmlName {
  if spot.sets_before() is some(sets) { return "account-buttresses-{sets}" }
  if spot.generation == 0 {
    "account-{spot.level}"
  } else {
    "account-{spot.level}-{spot.generation}"
  }
}

pub view SiteStop(game: Game, site: Site, edit lit: Spot?) {
  for account in survey.accounts(game, site) key account.spot {
    <section
      id={account_id(account.spot)}
      class="account by-{account.part.begun.builder.name}"
      class.lit={@lit == account.spot}
      class.lost={account.taken_down is not none}
      tabindex="0"
      on.pointerenter={@lit = account.spot}
      on.focus={@lit = account.spot}
    >
      <h3>
        {names.capitalized(names.noun(account.part))}
        if account.taken_down is not none { ", taken down" }
      </h3>
      <small class="plaque">{account.plaque}</small>
      <p>{stories.story(account, game.cathedral)}</p>
    </section>
  }
  for i, remark in guide.remarks(game, site) key i { <p class="remark">{remark}</p> }
}

pub view Farewell(game: Game) {
  var has_broken_seal = false

  (stars, verdict) = guide.verdict(game.wonder())

  <div class="verdict">
    <p class="stars" role="img" aria-label="{stars} of 4 stars">
      "{"★".repeat(stars)}{"☆".repeat(4 - stars)}"
    </p>
    <h3>"“{verdict}”"</h3>
    <small>"says the guidebook, for a wonder of {game.wonder()}"</small>
  </div>
  for i, remark in guide.finances(game) key i { <p class="remark">{remark}</p> }
  if game.letter is some(letter) {
    <p class="remark">
      "Before you go: we found this behind a loose stone. Would someone like to do the honors?"
    </p>
    if @has_broken_seal {
      <OpenLetter letter={letter} cathedral={game.cathedral}/>
      <p class="remark">{guide.reply(letter.instruction)}</p>
    } else {
      <SealedLetter letter={letter} on.open={@has_broken_seal = true}/>
    }
  }
}
