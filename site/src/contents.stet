// The row of spreads that a reader can turn to.
import ./reading
import ./rules/spreads { Spread }

const numerals = ["Title", "I", "II", "III", "IV", "V", "VI", "VII", "Tour"]

fn label(spread: Spread) -> Text {
  match spread {
    :title => "Title page"
    :life(builder) => "{numerals[spread.number()]}. {builder.full_name}"
    :tour => "Tour"
  }
}

pub view Contents() {
  <nav class="contents" aria-label="Spreads">
    for spread in spreads.all() key spread.number() {
      <button
        class="plain"
        aria-label={label(spread)}
        aria-current={if spread == reading.spread { "page" }}
        disabled={spread.number() > reading.bookmark.number()}
        on.click={reading.turn_to(spread)}
      >
        {numerals[spread.number()]}
      </button>
    }
  </nav>
}
