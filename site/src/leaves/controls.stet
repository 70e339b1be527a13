// Pieces that several leaves use.
import icons { Icon }
import ../reading
import ../rules/game { Move }

// What's under the pointer changes after a move, so the second half of a double click is ignored.
pub view MoveButton(move: Move, children: view(), ...button) {
  <button type="button" on.click={if event.click_count < 2 { reading.play(move) }} ...>
    children()
  </button>
}

// The part of a leaf that scrolls. It takes the focus, since the button that led here has gone.
pub view Passage(children: view()) {
  // On a phone the focus can leave a long passage's first lines behind the pop-up and the ledger.
  task show_start { Window.scroll_into_view("passage-start") }

  <div class="passage" tabindex="-1" autofocus><span id="passage-start"></span>children()</div>
}

pub view TakeBack() {
  <button type="button" disabled={not reading.can_take_back} on.click={reading.take_back()}>
    <Icon name={icons.undo_2}/>
    "Take back"
  </button>
}
