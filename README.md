# Seven Master Builders

A pop-up book in which you raise a cathedral from 1180 to 1480. You play seven builders in turn, a
spread each. Answer your patrons, choose what to begin, and seal one instruction for a successor
who has other tastes and other troubles. Whatever you leave half built, they may finish in their
own stone, or turn into an alehouse. On the last spread, a guide explains all of it to visitors.

    stet run --watch    # serves it at http://127.0.0.1:8080
    stet test           # checks the code and runs its tests
    stet release        # writes the site to site/dist

It's written in Stet, whose pages are experimental. It needs Node 22.15 or later to build, and has
been tried only in Chromium.

## Playing

Pick a site by its tab or in the pop-up, and then pick a job. Each job says what it takes in years
and marks, and which promises or letters it would settle. Pointing at one shows it in place.

- A site is a footing, some storeys and a roof. Each part carries the weight of all that's above it.
- Work that a life is too short for is left unfinished. A successor can finish it, or reuse it
  cheaply at half the strength, but only if they'd live to see that through.
- A patron pays for a promise at once, and takes the money back if it's broken. A kept promise
  hangs a shield on the building. A refusal puts a gargoyle on the next wall or roof to be finished.
- Obeying a letter earns its author's savings. A debt grows by a quarter when it's handed on.
- Wonder is the score. Finished parts earn it, and a kept promise or an obeyed letter earns 2.
- Moves can be taken back to the start of a life, but a sealed letter is final. The ribbons at the
  top turn back to earlier spreads.

The book is saved in the browser after each move. Each new book deals out the troubles and the
patrons afresh.

## The rules that it keeps

**Nothing is built without finished supports that can carry it.**
- Proved, of every building that the code can make: only a footing stands on the ground, whatever
  has something on it is finished, and the whole-number weight above a part is never more than its
  strength. Work that's only begun counts at its full weight, and reuse never adds strength.
- Proved: a design counts as too heavy only if some support is unfinished or would be overloaded.
- Only tested: that the page offers every job that the rules allow, and shows the right loads.

**Patrons ask about the building as it stands.**
- Proved: whenever a patron is waiting for an answer, their request hasn't been granted already. It
  is for a footing on an empty site, for a part or a roof that could be begun there today, or about
  work that really is unfinished.
- Only tested: that patrons do call, that the builder has the years to grant the request, and that
  the patron's speech describes the site correctly. Nothing says that the builder has the money.

**Every part keeps its builder and date, and the guide credits them correctly.**
- Proved: no move removes a part, or changes its design, who began it and when, or anything about a
  finished part. New work is credited to the builder in office, with the years that the move began
  and ended in. A move that's refused changes nothing.
- Proved: the guide has one account for each part of a site. Its plaque has the name and the year of
  whoever began the part, and of whoever finished it.
- Only tested: that a plaque names nobody else, that the stories and the register are right, and
  that the page shows them. One test plays whole games by their buttons, notes who was in office at
  each click, and compares its notes with the plaques.

Prices, debts, the score, the verdicts on promises and letters, saving and the drawings are only
tested. Only the moves are saved, and they're played again through the rules, so editing a saved
book can't break any of the above.

## The code

| In site/src | What it has |
|-|-|
| rules/ | The game, with its claims. It has no vars or views. Start at stack.stet and game.stet |
| words/ | All that the patrons, the annals and the guide say |
| art/ | The SVG cut-outs, and the perspective that places them |
| leaves/ | The leaf beside the book, for each moment of a life and each stop of the tour |
| reading.stet | The saved book, and the reader's place in it |
| life.stet, tour.stet, popup.stet | The two kinds of spread, and the pop-up that they share |

The styles are in site/styles. A change to the prices or the rules changes how a saved book plays
out, so it should come with a new storage key in reading.stet.

It uses Stet's look, tabs, dialogs, icons and data table. It leaves out these parts:
- extra/undo, because the saved list of moves is already the history, and outlasts a reload.
- extra/zoomable, because the tour's close-ups are aimed by the guide, and not dragged by the reader.
- Toasts and tooltips, because the news and each job's terms have to stay on the page to be read.
