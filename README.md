# Seven Master Builders

A pop-up book in which you raise a cathedral from 1180 to 1480. You play seven builders in turn, a
spread each. Answer your patrons, choose what to begin, and seal one instruction for a successor
who has other tastes and other troubles. Whatever you leave half built, they may finish in their
own stone, or turn into an alehouse. On the last spread, a guide explains all of it to visitors.

    stet run --watch    # serves it at http://127.0.0.1:8080
    stet test           # checks the code and runs its tests
    stet release        # writes the site to site/dist

It's written in Stet, whose pages are experimental. It needs Node 22.15 or later to build, and has
been tried only in Chromium.

## Playing

Pick a site by its tab or in the pop-up, and then pick a job. Each job says what it takes in years
and marks, and which promises or letters it would settle. So does a tour of the relics. Pointing at
a job shows it in place.

- A site is a footing, some storeys and a roof. Each part carries the weight of all that's above it.
- Work that a life is too short for is left unfinished. A successor can finish it, or reuse it
  at half the strength, but only if they'd live to see that through. A new use always takes 3 years
  and 10 marks, whatever the builder's troubles.
- A site with a finished storey can have buttresses, and with those and a second finished storey,
  flying buttresses. Each set adds 3 to the strength of the footing and every storey, after any
  halving. They weigh nothing and get no gargoyles. Only wages and fever change their terms, and
  they're refused to a builder who wouldn't live to finish them.
- A site that only buttresses could save is said to need them, or to need flying buttresses if it
  has the first set. Their story names the first part that needed them, even if it's gone since.
- A roof that an earlier builder finished can be built over, with any storey or other roof that
  could go in its place. That takes 3 years longer. The old roof comes down as the job begins, and
  stays down if the job is left unfinished. Its wonder is lost, and so are its offerings once the
  job ends. Its shields and gargoyles move to the storey below, and their stories go with them.
- A patron with nothing else to ask for asks for the new roof that would gain the most wonder over
  an old one, if the builder could begin it today and live to finish it. A tie goes to the first
  site. A letter with no design to ask for offers the same, of any roof and however long it'd take.
- A patron pays for a promise at once, and takes the money back if it's broken. A kept promise
  hangs a shield on the building. A refusal puts a gargoyle on the next wall or roof to be finished.
  A promise is broken once the building allows no one job that would keep it, even if buttresses
  might have helped. One that there are only too few years for stands until the life ends.
- A job or a tour warns if it would leave a promise standing, or a letter that asks for work, with
  too few years for any one job to fulfill it. It doesn't if there were too few already. Only the
  years count, and not the money.
- A patron may ask for what the builder can't afford. Unless one job could keep the promise at once,
  the audience warns that the relics would have to be toured first, or that even touring wouldn't
  raise the money in time. That supposes that later callers are refused.
- A patron can be told to come back later, once. That takes no time, and brings no gift, promise or
  gargoyle. They wait in the ledger until the next job or tour of the relics ends, and then come
  back with the same request, reason and gift. The years, the price and any warning are that day's.
  If the life's second patron is due by then, they're heard straight after, and can be put off too.
- A patron doesn't come back if the life has ended, if what they asked for has been done, or if no
  one job that the builder would live to finish could now do it. Any job or tour that would keep them
  away says so first, and the news and that life's chronicle say so afterward. They leave no shield,
  gargoyle or word from the guide, and the successor never hears of them. Another storey on their
  site doesn't keep them away if their request can still go on top. Nor does it matter if the better
  roof that they chose is no longer the best, or no longer all that there is to ask for.
- Obeying a letter earns its author's savings. Any job on a site defies a letter that says to leave
  it alone. A letter that asks for work is judged as a promise is. So it's forfeit once no one job
  could obey it, even if buttresses later let it be carried out.
- A debt grows by a quarter when it's handed on.
- If paying for a new part took the works into debt, its story gives the ledger's debt when that job
  ended, with any legacy paid or gift taken back. It gives none if nothing was owing by then. Nor
  does the guide tell of a debt that came of finishing another's work, or only of a gift taken back.
- A tour of the relics takes 4 years, or what's left of the life.
- "Pay off the debt" is judged only after a job or a tour of the relics, since a gift may have to be
  paid back. The ledger says so while a gift has left nothing owing. If the letter then goes
  unheeded, the guide tells of the first gift that cleared the debt.
- Wonder is the score. Finished parts earn it, and a kept promise or an obeyed letter earns 2.
- Moves can be taken back to the start of a life, but a sealed letter is final. The ribbons at the
  top turn back to earlier spreads. On the tour, "Back to your place" then starts it again.
- Quick taps count as double clicks, so a run of them on "Tour the relics" makes fewer tours.

The book is saved in the browser after each move, and so is a letter as it's being written. Each new
book deals out the troubles and the patrons afresh. On the tour, pointing at a story or tabbing to
it lights up its part. A click on a part, or on one of its shields or gargoyles, asks the guide
about it. The register and the guide say what a reused part was begun as, and who took down a lost
roof and when. A lost roof counts among the parts that its builder began, but not among those that
the cathedral comes in.

On a phone the years left, the purse and the news stay in view while the leaf scrolls, and so does
the pop-up if the phone is upright. The page fits any width from 320 pixels up.

A book that was saved before there were buttresses opens where it was left, and plays on by today's
rules. So does a move that's taken back and made again.

## The rules that it keeps

The proofs are about site/src/rules, and cover every call there that doesn't panic. None is about
what the page draws, or about any wording but a plaque's. The annals, below, are the game's record
of what happened, from which the news and the guide's stories are told.

Many of the tests use a witness (rules/witness.tests), who watches 280 whole games, all but one of
random moves, and keeps notes of their own, without reading the game's building or its annals.
Patrons are put off in the last 80. The witness does take prices, offerings, and which designs suit
which site from the game. Those have tests of their own, with fixed cases.

**Nothing is built without finished supports that can carry it.**
- Proved, of every building that the code can make: only a footing stands on the ground, nothing
  stands on a roof, whatever has something on it is finished, and the whole-number weight above a
  part is never more than its strength. Work that's only begun counts at its full weight, and
  reused work has half its strength, rounded down. Each set of buttresses then adds 3 to a footing
  or a storey. A site has each set once at most, and never an unfinished one.
- Proved, of every game: a part's supports were all finished by the year in which it was begun. For
  buttresses those are the footing and one storey, and for flying buttresses two.
- Proved: a design counts as too heavy only if some support is unfinished or would be overloaded,
  leaving out the weight of a roof that it would replace. While a builder is at work, a job that the
  building allows is refused only if the purse can't cover its price, or if it's abandoned work or
  buttresses that the builder wouldn't live to finish.
- Only tested: which designs suit which site, that a site is offered buttresses as soon as it may
  have them, how far the bankers will lend, and that the page offers every job that the rules allow
  and shows the right loads. Whether a site needs buttresses, or can never be roofed, is compared
  with a search of all that one site of each size could hold.

**Nothing is taken down but a roof that an earlier builder finished.**
- Proved, of every game. The roof stays on record as it was, and comes down in the year that the
  part in its place is begun, which is credited to the builder in office.
- Only tested: the 3 extra years, the loss of wonder and offerings, where shields and gargoyles
  move to, that the guide never points at a lost roof, and that earlier spreads still show it.

**Patrons ask about the building as it stands.**
- Proved: whenever a patron is waiting for an answer, their request needs new work. It is for a
  footing on an empty site, for a part or a roof that could be begun there today, or about work that
  really is unfinished. If the site has a finished roof, it's for one with more wonder in its place.
- Proved: a patron asks, or asks again, only about a site that isn't already promised, and only for
  a job that the builder has the years to finish. A patron who is due stays away only if there's
  nothing of the kind to ask for. At a first call, a better roof is asked for only if nothing else
  could be, and is then the one that gains the most, on the first site if there's a tie.
- Only tested: that doing the job counts as keeping the promise, when patrons are due, and which
  roof a letter offers. So is the speech, which has to describe the site correctly, and ask for
  "another" of a part that the site already has. It's compared with the witness at every audience.

**A request is put off once at most, and no gift is paid without a promise.**
- Proved: a patron can be put off at a first call, and not on coming back. Each first call uses up
  one of the life's turns. Putting off takes no time, and adds only itself to the annals.
- Proved: a promise adds the gift to the purse. Refusing or putting off changes neither the purse
  nor the promises.
- Proved: when the next job or tour ends, the patron comes back, ahead of anyone else, with the same
  request and gift. If the life is over, or the request has been met or can no longer be made, they
  stay away instead. Nobody is still waiting when a letter is written.
- Proved: the annals have it on record whenever a waiting patron stays away, and at no other time.
- Only tested: that no gift is paid while a patron is away or as they come back, that the second
  patron is heard straight after, the ledger, the news and the speech, and that the guide says
  nothing of a patron who stayed away.

**An audience warns the builder unless the promise could be kept at once.**
- Proved: the rules call for a warning when no one job could keep the promise straight after it's
  made, and at no other time. That supposes that a patron who calls straight after is refused.
- Only tested: which of the two warnings is due otherwise, which is compared with the witness's own
  sums at every audience, and that the page shows the right words for each answer.

**A job or a tour gives each warning whenever it's true, and at no other time.**
- Proved: given the game as a move would leave it, the rules foretell just the verdicts that the
  move adds to the annals, including that a waiting patron stays away. They warn of too few years
  just when a promise, or a letter that asks for work, still stands, and the builder had the years
  for some one job that answers it before the move, but for none after.
- Only tested: which events count as verdicts, that each button is given its own move's warnings,
  their words, and that nothing is kept or obeyed once there are said to be too few years. The
  warnings of every move that could be made in the sample games are compared with the witness, and
  each kind is read back from the page.

**Every part keeps its builder and date, and the guide credits them correctly.**
- Proved: no move removes a part from the record, or changes its design, who began it and when, or
  anything about a finished part. New work is credited to the builder in office, with the years that
  the move began and ended in. A move that's refused changes nothing.
- Proved: only a job builds anything, and only on its own site. It begins the design that was
  chosen, builds the next set of buttresses, or else finishes that site's unfinished part, as drawn
  or for the use that was chosen.
- Proved: time only goes forward, and the builders follow in order. A part is finished in a later
  year than it's begun, and no two are begun in the same year. Work is left unfinished only when a
  life is too short for it, and only a later builder finishes it.
- Proved: the annals are only added to, and each entry has the builder and the year at the start or
  the end of its move. That the right events are entered is only tested.
- Proved: the guide has one account for each part of a site, including its buttresses and lost
  roofs. Its plaque says, word for word, who began the part and when, then who finished it and when
  or that nobody did, and then who took it down and when, if anyone did.
- Proved: the facts behind each story agree with the building or the annals. For instance, a change
  of stone is put down to whoever really finished the part, a design that was too heavy to the
  weakest support under it, and buttresses to the first part that needed them, if any did. The guide
  never leaves out that a part was finished by another, reused or left unfinished.
- Proved: a debt in a part's story is the one in the last entry that the annals have for its job,
  and that entry has the purse which the move left. That the page shows those sums is only tested.
- Only tested: that no other oddity is left out, and which part a gargoyle goes on. So are two sums
  that those proofs take on trust: how many sets of buttresses a part had when it was begun, and the
  load that it put on its footing.
- Only tested: a site that can't be roofed as it stands is blamed on the move after which the
  witness could find no way to roof it. In the workshop's list of supports, each year is beside its
  own builder.
- Only tested: the sentences that are made of those facts, the remarks, the tallies and the
  register. Each name, year and sum in them is compared with the witness, and there may be no
  others. That includes the gift that cleared a debt, and that neither the guide nor the register
  credits a new use to whoever began the work. Page tests read back a whole game's tour and
  register, and the stonework of games in which each successor finishes another's part. Another
  plays whole games by their buttons, notes who was in office at each click, and compares that with
  the plaques.

**A saved book opens as it was left, and plays on by today's rules.**
- Proved: the book records every move that the rules allow, and no other. Taking back removes one
  move at most, and never a sealed letter or the start of a life. A game is saved as its moves,
  which are played again through the rules, so editing a saved book can't break what's proved above.
- Only tested: saving itself, that moves from before there were buttresses keep their old rules and
  all later ones get today's, and that a book plays as it did. Tests open old books, and pin the
  totals of 200 sample games under each set of rules, and of the 80 in which patrons are put off.

**Years, money and the score.**
- Proved: the years and the price that are quoted for a new use and for buttresses, whoever the
  builder is and whatever their trouble. A tour of the relics is quoted at 4 years or the rest of
  the life.
- Only tested: that a tour takes the years quoted, other prices, what a job or a tour does to the
  purse, debts, the score, and the verdicts on promises and letters. The purse, the verdicts and the
  score are compared with the witness after every move.

The drawings are only tested. Tests of the layout check that up to 14 gargoyles and shields each
have their own place on any part, that a click on one picks its part, that the register cuts nothing
short and never scrolls sideways, that the book fits its stage, and that an audience with a warning
shows all three answers on a laptop. Others play a life on five small screens, with the ledger and
the news in view after every move, and check that the tabs are whole and nothing scrolls sideways at
nine widths from 320 up.

## Known limits

- A reload while an input method is composing a word can bring back a postscript of over 100
  characters. "Seal it, and turn the page" then does nothing until it's shortened.
- At some stops of the tour, a site in front can hide the guide.

## The code

| In site/src | What it has |
|-|-|
| rules/ | The game, with its claims. It has no vars or views. Start at stack.stet and game.stet |
| words/ | All that the patrons, the annals and the guide say |
| art/ | The SVG cut-outs, and the perspective that places them |
| leaves/ | The leaf beside the book, for each moment of a life and each stop of the tour |
| reading.stet | The saved book, and the reader's place in it |
| life.stet, tour.stet, popup.stet | The two kinds of spread, and the pop-up that they share |

The styles are in site/styles. A change to the prices or the rules changes how a saved book plays
out, so it needs a new `Edition` in rules/game.stet. A book records how many of its moves were made
in the first edition, and those are played again by that edition's rules for tours and patrons.

It uses Stet's look, tabs, dialogs, icons and data table. It leaves out these parts:
- extra/undo, because the saved list of moves is already the history, and outlasts a reload.
- extra/zoomable, because the tour's close-ups are aimed by the guide, and not dragged by the
  reader.
- Toasts and tooltips, because the news and each job's terms have to stay on the page to be read.
