# Seven Master Builders

This is a game in the form of a pop-up book, in which you raise a cathedral from 1180 to 1480. You
play seven builders in turn, a spread each. You answer your patrons, choose what to begin, and seal
one instruction for a successor who has other tastes and other troubles. Whatever you leave half
built, they may finish in their own stone, or turn into an alehouse. On the last spread, a guide
explains all of it to visitors.

## Running it

The page is written in Stet, whose pages are experimental. It needs Node 22.15 or later to build,
and has been tried only in Chromium. Run these in this folder.

    stet run --watch    # serves it at http://127.0.0.1:8080
    stet test           # checks the code and runs its tests
    stet prove          # proves its claims
    stet release        # writes the site to site/dist

## A first life

Each new book deals out the troubles and the patrons afresh, so your years and prices will vary.
These steps work in any book. Whenever a patron calls during them, press **Refuse**.

1. Press **Begin in 1180**. Odo arrives with 70 marks and 42 years. Press **Take up the compasses**,
   and refuse the patron who asks for a footing.
2. Choose the **Nave** tab, or click its plot in the pop-up. Each job there says what it takes in
   years and marks, and pointing at one shows it in place.
3. Press **Piled footing**, then **Stout wall**, and then **Timber roof**. The leaf says "The nave
   is complete.", the footing "carries 6 of 12", and your wonder is 3. The patron whom you refused
   is now a gargoyle on the wall.
4. Press **Tour the relics** until Odo's years are gone. Take your time, since quick presses count
   as double clicks and make fewer tours.
5. Choose **Leave the north tower alone**, and press **Seal it, and turn the page**. Aveline
   arrives, and you can break Odo's seal to read what he wrote.

## The rules

### Building

- A site has a footing, some storeys and a roof. Each part carries the weight of all that's above
  it.
- Wonder is the score. Finished parts earn it, and a kept promise or an obeyed letter earns 2.
- Work that a life is too short for is left unfinished. A successor can finish it, or reuse it at
  half the strength, but only if they'd live to see that through. A new use always takes 3 years and
  10 marks, whatever the builder's troubles.

### Buttresses

- A site with a finished storey can have buttresses. With those and a second finished storey, it can
  have flying buttresses. They're refused to a builder who wouldn't live to finish them.
- Each set adds 3 to the strength of the footing and of every storey, after any halving. Buttresses
  weigh nothing, and only wages and fever change their terms.
- A site that only buttresses could save is said to need them, or to need flying buttresses if it
  has the first set.

### Building over a roof

- A roof that an earlier builder finished can be built over, with any storey or other roof that
  could go in its place. That takes 3 years longer.
- The old roof comes down as the job begins, and stays down if the job is left unfinished. Its
  wonder is lost, and so are its offerings once the job ends. Its shields and gargoyles move to the
  storey below, and their stories go with them.

### Money

- Offerings come in every year. A tour of the relics doubles them, and takes 4 years or what's left
  of the life.
- The bankers lend up to 100 marks, unless they're wary. A debt grows by a quarter when it's handed
  on.

### Patrons

- One patron calls when a builder takes office, and another when half of the life has gone.
- A patron pays for a promise at once, and takes the money back if it's broken. A kept promise hangs
  a shield on the building. A refusal puts a gargoyle on the next wall or roof to be finished, and
  never on buttresses.
- A promise is broken once the building allows no one job that would keep it, even if buttresses
  might have helped. One that there are only too few years for stands until the life ends.
- A patron with nothing else to ask for asks for the new roof that would gain the most wonder over
  an old one, if the builder could begin it today and live to finish it. A tie goes to the first
  site.

### Putting a patron off

- A patron can be told to come back later, once. That takes no time, and brings no gift, promise or
  gargoyle. They wait in the ledger until the next job or tour of the relics ends.
- They come back with the same request, reason and gift, but the years, the price and any warning
  are that day's. If the life's second patron is due by then, that one is heard straight after, and
  can be put off too.
- They stay away if the life has ended, if what they asked for has been done, or if no one job that
  the builder would live to finish could now do it. The news and that life's chronicle say so. They
  leave no shield, gargoyle or word from the guide, and the successor never hears of them.
- Another storey on their site doesn't keep them away if their request can still go on top. Nor does
  it matter if a better roof is no longer the best, or no longer all that there is to ask for.

### Letters

- Obeying a letter earns its author's savings, which are 30 marks.
- A letter that asks for work is judged as a promise is. So it's forfeit once no one job could obey
  it, even if buttresses later let it be carried out.
- Any job on a site defies a letter that says to leave it alone.
- "Pay off the debt" is judged only after a job or a tour of the relics, since a gift may have to be
  paid back. The ledger says so while a gift has left nothing owing.
- A builder who has no design to ask for is offered the better roof that would gain the most, as a
  patron would choose it. It may replace any roof, however long that would take.

### Warnings

- Each job and each tour of the relics says which promises or letters it would settle, and whether
  it would keep a waiting patron away.
- It also warns if it would leave a promise standing, or a letter that asks for work, with too few
  years for any one job to fulfill it. It doesn't if there were too few already. Only the years
  count, and not the money.
- A patron may ask for what the builder can't afford. Unless one job could keep the promise at once,
  the audience warns that the relics would have to be toured first, or that even touring wouldn't
  raise the money in time. That supposes that later callers are refused.

### The guide's tour

- Pointing at a story or tabbing to it lights up its part. A click on a part, or on one of its
  shields or gargoyles, asks the guide about it.
- The register and the guide say what a reused part was begun as, and who took down a lost roof and
  when. A lost roof counts among the parts that its builder began, but not among those that the
  cathedral comes in.
- The story of a set of buttresses names the first part that needed them, even if it has since gone.
- If paying for a new part took the works into debt, its story gives the ledger's debt when that job
  ended, with any legacy paid or gift taken back. It gives none if nothing was owing by then, or if
  the debt came of finishing another's work, or only of a gift taken back.
- If "Pay off the debt" went unheeded though a gift had cleared it, the guide tells of the first
  such gift.

### The book

- Moves can be taken back to the start of a life, but a sealed letter is final.
- The ribbons at the top turn back to earlier spreads. On the tour, "Back to your place" then starts
  it again.
- The book is saved in the browser after each move, and so is a letter as it's being written.
- A book that was saved before there were buttresses opens where it was left, and plays on by
  today's rules. So does a move that's taken back and made again.
- The page fits any width from 320 pixels up. On a phone the years left, the purse and the news stay
  in view while the leaf scrolls, and so does the pop-up if the phone is upright.

## Known limits

- A reload while an input method is composing a word can bring back a postscript of over 100
  characters. "Seal it, and turn the page" then does nothing until it's shortened.
- At some stops of the tour, a site in front can hide the guide.

## What is proved, and what is only tested

The proofs are about site/src/rules, and cover every call there that doesn't panic. None is about
what the page draws, or about any wording but a plaque's. Whatever isn't listed as proved is only
tested. The first three headings are the brief's rules.

Many tests use a *witness*, who watches 280 whole games of mostly random moves and keeps separate
notes. The witness takes prices, offerings and which designs suit which site from the game, so those
are tested with fixed cases. The *annals* are the game's own record, from which the news and the
stories are told.

### Nothing is built without finished supports that can carry it

These are proved:
- Only a footing stands on the ground, and nothing stands on a roof. A part's supports were all
  finished by the year in which it was begun, and so were the storeys that buttresses need.
- The whole-number weight above a part is never more than its strength. Work that's only begun
  counts at its full weight. Reused work has half its strength, rounded down, and each set of
  buttresses then adds 3. A site has each set once at most, and never an unfinished one.
- A design is too heavy only if some support is unfinished or would be overloaded, leaving out a
  roof that it would replace. A builder at work is refused a job that the building allows only for
  want of money, or of years for abandoned work or buttresses.

Only tests cover which designs suit which site, when buttresses are offered or needed, and that the
page offers every allowed job and shows the right loads.

### Patrons ask about the building as it stands

These are proved:
- A request always needs new work. It's for something that could be begun on its site today, or
  about work that really is unfinished. On a roofed site it's for a roof with more wonder.
- A patron asks only about a site that isn't already promised, and only for a job that the builder
  has the years to finish. A turn to call is passed over only if there's no such thing to ask for.
- At a first call, a better roof is asked for only if nothing else could be, and is then the one
  that gains the most, on the first site if there's a tie.

Only tests cover when patrons are due, that doing the job keeps the promise, and that the speech
describes the site correctly and asks for "another" of a part that it already has.

### Every part keeps its builder and date, and the guide credits them correctly

These are proved:
- No move removes a part from the record, or changes its design, who began it and when, or anything
  about a finished part. A move that's refused changes nothing.
- Only a job builds anything. It does what was chosen, on its own site, and is credited to the
  builder in office, with the years in which it began and ended.
- Time only goes forward, and the builders follow in order. A part is finished in a later year than
  it's begun, and no two are begun in the same year. Work is left unfinished only when a life is too
  short for it, and only a later builder finishes it.
- The annals are only added to, and each entry is dated to the start or the end of its move.
- The guide has one account of each part of a site, including its buttresses and lost roofs. Its
  plaque says, word for word, who began it, who finished it if anyone did, and who took it down if
  anyone did, each with the year.
- The facts behind each story agree with the building or the annals, and never leave out that a part
  was finished by another, reused or left unfinished. A debt among them is the one that its job
  left.

Only tests cover that the right events are entered in the annals, that no other oddity is left out,
which part a gargoyle goes on, and who is blamed for a site that can't be roofed. The proofs take
two sums on trust: how many sets of buttresses a part had when it was begun, and the load that it
put on its footing. The stories' sentences, the remarks, the tallies and the register are tested by
comparing each name, year and sum with the witness.

### The other rules

These are proved:
- Nothing is taken down but a roof that an earlier builder finished.
- A promise adds its gift to the purse, and no other answer changes the purse or the promises.
- A patron can be put off at a first call, which takes no time, and not on coming back. When the
  next job or tour ends, they come back ahead of anyone else, with the same request and gift, unless
  the life is over or the request has been met or can no longer be made. The annals record it just
  when they stay away.
- The rules call for a warning at an audience just when no one job could keep the promise at once.
- Given the game as a move would leave it, the rules foretell just the verdicts that the move adds
  to the annals. They warn of too few years just as "Warnings" says.
- A job takes the years that were quoted, or else the rest of the life. New uses and buttresses are
  quoted as the rules say, and so are the years of a tour.
- The book records every move that the rules allow, and no other. Taking back removes one move at
  most, and never a sealed letter or the start of a life. A saved book is played again through the
  rules, so editing it can't break what's proved above.

Only tests cover the other prices, the purse, the bankers' limit, debts, the score, and the verdicts
on promises and letters. They alone cover what building over a roof costs and loses, which roof a
letter offers, which of an audience's two warnings is due, and that each button shows its own
warnings. Saving, old books, the drawings and the layout are only tested too.

## The code

| In site/ | What it has |
|-|-|
| src/rules/ | The game and its claims, with no vars or views. Start at stack.stet and game.stet |
| src/rules/game/ | The parts of a game: work, audiences and succession, and the specs that its claims use |
| src/words/ | All that the patrons, the annals and the guide say |
| src/art/ | The SVG cut-outs, and the perspective that places them |
| src/leaves/ | The leaf beside the book, for each moment of a life and each stop of the tour |
| src/reading.stet | The saved book, and the reader's place in it |
| src/life.stet, tour.stet, popup.stet | The two kinds of spread, and the pop-up that they share |
| src/page_tests/ | The tests that open the page, in a file for each subject |
| src/testing/ | What the tests share: scripted games, sample games, the witness and the page's reader |
| styles/ | The style sheets. phone.css has the whole layout for small screens |

A test that needs no page is beside the module that it checks, and words/testimony.tests compares
all that's said with the witness. The spec functions, the witness and the tests' own sums and
wording look like copies of the code. Keep them separate from it, or one slip would change both.

A change to the prices or the rules changes how a saved book plays out, so it needs a new `Edition`
in rules/game.stet. A book records how many of its moves were made in the first edition, and those
are played again by that edition's rules for tours and patrons.

The page uses Stet's look, tabs, dialogs, icons and data table. It leaves out these parts:
- It has no extra/undo, because the saved list of moves is already the history, and outlasts a
  reload.
- It has no extra/zoomable, because the guide aims the tour's close-ups, and the reader doesn't drag
  them.
- It has no toasts or tooltips, because the news and each job's terms have to stay on the page.
