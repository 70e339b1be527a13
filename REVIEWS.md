# Reviews

## 2027-01-09

One small bug. I found no overloaded part, wrong credit, lost book or panic.

### What I tried

The released page, in Chromium:
- 82 whole books played by their buttons, with patrons promised, refused and put off. Notes of my
  own were compared with every "Too heavy", every plaque, each job's purse and year, and each
  returning patron's request and gift. I read two whole tours, and samples of the rest.
- 48 books saved by two older builds, from before buttresses and from before "Come back later".
  Each opened as it was left, though a finished one starts its tour again.
- Double clicks next to the seal, two tabs moving at once, a new book begun in another tab, a save
  cut short, odd and overlong postscripts, sorting the register, and windows 320 to 1366 px wide.
  Page tests of my own tried full storage, and up to 1,000 random steps.

### Bug: a promise that there's no time left to keep isn't broken, and the job doesn't warn

- **Input.** Seed 1. Odo promises the Bishop a footing for the choir, tours six times, and refuses
  the Abbess. He lays a bedrock footing for the porch, which leaves 6 years, and then a rubble
  footing for the nave. It's 1221, with 1 year left. The quickest footing takes 5.
- **Right answer.** README.md says "A promise is broken as soon as no one job could keep it", and
  that each job says which promises it would settle. So the nave's footing should say "Breaks your
  promise to the Bishop: −25 marks", and the purse in 1221 should be 185.
- **What it did.** That offer says only "Carries 7 → purse 210". In 1221 the purse is 210 and the
  ledger still has the promise, though every job for the choir now says that it breaks it. The gift
  is taken back in 1222.
- The owner may prefer to change the sentence, since the last ticket says that saved books must play
  as they did.

### For the owner to decide

1. **Should doing what a waiting patron wants earn nothing?** Seed 1: put the Bishop off, and the
   ledger says "The Bishop is waiting: lay a footing for the choir". Lay it. He vanishes with no
   news, and there's no gift, shield or wonder: the purse is 65 and the wonder 0, against 90 and 2
   had Odo promised. README.md gives this rule, but nothing on the page warns of it, and the line
   sits among the promises as if it were one.
2. **Should a patron vanish when the years run short?** Seed 1: refuse the Bishop, tour five times,
   and lay a bedrock footing for the porch. Put the Abbess off in 1212, and lay a piled footing for
   the crossing. It's 1220, Odo is still at work, and she's gone. The offer didn't warn of it, and
   the news says nothing. It's also a way to refuse without a gargoyle.
3. **Should a letter be forfeit when it's carried out after all?** Seed 1, refusing every patron: Odo
   lays a rubble footing for the nave, tours, and writes "Give the nave a stout wall." Aveline builds
   an arcade there, buttresses, and then the stout wall. She gets no legacy, and the guide says only
   that she defied the letter. The arcade's offer does warn. README.md has this rule for promises,
   but of letters it says "Obeying a letter earns its author's savings".
4. **Should a phone show the purse at an audience?** At 360 by 740, each audience opens with the
   ledger and the news scrolled behind the pop-up. So the patron's years and price can't be weighed
   without scrolling up, and "The Bishop is asked to come back later" is hidden too. At 320 px the
   Nave and Lady chapel tabs are also cut in half, until the leaf is scrolled sideways.

## 2027-01-09, second review

Three small bugs. I found no lost book or panic. The first review's findings aren't repeated here.

### What I tried

The released page, in Chromium, where the first review didn't look:
- 60 whole books played by their buttons, comparing each debt that the guide gives with the ledger
  of that year, and checking that the tour tells of every promise and letter.
- Clicking on the tour's gargoyles, shields and empty plots, and the tallest tower that can be built.
- The keyboard, a held Enter, touch, editing the middle of a postscript, and an input method.
- Dark mode, forced colors, a tablet, a phone on its side, and a processor six times slower.
- Blocked storage, storage cleared from another tab, the browser's Back button after another tab
  had moved, and serving the page from a folder.

### Bugs

In these inputs, patrons are refused and other years are spent touring, unless it says otherwise.

**1. The guide gives a debt that the works weren't left with.** Of the 172 debts in the stories of
my 60 books, 18 differed from the ledger. In two of those the ledger had no debt at all.
- **Input.** Seed 1. Odo lays bedrock for the porch and the nave, piles for the crossing, and rubble
  for the choir and the Lady chapel. He seals "Give the porch a stout wall", and Aveline builds it.
  In 1237 the legacy is paid, and the purse goes from 1 mark to 20.
- **Right answer.** The guide shouldn't say that she left the works owing. The ledger never shows a
  debt in this book.
- **What it did.** The wall's story has "Aveline borrowed to build it, and left the works owing 10
  marks."
- **It can also be too low.** Seed 1. Odo promises the Bishop, lays bedrock for the porch, the nave
  and the crossing, and begins a rose window in the porch, which ends his life and breaks the
  promise. The ledger for "The cathedral as Odo left it" has a debt of 44. The guide says that he
  "left the works owing 19 marks".
- The guide's sum is the one after the arrow in the job's offer. But the offer lists the legacy or
  the lost gift beside it, and the guide gives it as what was left.

**2. Clicking a gargoyle can take the guide to another site.**
- **Input.** Seed 1, at 1366 by 768. Odo builds a rubble footing and a stout wall in the nave, and
  then a piled footing, a stout wall and a spire for the porch. At the tour's stop for the porch,
  click the cap or the eye of the spire's gargoyle.
- **Right answer.** The spire's story, which explains that gargoyle. The page says "Choose any part
  of the building to ask the guide about it", and a click on the gargoyle's middle does that.
- **What it did.** The tour moves on to the nave, which is behind the gargoyle, and lights up the
  nave's wall or footing. In 24 other books, the very middle of 4 out of 190 gargoyles and shields
  pointed at another site or at nothing.

**3. After a reload in the middle of a word, a letter can't be sealed, and nothing says why.** This
needs a keyboard that composes words, such as a Japanese one. I used Chromium's emulation of one.
- **Input.** At any letter, choose an instruction and type 97 characters of postscript. Compose
  "cathedral", and reload before it's committed. Press "Seal it, and turn the page".
- **Right answer.** The postscript is cut to 100 characters and sealed, as it is without the reload,
  or the page says that it's too long.
- **What it did.** The postscript comes back with 106 characters. The button is enabled, and does
  nothing however often it's pressed.

### For the owner to decide

1. **Should "Back to your place" return to the same stop of the tour?** At any later stop, turn back
   to a life by its ribbon to check what the guide said, and press that button. The tour starts again
   at stop 1 of 10.
2. **Should the guide tell of a debt that came of finishing another's work?** Seed 1: Odo lays
   bedrock for the porch and the nave, piles for the crossing and rubble for the choir, tours once,
   and begins a rose window in the porch. Aveline finishes it, which takes the works from 21 marks to
   a debt of 41. The story has no word of it, as it would if she had begun the part.
3. **Should quick taps on "Tour the relics" all count?** Five taps about 0.4 seconds apart make two
   tours, since the rest are taken for double clicks. A builder who is saving up presses it many
   times running.
