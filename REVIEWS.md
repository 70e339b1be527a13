# Reviews

## 2027-01-09

One small bug. I found no overloaded part, wrong credit, lost book or panic.

### What I tried

The released page, in Chromium:
- 82 whole books played by their buttons, with patrons promised, refused and put off. Notes of my
  own were compared with every "Too heavy", every plaque, each job's purse and year, and each
  returning patron's request and gift. I read two whole tours, and samples of the rest.
- 48 books saved by two older builds, from before buttresses and from before "Come back later".
  Each opened as it was left, though a finished one starts its tour again.
- Double clicks next to the seal, two tabs moving at once, a new book begun in another tab, a save
  cut short, odd and overlong postscripts, sorting the register, and windows 320 to 1366 px wide.
  Page tests of my own tried full storage, and up to 1,000 random steps.

### Bug: a promise that there's no time left to keep isn't broken, and the job doesn't warn

- **Input.** Seed 1. Odo promises the Bishop a footing for the choir, tours six times, and refuses
  the Abbess. He lays a bedrock footing for the porch, which leaves 6 years, and then a rubble
  footing for the nave. It's 1221, with 1 year left. The quickest footing takes 5.
- **Right answer.** README.md says "A promise is broken as soon as no one job could keep it", and
  that each job says which promises it would settle. So the nave's footing should say "Breaks your
  promise to the Bishop: −25 marks", and the purse in 1221 should be 185.
- **What it did.** That offer says only "Carries 7 → purse 210". In 1221 the purse is 210 and the
  ledger still has the promise, though every job for the choir now says that it breaks it. The gift
  is taken back in 1222.
- The owner may prefer to change the sentence, since the last ticket says that saved books must play
  as they did.

### For the owner to decide

1. **Should doing what a waiting patron wants earn nothing?** Seed 1: put the Bishop off, and the
   ledger says "The Bishop is waiting: lay a footing for the choir". Lay it. He vanishes with no
   news, and there's no gift, shield or wonder: the purse is 65 and the wonder 0, against 90 and 2
   had Odo promised. README.md gives this rule, but nothing on the page warns of it, and the line
   sits among the promises as if it were one.
2. **Should a patron vanish when the years run short?** Seed 1: refuse the Bishop, tour five times,
   and lay a bedrock footing for the porch. Put the Abbess off in 1212, and lay a piled footing for
   the crossing. It's 1220, Odo is still at work, and she's gone. The offer didn't warn of it, and
   the news says nothing. It's also a way to refuse without a gargoyle.
3. **Should a letter be forfeit when it's carried out after all?** Seed 1, refusing every patron: Odo
   lays a rubble footing for the nave, tours, and writes "Give the nave a stout wall." Aveline builds
   an arcade there, buttresses, and then the stout wall. She gets no legacy, and the guide says only
   that she defied the letter. The arcade's offer does warn. README.md has this rule for promises,
   but of letters it says "Obeying a letter earns its author's savings".
4. **Should a phone show the purse at an audience?** At 360 by 740, each audience opens with the
   ledger and the news scrolled behind the pop-up. So the patron's years and price can't be weighed
   without scrolling up, and "The Bishop is asked to come back later" is hidden too. At 320 px the
   Nave and Lady chapel tabs are also cut in half, until the leaf is scrolled sideways.
