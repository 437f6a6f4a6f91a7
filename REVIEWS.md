# Reviews

## 2027-01-08, of a280db4

I found three bugs. All are in keeping a game, and none is in its rules.

### What I tried

Everything was on the built page, in Chromium.

- 30 whole autumns of both kinds, including 1 and 9999, played by random clicks. A separate model
  followed the diary, and checked the raids, thefts, rot, five counts, doubts, green labels, menus'
  warnings, putting away and winter maps. All agreed, and each winter was the same after a reload.
- Two tabs on one game, reloads, Back, leaving a game and getting one back, storage that's refused,
  and odd addresses.
- 350 waits lined up, errands that are too late, the keys after Stop and after a menu, targets from
  320 to 1280 wide, and repeated taps on phones as winter comes.

### Bugs, worst first

**1. A reload takes the game on the screen back to an earlier step.**

- Input: in tab A, open `/?autumn=1` and click Wait 5. In tab B, open `/`, which resumes it, click
  Wait 5 three times, and close B. In tab A, go to `/`, which rightly shows step 20 ("Shower in 27
  steps"). Reload A.
- Right answer: step 20. That's the game that the tab was showing, and the only unfinished one.
  README.md says that an autumn's address resumes its game.
- What it did: it showed step 5 ("Shower in 42 steps"), with no warning. In a longer run, two hidden
  boletes went with the lost steps. After one more move there, `/` and `/?autumn=1` both open step
  6, even in a new tab. Step 20 came back only after New autumn, Leave it, and opening
  `/?autumn=1` again, which nothing tells a player to try.

**2. On a phone, one tap too many on Wait throws the winter away.**

- Input: a touch screen of 390 by 844, and `/?autumn=1&jays=wily`. Pick in the moss, hang them on
  the Treetop, take them down once they're dry, and wait until "Winter in 3 steps". Tap the middle
  of Wait 1 four times, 0.4 seconds apart.
- Right answer: the winter stays, or can be got back. It's what SPEC.md has the whole game lead up
  to, and the player was only tapping Wait.
- What it did: the third tap brought the winter, with "Try this one again" beside the finger, and
  the fourth pressed that. The page was at day 1 before the maps could be seen, and a reload didn't
  bring them back. The best score was kept. It depends on the layout: at 360 by 740, in a plain
  autumn with the same line on putting away, that button takes the place of parts of Wait 1 and
  Wait 5, though taps on the middle of Wait 1 missed it. I found no overlap from 768 wide up.

**3. Leaving a winter deletes an unfinished second try at the same autumn.**

- Input: in tab A, play autumn 1 to its winter, starting with the moss, the Treetop and at least
  five waits. In tab B, open `/?autumn=1`, which starts afresh. Click the moss, the Treetop and Wait
  5, and close B at step 14. In tab A, click "Play a new plain autumn". Open `/?autumn=1`.
- Right answer: step 14, with two hanging. README.md says that the browser keeps each game until
  you finish it or agree to leave it, and the player did neither with this one.
- What it did: step 0, with nothing picked. The save was gone, and nothing was asked. In this case
  the second try had so far made the same moves as the first.

### For the owner to decide

- **Should a tab that's been left behind catch up?** Play to step 5, carry the same game on in a
  second tab, and reload the first: it stays at step 5. One tab is enough, too: play to step 5, go
  to `/`, play to step 20, and press Back. Nothing says that there's a later save, and one move
  makes the earlier game the one that resumes. Each tab is meant to keep its own game, but here it
  looks like lost progress.
- **Should damp mushrooms be put away?** The ticket says "what it's carrying", and README.md says
  only the dry ones. Pick in the moss and wait for winter: it shows 2 carried, and doesn't say why
  they weren't put away. The score would be the same either way.
