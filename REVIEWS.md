# Reviews

## 2027-01-08, of a280db4

I found three bugs. All are in keeping a game, and none is in its rules.

### What I tried

Everything was on the built page, in Chromium.

- 30 whole autumns of both kinds, including 1 and 9999, played by random clicks. A separate model
  followed the diary, and checked the raids, thefts, rot, five counts, doubts, green labels, menus'
  warnings, putting away and winter maps. All agreed, and each winter was the same after a reload.
- Two tabs on one game, reloads, Back, leaving a game and getting one back, storage that's refused,
  and odd addresses.
- 350 waits lined up, errands that are too late, the keys after Stop and after a menu, targets from
  320 to 1280 wide, and repeated taps on phones as winter comes.

### Bugs, worst first

**1. A reload takes the game on the screen back to an earlier step.**

- Input: in tab A, open `/?autumn=1` and click Wait 5. In tab B, open `/`, which resumes it, click
  Wait 5 three times, and close B. In tab A, go to `/`, which rightly shows step 20 ("Shower in 27
  steps"). Reload A.
- Right answer: step 20. That's the game that the tab was showing, and the only unfinished one.
  README.md says that an autumn's address resumes its game.
- What it did: it showed step 5 ("Shower in 42 steps"), with no warning. In a longer run, two hidden
  boletes went with the lost steps. After one more move there, `/` and `/?autumn=1` both open step
  6, even in a new tab. Step 20 came back only after New autumn, Leave it, and opening
  `/?autumn=1` again, which nothing tells a player to try.

**2. On a phone, one tap too many on Wait throws the winter away.**

- Input: a touch screen of 390 by 844, and `/?autumn=1&jays=wily`. Pick in the moss, hang them on
  the Treetop, take them down once they're dry, and wait until "Winter in 3 steps". Tap the middle
  of Wait 1 four times, 0.4 seconds apart.
- Right answer: the winter stays, or can be got back. It's what SPEC.md has the whole game lead up
  to, and the player was only tapping Wait.
- What it did: the third tap brought the winter, with "Try this one again" beside the finger, and
  the fourth pressed that. The page was at day 1 before the maps could be seen, and a reload didn't
  bring them back. The best score was kept. It depends on the layout: at 360 by 740, in a plain
  autumn with the same line on putting away, that button takes the place of parts of Wait 1 and
  Wait 5, though taps on the middle of Wait 1 missed it. I found no overlap from 768 wide up.

**3. Leaving a winter deletes an unfinished second try at the same autumn.**

- Input: in tab A, play autumn 1 to its winter, starting with the moss, the Treetop and at least
  five waits. In tab B, open `/?autumn=1`, which starts afresh. Click the moss, the Treetop and Wait
  5, and close B at step 14. In tab A, click "Play a new plain autumn". Open `/?autumn=1`.
- Right answer: step 14, with two hanging. README.md says that the browser keeps each game until
  you finish it or agree to leave it, and the player did neither with this one.
- What it did: step 0, with nothing picked. The save was gone, and nothing was asked. In this case
  the second try had so far made the same moves as the first.

### For the owner to decide

- **Should a tab that's been left behind catch up?** Play to step 5, carry the same game on in a
  second tab, and reload the first: it stays at step 5. One tab is enough, too: play to step 5, go
  to `/`, play to step 20, and press Back. Nothing says that there's a later save, and one move
  makes the earlier game the one that resumes. Each tab is meant to keep its own game, but here it
  looks like lost progress.
- **Should damp mushrooms be put away?** The ticket says "what it's carrying", and README.md says
  only the dry ones. Pick in the moss and wait for winter: it shows 2 carried, and doesn't say why
  they weren't put away. The score would be the same either way.

## 2027-01-08, a second review, of d17f188

I found three more bugs. All are in the controls and what they say, and none changes a rule or loses
a save. The code hasn't changed since the review above, so its bugs still stand.

### What I tried

I used the released page in Chromium, with a mouse and with an emulated touch screen.

- What notices and tooltips cover, in short phone and laptop windows, and what refusals and tooltips
  say while errands are lined up. The bugs are here.
- Four whole autumns at once, two of each kind, in four tabs of one browser, with random errands
  lined up and stopped partway. The panels, labels and tooltips were the same after each of 106
  reloads. Both best scores were right, and no finished game was left among the unfinished.
- Quitting the browser during a wait, and Back to a page that was still in memory after playing
  another autumn. No step was lost.
- Winter coming under an open menu, tooltip, help or "Leave this autumn?". A held Enter, a double
  click on a menu's choice, AZERTY, Caps Lock, the number pad, dark mode, a phone on its side, and
  280 steps of pretending on a processor slowed six times.
- The 28 tests in rules/plain.tests, wily.tests and winter.tests, run as JavaScript. They passed.

### Bugs, worst first

**4. On a phone, a refusal covers Wait and Stop, and tapping them keeps it there.**

- Input: a touch screen whose window is 390 by 664, which is about what a phone has under its
  browser's bars, and `/?autumn=1`. Pick in the moss, and hang them on the Treetop. Tap the Treetop
  again, which says "These need more sun." Then tap the middle of Wait 5, every second or two.
- Right answer: each tap waits five steps. Waiting is just what that notice calls for.
- What it did: the notice lay over all three buttons, and 12 taps in 24 seconds left the game at
  step 9, with the notice still there. It goes only by its ×, or when it's left alone for a few
  seconds. Stop is lost too: pick in the moss, tap the Treetop twice, and tap Stop at step 5. The
  squirrel ran on and hung both at step 9, while with one tap on the Treetop it stopped at 5. A tap
  on Wait 5 was also lost at 360 by 640, 375 by 635, 393 by 660 and 412 by 700. At 360 by 740 it
  takes more than one notice to cover the buttons, and at 390 by 844 three didn't.

**5. Behind a lined-up errand, a refusal gives a reason that the picture contradicts.**

- Input: `/?autumn=1`. Pick in the moss, hang them on the Treetop, and wait until step 40, when both
  sparkle. Click Wait 5 twice and then the Treetop, at once.
- Right answer: "The shower will soak these first.", which the page says when the run itself is what
  takes too long. The two are dry, and Stop and another click would still save them.
- What it did: at step 42 it said "These need more sun.", with both sparkling in the sun and the
  shower five steps off. That tells the player to go on waiting, which soaks them.
- A raid does the same. Take the two down at step 40, and hide them in the Hollow, which Pip sees.
  Click Wait 5 twice, and open the Hollow's menu. At step 48 it said "2 of 6", and under that
  "There's nothing good to dig up.", in place of "A jay will get there first."

**6. A lower twig's tooltip stays over the bough above it, and takes the click.**

- Input: a window of 1280 by 720, and `/?autumn=1`. Pick in the moss. Rest the mouse on the Birch
  Twig, move it straight up to where the Morning Bough's label is, and click.
- Right answer: the tooltip is the Morning Bough's, "Shade comes in 40 steps", and the click sends
  the squirrel there.
- What it did: three seconds later the Birch Twig's tooltip was still under the pointer, in the
  label's place, saying "Shade comes in 26 steps" with no twig's name. The click sent the squirrel
  nowhere, and a second one worked. The Pine Twig does the same to the Evening Bough. Both also
  happened at 1366 by 650 and 1536 by 730, and neither at 1920 by 950.

### For the owner to decide

- **Should the coach give other advice against Old Gall?** In plain autumn 1, take two dry boletes
  down at step 40, wait until 120, and hide them in the Old Nest. The coach says "Move it, or be
  seen pretending to bury more somewhere else." Pretend at the Hollow twice, which he sees, and it
  still says the same. He finds the Hollow empty, flies on, and steals both. One empty decoy never
  stops him, and the coach doesn't say that it takes two, though the jays' panel does say "The Old
  Nest is next."
- **Should "in 6 steps" count the errands that are lined up?** In autumn 1, pick in the moss, and
  click Wait 5 five times. At step 4 the Birch Twig's tooltip is "Hang 2, in 6 steps. Shade comes in
  24 steps." Click, and they're hung 29 steps later, in the shade. The first figure counts from the
  end of the errands, and the second from now, as the countdowns to showers and raids do.
- **Should S stop the squirrel while a hiding place's menu is open?** Press 5, click the Log, and
  press S: all five steps pass. README.md says only that S stops, and that menu is where a player
  learns that a jay will get there first.
