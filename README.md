# The Jays Are Watching

This is a game for the browser. You're a squirrel with five days to dry and hide 80 days' worth of
mushrooms. Three jays remember exactly what they see you put where, and come back for it, so you
sneak, move your stores and pretend to bury things. When winter comes, your pantry is laid beside
each jay's map of it.

It's a page of HTML and SVG, written in Stet. Stet's pages are experimental, and this one has been
tried only in Chromium.

    stet run --watch    # serves the page, and prints its address (needs Node 22.15 or later)
    stet test           # runs the tests, a few of them in Chromium
    stet prove          # proves the claims
    stet release        # writes the site to site/dist

## A first game

Serve the page, and add `?autumn=1` to its address. Let the squirrel finish each move before you
make the next.

1. Click the two brown mushrooms just left of the squirrel. The diary says "You picked 2 in the
   moss."
2. Click the Treetop. The diary says "You hung 2 on the Treetop."
3. Click Wait 5 four times. Both mushrooms now sparkle, which means that they're dry.
4. Click the Treetop again. The diary says "You took 2 from the Treetop."
5. Click the Old Nest, whose label is green. Under "Hide 2 dry", its menu says "No jay will see."
6. Choose that. The diary says "You hid 2 dry at the Old Nest. No jay saw." Your pantry now shows
   "10 of 80 days".

If you've played this autumn before, the page resumes that game, so use a private window.

## The rules

### Errands and time

Time passes in steps, and only while the squirrel runs, works or waits. Clicks line up as errands,
and a badge gives each place its first turn, not counting waits. Tab and Enter work too. The keys 1
and 5 wait, and S stops the squirrel, though it does nothing while a menu is open.

### Mushrooms

Every picked mushroom is carried, hanging, hidden, stolen or spoiled, and the last two are for good.
Your score is the days of food in those that are dry and hidden in winter.

- Your paws and each twig hold four mushrooms, and a hiding place holds six. Each errand moves as
  many as it can. At a twig, you hang the damp ones and take down the dry ones.
- A mushroom is picked damp, and dries only while it hangs in the sun. A shower soaks whatever is
  hanging, even if it was dry. One that you've taken down stays dry.
- At a hiding place, you can hide mushrooms, dig them up or only pretend.
- A mushroom that's hidden damp can't be dried, dug up or stolen, and rots at the next nightfall.
  Nothing spoils in your paws or on a twig.

### Jays

A jay's *count* for a place is how many mushrooms it believes are there. It starts out knowing
nothing.

- From the day that it arrives, a jay watches from a perch, and beams show what it can see now. It
  sees nothing in the rain, or while it's raiding.
- Its count rises by what it sees you hide, and by three for a pretense. A jay doesn't know how much
  a place holds, so there's no cap. The count falls by what it sees you dig up, but never below
  zero, and its own search sets it to zero.
- A jay that expects food anywhere raids once a day, at its own time. It goes to the place with its
  highest count, and takes all that's dry there. The kind of mushroom doesn't matter, so cheap ones
  make good decoys. In a tie, it prefers the place that it saw used first.
- If Old Gall finds nothing, and expects food elsewhere, he searches a second place. So one empty
  decoy won't stop him, though the coach's advice to pretend elsewhere is the same for him.
- A jay is *fooled* by any search that finds nothing to eat if, since its count for that place was
  last zero, it believed a pretense there or missed you digging something up there. That holds even
  if a rival or rot also had a part.
- A hiding place's label is green if no jay would believe a burial there by the time you arrive. In
  a plain autumn, that means that none will see.

### Wily autumns

A first visit gets a plain autumn. "New autumn" and the winter also offer a wily one, which has the
same showers, sprouting and perches, and two more rules. A game never changes kind.

- **Tailing.** A jay that would be watching, and whose count is zero for every place, tails you. It
  has no beams, and sees whatever you do at any hiding place. It goes back to its perch while any
  count is above zero, and to shelter from the rain.
- **Doubt.** A jay that's fooled at a place doubts it, and shows under its label with a question
  mark. It believes no burial there, real or pretended, so its count stays zero and it never raids
  there. The doubt ends only when that jay sees you dig something up there, and its count then stays
  zero until the next burial that it sees.

When you're tailed and carry dry mushrooms, the coach teaches the pretense. Its warnings of a raid,
of winter and of the weather come first.

### Winter

Once the last step is over, in either kind of autumn, the squirrel puts the dry mushrooms in its
paws into the nearest hiding place that has room. That takes no step and no click, and the winter
says what went where.

- Nearest means the fewest steps from where the squirrel stands, even partway along an errand. Ties
  go in this order: Stump, Stone, Leaf Pile, Log, Hollow, Knothole, Old Nest.
- Those worth the most days go in first. When a place is full, the rest go to the next nearest,
  measured from the same spot. Any that fit nowhere stay carried.
- The last nightfall is part of the last step, so what rots then leaves room.
- Damp mushrooms stay in the paws, since they could only rot. Whatever is hanging stays on its twig.
- No jay sees this, not even one that's tailing. Their maps are compared with the pantry as it ends
  up.

## Fine points

### Notices, tooltips and labels

- No notice or tooltip takes a click or a tap that's meant for the game. The pointer goes through a
  refusal or a tooltip, to whatever lies under it.
- An errand that would come to nothing is refused, and a notice says why for three seconds. Only the
  newest shows, and it keeps to the half of the window that Wait and Stop aren't in.
- If the game can't be saved, that notice lies over the title until it's dismissed.
- Notices, tooltips and menus allow for the errands that are lined up. "In 6 steps" counts from the
  end of those, while the countdowns to shade, showers and raids count from now.
- If a shower or a jay gets the last dry mushrooms at a place before the squirrel arrives, that's
  the reason given, even if they're yet to be dried or hidden. It isn't if your own errands take
  them.
- Every hiding place shows its name. On a phone, a twig shows its own only while the coach is naming
  it.
- For two seconds after winter comes, its three buttons are dimmed, and can't be pressed in any way.
  A reloaded winter has no such pause.

### Addresses and saves

The address names the autumn, as in `?autumn=7` or `?autumn=7&jays=wily`, so a friend who opens it
gets the same weather and the same jays. Any other value for `jays` means plain.

- The browser keeps each game until you finish it or agree to leave it, but not the errands that
  were still lined up. It also keeps your best score of each kind until that's beaten.
- The two kinds of a number are separate games. A save or a score that names no kind is plain.
- An autumn's address resumes its game, and the bare address resumes the latest of either kind. One
  with `jays` but no number resumes the latest of that kind, or else starts one.
- A reload shows the game that the tab was showing, at its step, however the tab came by it. So a
  tab that's left behind keeps its own game, even if another has carried that game on, and a move
  there makes it the one that resumes. To catch up, send it to the bare address.
- A save is a list of moves, which is played again under all of these rules when it's opened. So
  reloading a finished game scores it afresh, and that can beat the best score.

## What's proved

These six rules are proved for both kinds of autumn, and site/src/rules/laws.stet has the main
claims in the same order.

1. **A jay raids only places that it saw used, and goes first to the one it believes is richest.**
   One that expects food sets off at its own time. No other flight begins, except as a raid's next
   try, and each counts down a step at a time. A mushroom is stolen only as its thief lands on its
   hiding place, and a landing leaves nothing dry there.
2. **A jay counts what it sees, and doubts only places where it was fooled.** The rules above for
   when it watches, when it tails and how its counts change all hold, and it learns in no other way.
   A doubt begins only as its jay lands on the place, keeps that count at zero and that jay away,
   and ends exactly when the jay sees a dig there. No jay doubts in a plain autumn, and no step
   changes a game's kind.
3. **A player who never pretends and never digs fools no jay,** and causes no doubt. A jay is fooled
   no more often than it finds nothing. The diary never makes up a pretense or a dig, and names a
   jay as a witness at each place that it knows of.
4. **A mushroom stored before it is dry will rot** at the next nightfall. Nothing saves it, and
   nothing else spoils. A mushroom is picked needing all of its sun, and gets that only on a sunny
   twig, a step at a time. Only rain makes it damper, and one that has once been dry never spoils.
   The score is the food in the dry, hidden mushrooms, and no others.
5. **Every picked mushroom is carried, hanging, hidden, stolen or spoiled.** The five totals are
   right, and add up to the number picked. Only a pick adds a mushroom, and none vanishes or comes
   back from theft or rot. Apart from those and putting away, one moves only when the squirrel is
   there and moves it. Picking, hiding and digging up move as many as they can, and no step or
   putting away leaves the paws, a twig or a hiding place over its limit.
6. **What's dry in the paws is put away when winter comes,** and at no other time. Nearer places are
   filled first, the most filling mushrooms go in first, and one stays carried only if every place
   is full. No other mushroom moves, the clock, the jays and the diary don't change, and no damp
   mushroom is in a hiding place in winter.

These are proved too:

- The figures and doubts for each jay's winter map are right, and so is the countdown to a raid.
- The mushrooms that the coach points to are there, and a jay that it says is tailing you really is.
  It never just says to hide them while you're tailed.
- Saving a game never replaces an unfinished game of the other kind. A save is dropped only as a
  step is played or a game is given up, and giving up follows a yes.

The six rules bind every public method of Game, including one that's added later. The compiler
checks that other modules change a game only through the methods that package.stet lists, and that
every theft is made inside a step. Replacing the whole game, as a new autumn does, is outside them.
They say nothing of a step that panics, and indexes and arithmetic are checked at run time wherever
the compiler can't show that they're safe.

## What's only tested

- **The numbers.** The proofs take these as given: what each perch overlooks, each twig's hours of
  sun, how fast mushrooms dry and soak, how many days each is worth, the jays' timetable, the size
  of a pretense, the limits, how far away each place is, and the order for places that are as near.
- **The wood.** No proof says that a click lines up the right errand, or that the squirrel gets
  there. None covers the showers, the sprouting or the changes of perch.
- **Which empty searches fool a jay.** Its doubts and its times fooled both depend on that.
- **Five rules in a whole game.** Each is proved only of the function that does the job: a jay's
  choice in a tie, second tries, that being fooled leaves a doubt, how many are hung or taken down,
  and what a patch loses. In a swap at a twig, even that proof gives only the number left hanging,
  and not that damp and dry really change places.
- **What the page says and draws.** That's the rest of the diary, the green labels, the warnings,
  the reasons for refusals, the pantry's own map, the verdict, the line on what was put away, each
  jay's totals, and all wording, timing and layout.
- **The coach's judgment.** No proof says that a jay is really after the store that it names, or
  which advice comes first.
- **The rest of saving.** Only tests show that games and best scores are kept, that the right game
  comes back, and that its moves play out as they did when it was saved.

An erratic player plays hundreds of autumns of each kind, both on the game and on a plain model with
its own copy of the numbers. The mushrooms, the jays, the diary, the times fooled and what's put
away have to agree after every step. Such games also check the plans, the warnings, the reasons for
refusals and the replay of a save, and 200 of each kind are pinned to known raids, pantries and
maps. Three simple players check the balance of a plain autumn: one that ignores the jays goes
hungry, and those that sneak or bluff do more than twice as well.

Page tests play through what's drawn, including the first game above, and read the figures back.
They come and go between autumns and tabs, and check what notices and tooltips cover. In windows
from 360 to 1920 pixels wide, they check that each label is inside the picture, is clear of the
others and of the patches, and leaves about two thirds or more of each hiding place in view.

## The code

All of it is in site/src.

- rules/ is the game, with its claims and no page code. The spec functions and rules/model.tests
  repeat the code on purpose, so that one slip can't change both.
- play.stet has the game that's being played. opening.stet chooses the first one, from what
  address.stet and saves.stet give it, and scores.stet keeps the best scores.
- art/ has the drawings, scene/ the wood as it's played, panels/ what's around that, and ending/ the
  winter.
- The rules' tests share rules/helpers.tests and rules/players.tests, and the page tests share
  testing/.

The page uses Stet's look, icons, dialog, menus, tooltips, toasts and shortcuts. It leaves out
extra/data_table: the winter's comparison is drawn as maps, and the three kinds of mushroom in the
help are picture cards, so there's no table.
