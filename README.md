# The Jays Are Watching

You're a squirrel with five days to dry and hide 80 days' worth of mushrooms. Three jays remember
exactly what they see you put where, and come back for it. When winter comes, your pantry is laid
beside each jay's map of it.

It's a web page of HTML and SVG, written in Stet. Stet's pages are experimental, and this one has
been tried only in Chromium.

    stet run --watch    # serves the page, and prints its address (needs Node 22.15 or later)
    stet test           # runs the tests, a few of them in Chromium
    stet prove          # proves the claims
    stet release        # writes the site to site/dist

## How to play

Click mushrooms to pick them, a sunny twig to hang them, and the twig again once they sparkle. Then
click a hiding place, where you can hide them, dig them up or only pretend. Time passes only while
the squirrel runs, works or waits, and clicks line up as errands. A badge gives each place its first
turn, not counting waits. Tab and Enter work too, 1 and 5 wait, and S stops, though it does nothing
while a menu is open.

- Beams show what each jay can see now. A green label means that none will see by the time you get
  there.
- Every hiding place shows its name. On a phone, a twig shows its own only while the coach is naming
  it.
- Your paws and each twig hold four mushrooms, and a hiding place holds six.
- A shower soaks whatever is hanging, but jays see nothing in the rain, or while they're raiding.
- Each jay raids once a day, and takes all that's dry from one place. Old Gall tries a second place
  if the first is empty. The coach's advice to pretend elsewhere is the same for him, though one
  empty decoy won't stop him.
- To a jay, the richest place is the one with the most mushrooms, whatever their kind, so cheap ones
  make good decoys. In a tie, it prefers the place that it saw used first.
- A pretense looks like three mushrooms. A jay doesn't know how much a place holds, so its count has
  no cap.
- A jay is fooled by a search that finds nothing to eat if, since its count for that place was last
  zero, it saw a pretense there or missed you digging something up there. That holds even if a rival
  or rot also had a part. Each of Old Gall's tries is a search.
- A damp mushroom spoils only in a hiding place, and never in your paws or on a twig.
- Only what's dry and hidden counts in winter, and that includes what you put away as it comes.

### Notices and tooltips

No notice or tooltip takes a click or a tap that's meant for the game.

- An errand that would come to nothing is refused, and a notice says why for three seconds. Only the
  newest shows, and it keeps to the half of the window that Wait and Stop aren't in.
- The pointer goes through a refusal or a tooltip, to whatever lies under it.
- If the game can't be saved, that notice lies over the title until it's dismissed.
- Notices, tooltips and menus allow for the errands that are lined up. "In 6 steps" counts from the
  end of those, while the countdowns to shade, showers and raids count from now.
- If a shower or a jay gets the last dry mushrooms at a place before the squirrel arrives, that's
  the reason given, even if they're yet to be dried or hidden. It isn't if your own errands take
  them.

### When winter comes

Once the last step is over, in either kind of autumn, the squirrel puts the dry mushrooms in its
paws into the nearest hiding place that has room. That takes no step and no click, and the winter
says what went where.

- Nearest means the fewest steps from where the squirrel stands, even partway along an errand. Ties
  go in this order: Stump, Stone, Leaf Pile, Log, Hollow, Knothole, Old Nest.
- Those worth the most days go in first. When a place is full, the rest go to the next nearest,
  measured from the same spot. Any that fit nowhere stay carried.
- The last nightfall is part of the last step, so what rots then leaves room.
- Damp mushrooms stay in the paws. Stored, they'd have to rot, so they could never be food.
- Whatever is hanging stays on its twig.
- No jay sees it, not even one that's tailing. Their maps are compared with the pantry as it ends
  up.
- It applies to games that were saved before this rule. A best score stays until it's beaten, which
  a finished game can do when its tab is reloaded.

For two seconds after winter comes, its three buttons are dimmed, and can't be pressed in any way. A
reloaded winter has no such pause.

### Wily autumns

That's a plain autumn, which is what a first visit gets. "New autumn" and the winter also offer a
wily one, which has the same showers, sprouting and perches, and two more rules. A game never
changes kind.

- **Tailing.** A jay that would be watching, and whose count is zero for every place, tails you. It
  has no beams, and sees whatever you do at any hiding place. While any count is above zero, it
  watches from its perch. It shelters there from the rain too.
- **Doubt.** A jay that's fooled at a place doubts it, and nothing that it sees buried there raises
  its count. The doubt ends only when that jay sees you dig something up there, and its count stays
  zero until the next burial that it sees.
- A label is green if no jay would believe a burial there by the time you arrive, because none will
  see or all who will see doubt the place. Under it, a jay with a question mark doubts the place
  now.
- A pretense that a jay didn't believe has no part in fooling it later.
- When you're tailed and carry dry mushrooms, the coach teaches the pretense. Its warnings of a
  raid, of winter and of the weather come first.

### Addresses and saves

The address names the autumn, as in `?autumn=7` or `?autumn=7&jays=wily`, so a friend who opens it
gets the same weather and the same jays. Any other value for `jays` means plain. The browser keeps
your best score of each kind, and each game until you finish it or agree to leave it. The two kinds
of a number are separate games, and saves from before there were two are plain.

An autumn's address resumes its game, and the bare address resumes the latest of either kind. One
with `jays` but no number resumes the latest of that kind, or else starts one. Errands that were
still lined up aren't kept.

A reload shows the game that the tab was showing, at its step, however the tab came by it. So a tab
that's left behind keeps its own game, even if another has carried that game on, and a move there
makes it the one that resumes. To catch up, send it to the bare address.

## The rules, and what's proved

These hold in both kinds of autumn, and the main claims are in site/src/rules/laws.stet. A jay's
*count* for a place is how many mushrooms it believes are there.

**A jay raids only places that it saw used, and goes first to the one it believes is richest.**
Proved:

- A raiding jay's target is a place that it saw used, and it believes that no other holds more.
- A mushroom is stolen only in the step in which its thief's raid lands on its hiding place. A
  landing leaves nothing dry there.
- A jay that expects food anywhere sets off at its own time each day. No other flight begins, except
  as a raid's next try, and each counts down to its landing a step at a time.
- In a tie, a jay prefers the place that it saw used first.
- It flies on to a second place exactly when it found nothing, has a try left and expects food
  elsewhere.
- A jay starts out knowing nothing, and learns of a place only by watching it used, from a perch
  that overlooks it or while tailing. It stays away until its first day, and then watches whenever
  it isn't raiding and there's no rain.
- A watching jay tails you, and so sees every place, exactly when the autumn is wily and all of its
  counts are zero. No step changes a game's kind.
- Its count rises by what it sees you hide or pretend to bury, and falls by what it sees you dig up,
  but never below zero. Its own search sets the count to zero, and a doubt keeps it there. Nothing
  else changes it.

**A jay doubts only places where it was fooled, and never raids a place while it doubts it.**
Proved:

- Every doubt comes from a search that fooled that jay at that place. In a wily autumn, every such
  search leaves a doubt.
- No jay doubts anything in a plain autumn, or until the player has pretended or dug.
- A doubt can begin only as its jay lands on the place. It ends exactly when that jay sees at least
  one mushroom dug up there.
- A jay's count for a place that it doubts is zero, and that place is never its target.

**A mushroom stored before it is dry will rot.** Proved:

- A mushroom is picked needing all of its sun, and dries only while it hangs on a twig in the sun,
  by one step at a time. Rain soaks all that's hanging, and nothing else makes a mushroom damper.
- Once it's hidden damp, it can only stay there or spoil, so it can't be dried, dug up or stolen. It
  spoils at the next nightfall, and nothing spoils in any other way.
- A mushroom that has once been dry never spoils. Rain can soak it again on its twig, but it comes
  down only when it's dry, and then stays dry.
- The winter's score is the food in the dry, hidden mushrooms, and no others.

**Every picked mushroom is carried, hanging, hidden, stolen or spoiled.** Proved:

- A pick takes as many from its patch as the paws have room for, and nothing else adds a mushroom.
  None ever vanishes, and what's stolen or spoiled stays so.
- Apart from theft, rot and putting away, a mushroom moves only when the squirrel is there and
  hangs it, takes it down, hides it or digs it up.
- Hanging, taking down, hiding and digging up each move as many as they can. For a swap at a twig,
  only the number left hanging is proved. That damp and dry really change places is only tested.
- Each of the five totals is the number of mushrooms in that state, and they add up to the number
  picked.
- The paws, the twigs and the hiding places are within their limits after every step, and after
  putting away.

**What's dry in the paws is put away when winter comes.** Proved:

- It happens when the last step is over, and at no other time. It takes no step.
- Only dry, carried mushrooms move, and only into hiding places. One stays carried only if every
  place is full.
- Nearer places are filled first, and the mushrooms worth the most days go in first. How many steps
  away each place is, and the order for ties, are only tested.
- It changes nothing about any jay, and nothing in the diary, from which the times fooled are
  counted.
- No damp mushroom is in a hiding place in winter.

**A player who never pretends and never digs fools no jay.** That's proved, and so is that a jay is
fooled no more often than it finds nothing.

**Where the proofs stop.**

- They take the tables and constants as given: what each perch overlooks, each twig's hours of sun,
  how fast mushrooms dry and soak, how many days each is worth, the jays' timetable, the size of a
  pretense, and the limits.
- They say what an errand does once the squirrel is there. That a click lines up the right errand,
  and that the squirrel gets there, is only tested. So are the showers, the sprouting and the
  changes of perch.
- A jay's doubts and its times fooled both depend on which of its empty searches count as fooling
  it. Telling which those are is only tested.
- Five things are proved only of the function that does the job, and tested in a whole game: a
  jay's choice in a tie, second tries, that being fooled leaves a doubt, how many are hung or taken
  down, and what a patch loses.
- The diary is proved to name a jay as a witness at each place that it knows of, and never to make
  up a pretense or a dig. The rest of it is only tested.
- The figures and doubts for each jay's winter map, and the countdown to a raid, are proved. The
  pantry's own map, the verdict, the winter's line on what was put away, each jay's totals, the
  green labels, the warnings, the reasons for refusals and all drawing are only tested.
- The mushrooms that the coach points to are proved to be there, and a jay that it says is tailing
  you really is. It never just says to hide them while you're tailed. Whether a jay is really after
  the store that it names, which advice comes first, and the wording are only tested.
- Saving a game is proved never to replace an unfinished game of the other kind. The compiler checks
  that a save is dropped only as a step is played or a game is given up, and giving up is proved to
  follow a yes. Otherwise, that games and best scores are kept, and that the right game comes back,
  is only tested.
- The rules bind every public method of Game, including one that's added later. The compiler checks
  that other modules change a game only through the methods that package.stet lists, and that every
  theft is made inside a step. Replacing the whole game, as a new autumn does, is outside the rules.
- That autumns play as they did in earlier versions, until the last step is over, is only tested,
  against the raids, pantries and maps of 200 games of each kind from those versions.
- The claims say nothing of a step that panics. Indexes and arithmetic are checked at run time,
  wherever the compiler can't show that they're safe.

**Tests.** rules/model.tests has a plain model of the game, with its own copy of those tables. An
erratic player plays hundreds of autumns of each kind on both, and the mushrooms, the jays, their
doubts, the diary, the times fooled and what's put away have to agree after every step. Such games
also check that each plan and warning comes true, that the coach names the next theft, that a shower
or a jay is rightly blamed behind any queue, and that a save replays to the same game. Page tests
play through what's drawn, read the figures back, time the winter's pause, and come and go between
autumns and tabs, reloading as they go. They check what notices and tooltips cover, and what the
pointer reaches under them. In windows from 360 to 1920 pixels wide, they check that each label is
inside the picture, is clear of the others and of the patches, and leaves about two thirds or more
of each hiding place in view. Three simple players check the balance of a plain autumn: one that
ignores the jays goes hungry, and those that sneak or bluff do more than twice as well.

## The code

All of it is in site/src. rules/ is the game, with its claims and no page code. play.stet has the
state, art/ the drawings, scene/ the wood as it's played, panels/ what's around that, and ending/
the winter.

The page uses Stet's look, icons, dialog, menus, tooltips, toasts and shortcuts. It leaves out
extra/data_table: the winter's comparison is drawn as maps, and the three kinds of mushroom in the
help are picture cards, so there's no table.
