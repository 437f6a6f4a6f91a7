# The Jays Are Watching

You're a squirrel with five days to dry and hide 80 days' worth of mushrooms. Three jays remember
exactly what they see you put where, and come back for it. When winter comes, your pantry is laid
beside each jay's map of it.

It's a web page of HTML and SVG, written in Stet. Stet's pages are experimental, and this one has
been tried only in Chromium.

    stet run --watch    # serves the page, and prints its address (needs Node 22.15 or later)
    stet test           # runs the tests, a few of them in Chromium
    stet prove          # proves the claims
    stet release        # writes the site to site/dist

## How to play

Click mushrooms to pick them, a sunny twig to hang them, and the twig again once they sparkle. Then
click a hiding place, where you can hide them, dig them up or only pretend. Time passes only while
the squirrel runs, works or waits, and clicks line up as errands. Tab and Enter work too, 1 and 5
wait, and S stops.

- Beams show what each jay can see now. A green label means that none will see by the time you get
  there.
- Your paws and each twig hold four mushrooms, and a hiding place holds six.
- A shower soaks whatever is hanging, but jays see nothing in the rain, or while they're raiding.
- Each jay raids once a day, and takes all that's dry from one place. Old Gall tries a second place
  if the first is empty.
- A pretense looks like three mushrooms. Jays count mushrooms, whatever their kind, and in a tie
  prefer the place that they saw used first.
- Only what's dry and hidden counts when winter comes.

The address names the autumn, so a friend who opens it gets the same weather and the same jays. A
reload resumes the tab's game, and the browser keeps your best score.

## The rules, and what's proved

**A jay raids only places that it saw used, and goes first to the one it believes is richest.**
Proved: a raiding jay's target is a place that it saw used, and it believes that no other holds
more. It knows of a place only if the diary names it as a witness there, and it learns nothing from
a use that it can't see. Its count changes by just what it's shown going in or out, to no less than
zero, and a search sets it to zero. Every stolen mushroom was taken from a place that its thief saw
used. Which places each perch overlooks, that the jay is shown the true number, and that raids set
off and land on time are only tested.

**A mushroom stored before it is dry will rot.** Proved: once it's hidden damp, it can only stay
there or spoil, so it can't be dug up or stolen, and none is left hidden after nightfall. A dry
mushroom never spoils. How fast sun dries and rain soaks is only tested.

**Every picked mushroom is carried, hanging, hidden, stolen or spoiled.** Proved: a pick adds one
carried mushroom to the record, no step drops one, what's stolen or spoiled stays so, and the five
counts add up to the whole record. That a pick takes it from the patch, and the limits on paws,
twigs and hiding places, are only tested.

Nothing is proved about what the page draws, the warnings of who will see, the winter's score or
saving. Page tests play through those, and read the figures back. Three simple players check the
balance: one that ignores the jays goes hungry, and those that sneak or bluff do more than twice as
well.

## The code

All of it is in site/src. rules/ is the game, with its claims and no page code. play.stet has the
state, art/ the drawings, scene/ the wood as it's played, panels/ what's around that, and ending/
the winter.

The page uses Stet's look, icons, dialog, menus, tooltips, toasts and shortcuts. It leaves out
extra/data_table: the winter's comparison is drawn as maps, and the three kinds of mushroom in the
help are picture cards, so there's no table.
