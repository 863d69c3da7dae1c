# The Replaced Panes

A puzzle about glass that only looks the same. Restorers have mended five rose windows, and by day
their panes are perfect matches. You build lamps out of eight bands of the spectrum, and see which
patches on the floor stop agreeing.

1. Read the ledger's hints, raise some bands, and light the lamp. You have only two or three, and in
   the later windows some shutters are jammed. The lantern's forecast says what a lamp could show
   before you spend it.
2. Pick a mark, and click, tap or drag over the panes that you think one workshop made. Dragging needs
   a mouse or a pen. The notebook has every patch with a light meter's reading, so the game can be
   played by keyboard, and without telling colors apart.
3. Hand it in. You'll see the true groups and each workshop's transmission curves, and can then try
   any lamp for free, with the meter's reading beside each workshop's name. Three stars are for a
   perfect sorting with a lamp to spare.

Each try has new glass. Games, half-built lamps and stars are kept in the browser, and tabs share
them. A move that's made in a tab whose game is out of date is dropped, and the newer game is shown.

It's written in Stet, whose pages are experimental. It has only been tried in Chromium.

    stet run --watch    # serves it at http://127.0.0.1:8080
    stet prove          # proves the claims
    stet test           # runs the tests, and needs Chromium
    stet test --scripts # also runs the scripts in test/, which need Python
    stet release        # writes the site to site/dist

## The forecast

It knows only what the player does. An **account** gives the first glaziers their own glass, and each
restorer one of the restorers' recipes, so that:

- Each recipe would have just that restorer's page in the ledger. A lost page fits any recipe that
  fits none of the ledger's other pages.
- It fits the notebook. A pane's **row** is its readings under all the lit lamps. In each ring, the
  workshops would give every row that's there, and no other. How many panes have a row doesn't count,
  nor do the patches' colors or the marks.

Lamps **part** two workshops if, in every ring of the window, at least one of them gives the two
different readings.

- Each workshop has a range, on one scale from 0 to 12. That's the lowest and highest reading that any
  account gives its glass in the innermost ring, under the lamp that's being built, leak included.
- The lit lamps and that one together are **sure** to part a pair (in every account), **may** (in
  some) or **can't** (in none). The sure pairs are counted. Every pair is listed, sure or not, so the
  forecast keeps its size as the shutters move.
- It follows every shutter and lighting, even for a lamp that would be refused. With no lamp left, the
  ranges go, and the pairs stand on the lit lamps alone.
- It's free, and affects no star. The panes, floor and notebook show nothing of an unlit lamp.
- It starts open. Folding it holds for every window and tab, and outlasts a reload.
- It goes at the verdict, which names each pair that the lit lamps didn't part, by the true glass,
  with the rings where they read alike. Or else the verdict says that they parted every pair, or that
  none was lit. Trial and key lamps don't count.

## Links

"Copy a link", beside the window's name, copies the page's own address with an ending such as
`?window=chapel&glass=75`. It's there before and after the verdict.

- The window is `porch`, `chapel`, `library`, `transept` or `great-rose`. The glass is the deal's seed,
  in digits alone, from 0 to 999999999. A link holds nothing of the sender's play.
- The page says that the link was copied. If the browser won't copy, it shows the link to select.
  Copying changes no game. On a first visit it saves the Porch's glass, so that the sender keeps it.
- Opening a link goes to its window and deals its glass, which is then a game like any other. The
  other windows' games stay as they were, and no star is lost.
- If that would replace a game that has a lit lamp or a mark, and isn't handed in, the page shows that
  game and asks first. A yes is for that game alone, so if another tab has played there meanwhile, it
  may ask again.
- If the window already has the link's glass, nothing is replaced or asked. That game goes on, or shows
  its verdict.
- A game that has a lit lamp or a verdict is remembered however it's left, and a link to its glass
  brings it back as it was. Each window remembers the last 100 such games that were left, besides the
  one that it has. A link to older glass, or to a game that had only marks, starts afresh.
- If the window or the glass is wrong or missing, the page says that the link can't be read, and opens
  as usual. Other parts of the address are ignored, and if one of the two is repeated, the first counts.
- Once a link has been dealt with, it's taken out of the address bar, so a reload doesn't open it again.

## What counts as fair

The owner has settled these. The figures come from a throwaway model, on each window's first 400
seeds.

- **"Clearly in brightness" is a gap of 24 in luma, and where the eye disagrees, the meter decides.**
  Luma ignores a screen's gamma, so vivid colors can look equally bright, or the wrong way round. The
  key leaves such a pair in 9% of deals, and 25% of Transepts. The meter always shows the gap.
- **The screen's rounding may reverse a gap of 1 or 2 in 255,** and never a larger one.
- **A third star may take a good guess,** as "How to play" says, since some pages of the ledger fit
  several recipes. A lamp with one or two full bands is sure to sort each ring in only 54% of Chapels
  and 42% of Transepts.
- **A partly raised band beside a leak may sort a window.** That's a fair find, in 15% of Transepts
  and a few Great Roses.
- **One full band may sort a window by the meter,** as it does in 300 of the 400 Transepts and 26 Great
  Roses. After the Porch, dealing only rules out a lamp with one full band, and any leak, that separates
  every pair of workshops clearly, by 24 in luma in every color. A smaller gap can still move the meter.

## Known limits

- A browser that's killed can lose its latest play.
- After the browser's graphics restart, the picture is blank until another light is chosen.
- A yes to "Start over?" also covers a game that another tab has put in that window since the question.
- If the browser won't let the page save, a reload loses a link's glass.
- A screen reader isn't given the true groups.
- A sideways phone hides part of the floor.
- N moves the outline, and not the focus.
- Two tabs in one window can lose a save if they make them at nearly the same moment, as described below.

## The rules, and how they're checked

The proofs cover the rules, and not the page around them. For every rule below, these are only tested:

- That the page passes on what the player did, and shows the rule's answer.
- That a saved game comes back with its lamps and marks.

**Every pane belongs to exactly one workshop.** It's proved that each pane names one of its window's
workshops, that each color in a window has glass from all of them, and that only a sorting with a
mark on every pane is judged.

**Groupings are judged regardless of their labels.** The score is the most panes that are right under
any way of giving each workshop a mark of its own. A tie favors the earliest panes. These are proved:

- The verdict has that score. The true groups, and no others, get a full one.
- Swapping marks around changes neither the score nor which panes count as right.
- One star is for three quarters right, two for all, and three for all with a lamp to spare.
- The verdict corrects just the panes that lack their workshop's mark, and each costs one point.

**Floor colors are computed from lamp and glass, band by band.** It's a simple model, with no gamma.
Its tables, of the eye's response and the original glass, are only tested. These are proved:

- A patch's light is the sum, over the bands, of the lamp's level times what its own workshop's glass
  lets through times the eye's response.
- By day, all workshops' glass of one color looks exactly the same.
- On the screen, a patch's brightness (its luma, out of 255) is the share of the lamp that gets through,
  to within a half. Its color is pushed 2.4 times as far from gray, or as far as a screen can show.

**A lamp that dims a workshop dims it in every ring.** These are proved for any lamp and any two
workshops:

- Their light differs by the same amount in every color.
- Their meter readings never swap places from ring to ring, and the gap varies by a step at most. So
  a workshop that reads lower than all others in one ring has none below it in another, though it
  may tie there. The meter reads the light before it's rounded, in steps of 21 of 255.
- On the screen, their gap in brightness varies by at most 3 of 255. Rounding can reverse a gap of 1
  or 2, and never a larger one.

**Lookalike glasses are used only if an available lamp separates them clearly in brightness.** A lamp
is available if the window's lantern can make it, jams and all. "Clearly" is a gap of at least 24 of
255 in luma (Rec. 601), which isn't always clear to the eye, but is proved always to move the meter.
Each puzzle is checked for this rule as it's made, and is thrown away if it fails. It's proved that
none gets around the check. So each has a **key**: a set of available lamps in which, for any two
workshops, some lamp separates their glass in every color.

**Every window can be solved by brightness alone.** These are proved of the key, and rest on more
checks of each puzzle as it's made:

- Its lamps can all be lit, with a lamp to spare.
- Under them, two panes in a ring read alike just when they're from one workshop.
- There's just one way to match one ring's groups to another's so that no two swap places on the meter,
  and it's the true one.

A test has a player that's given the key, and sees only the readings, win three stars. A real player
isn't shown the key until the verdict, so a third star can take a good guess.

**The meter outlasts the verdict.** Each workshop's curve has a reading for the chosen color, under
the light that's on the floor. It's proved to be what the notebook would give that workshop's panes,
and 0 in darkness. It's only tested that an unlit lamp has no readings before the verdict, and that a
reading, in black or white, has a contrast of at least 4.5 with its patch. The choice of light isn't
saved, so a reload goes back to the last lamp that was lit, or to daylight.

**The forecast never lies.** It's proved that its ranges and standings are just as "The forecast" says
above. It's also proved that the true reading is within its range, a sure pair is parted, and a pair
that can't be isn't. That rests on a check, as each puzzle is made, that its glass is one of the
accounts. Finding the bands that a ledger's page names, and counting the sure pairs, are only tested.
A slow model checks the whole forecast too.

**The forecast gives nothing away.** It's proved that two games in one window with the same ledger,
lamps, shutters and rows have the same forecast, whatever their glass and marks.

**The verdict says what the lamps left alike.** It's proved to find just the pairs that the lamps don't
part, each with just the rings where they read alike. Leaving out trial and key lamps is only tested.

**There are only a few lamps to spend.** These are proved, even for a game from an edited save:

- A game never has more lamps than its limit, or one that the lantern can't make, or one that's
  darkness, an even mix or an earlier mix.
- Any other lamp is accepted while one is left and the sorting isn't handed in.
- A refused lamp costs nothing, and the reason that's given is true.

That a reload or a second tab doesn't give lamps back is only tested, and needs a browser that lets the
page save. If it doesn't, the page says so.

**A drag never leaves a pane bare, unless it's the eraser's.** These are proved for a mouse or a pen:

- A drag that reaches a second pane, or starts on stone, gives every pane that it touches the mark
  that was in hand at the press.
- A press that touches only the pane where it began is a click. It gives that pane the mark, or if the
  pane had that mark, rubs it out when it's let go.
- Neither changes a pane that it didn't touch.

The notebook's buttons are only tested. So is finding the panes under the pointer, which may miss a
corner that's clipped by less than a pixel. A drag ends early if the window or its glass changes, and
is dropped like any other move if the tab's game is out of date. There's no undo.

**A finger changes a pane only when it taps it.** This is only tested. A tap is one finger, on a page
that's at rest, and the browser decides what counts as one. A touch that scrolls, zooms, stops the page
gliding or has a second finger anywhere on the screen changes nothing.

**Playing in one window never undoes a game or a star in another.** Each window is saved under a key of
its own, so this holds even for tabs that save at the same moment. It's only tested. Earlier releases
kept all of the games under one key, and a window reads its game from there until it has been saved
under its own. After that, it ignores a tab that's still running one of those releases.

**A tab never saves over a game that it hasn't seen.** It's proved that a save is refused just when the
window's game isn't the one that the tab says it last saw, and takes away no star. Keeping track of
what a tab saw, and showing it the newer game, are only tested.

That proof, and those below on links, take one save at a time. Browsers have no lock, so if two tabs
**in one window** save at nearly the same moment, one save can be lost, with any lamp or star that it
added. That moment is a few milliseconds between moves, and about a tenth of a second while a link is
loading. A window has one game at a time, so two links to it that are opened together end with both
tabs on the same glass.

**A link stands for the same window and glass in every browser, and holds nothing of the sender's
play.** It's made from the window and the seed alone. It's proved that it reads back as that window and
seed, for every seed from 0 to 999999999, and that a link is accepted just when it has a window's word
and such a seed in digits. The spelling of the five words, the rest of the address and the copying are
only tested. So is that a seed deals the same glass everywhere: dealing uses only whole numbers and its
own generator, and tests pin its deals.

**A link never costs an unfinished game unless the player agrees.** These are proved of opening one:

- It replaces no game that has a lit lamp or a mark and isn't handed in, unless that very game was
  given up. That the page asks, and gives a game up only on a yes, is only tested.
- It changes no star, and no game that has the link's glass already.
- If no game is in its way, it brings back the window's remembered game on that glass, or starts an
  untouched one if there's none.

**No link gives back a spent lamp, or a second verdict, on glass that this browser remembers.** Besides
the last point above, it's proved that any save which changes a window's glass remembers the game that
was left, if that has a lit lamp or a verdict. It stays remembered until it's taken up again or is the
oldest of more than 100, and no glass has two games. The wording of the page's questions is only tested.

**Dealing always ends.** It's proved to end, after at most 3,000 tries with its own seed and one with
a spare seed. That the spare seed gives a puzzle is tested for each of the five windows, and dealing
would panic if it didn't. A test samples how often a try succeeds. The work in one try has no proved
limit. Of each window's first 200 seeds, the costliest takes 49 million units of work.

**A saved game keeps its glass.** This is only tested. A save holds a seed, so dealing.tests pins 25
deals of each window, and how every lamp that dealing tries treats every recipe. A page test loads a
save for each window, with marks for the glass that the first release dealt. If one of those fails,
the change would spoil games in progress, and links that have been sent.

The page tests play in Chromium, with a mouse, a finger and the keys, and read back the canvases'
pixels, the notebook, the forecast, the verdict and the curves. They check that the ranges, the count
and the shutters are seen together at 1280 by 800 and 390 by 660, and that moving a shutter shifts
nothing. They also check that every light's tab shows whole, on screens from 320 pixels wide.

The scripts in test/ drive the built site, for what a page test can't do. They stop a gliding page with
a finger, and open links in several tabs at once. They also measure each mark in the palette, the
notebook and the verdict, whose shape has a contrast of at least 4.5 with what's behind it, in light
and dark contrast themes too. A theme doesn't recolor the marks on the picture.

Speed was measured by hand. Of the Great Rose's first 400 seeds, 131 has the most accounts, 684, and
there a shutter takes about 5 ms on a desktop, drawing aside. A full 100 remembered games add under 1.

## The code

It's all in site/src.

| Part | Files |
|-|-|
| The rules | light, color, meter, glass, lantern, puzzle, matching, judging, game, stroke |
| The forecast's rules | parting, evidence, forecast, promises |
| Longer lemmas | proofs/light, proofs/color |
| Windows, deals, saves and links | commissions, dealing, progress, link |
| The page's state | bench, saves |
| Shapes and drawing | tracery, stage, pen, masonry, painting, badges |
| The views | app, ledger, lamp_panel, forecast_panel, nave, scene, church, sorting, notebook, patch, outcome, curves, help, sharing |

The page uses Stet's look, icons, tabs, dialogs, toasts and shortcuts. It leaves out two parts that might
have fitted:

- extra/sortable moves one row at a time into an ordered list. A workshop's panes have no order and
  have to stay where they are in the window, and one stroke can mark many.
- extra/data_table is for rows of records to sort and filter. The notebook is a strip of buttons for
  each ring, whose order has to match the window's. The forecast is a small chart and a list, whose
  lines have to stay where they are.
