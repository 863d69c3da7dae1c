# The Replaced Panes

A puzzle about glass that only looks the same. Restorers have mended five rose windows, and by day
their panes are perfect matches. You build lamps out of eight bands of the spectrum, and see which
patches on the floor stop agreeing.

1. Read the ledger's hints, raise some bands, and light the lamp. You have only two or three, and in
   the later windows some shutters are jammed.
2. Pick a mark, and click or drag over the panes that you think one workshop made. The notebook has
   every patch with a light meter's reading, so the game can be played by keyboard, and without
   telling colors apart.
3. Hand it in. You'll see the true groups and each workshop's transmission curves, and can then try
   any lamp for free. Three stars are for a perfect sorting with a lamp to spare.

Each try has new glass. Games and stars are kept in the browser.

It's written in Stet, whose pages are experimental. It has only been tried in Chromium.

    stet run --watch    # serves it at http://127.0.0.1:8080
    stet prove          # proves the claims
    stet test           # runs the tests, and needs Chromium
    stet release        # writes the site to site/dist

## The rules, and how they're checked

The proofs are about the files that hold the rules. What the page draws from those is only tested.

**Every pane belongs to exactly one workshop.** It's proved that each pane names one of its window's
workshops, that each color in a window has glass from all of them, and that only a sorting with a
mark on every pane is judged.

**Groupings are judged regardless of their labels.** The score is the most panes that are right
under any way of giving each workshop a mark of its own. It's proved that the verdict has that score,
that swapping marks around never lowers it, and that a full score, or a second star, goes only to the
true groups. That the true groups always get a full score, the other stars, and the list of
misplaced panes are only tested.

**Floor colors are computed from lamp and glass, band by band.** It's proved that the light on the
floor is the sum, over the bands, of the lamp's level times the glass's transmission times the eye's
response. It's also proved that all workshops' glass of one color gives exactly the same color by
day, and that under any lamp two workshops' light differs by the same amount in every color. Turning
that light into a color for the screen is only tested. It's a simple model: the eye adjusts to each
lamp's strength, there's no gamma, and colors are made more vivid without changing their brightness.

**Lookalike glasses are used only if an available lamp separates them clearly in brightness.** Here
"available" means that the window's lantern can make it, jams and all, and "clearly" means at least
24 of 255 in the luma of the screen's color. Each puzzle is checked for this as it's made, and one
that fails is thrown away. It's proved that no puzzle gets around that check: each has key lamps, no
more than the player may light, and for any two workshops one of those separates their glass in every
color. It's proved too that such a gap always moves the meter. The formula for luma, that dealing
finds a puzzle at all, and that its key can be lit with a lamp to spare are only tested. The ledger
doesn't always say enough to work the key out, so a third star can take a good guess.

**There are only a few lamps to spend.** It's proved that a game never has more lamps than its limit,
or one that the lantern can't make, and that a refused lamp costs nothing. That holds for a game
that's loaded from an edited save, too. That a reload or a second tab doesn't give lamps back is only
tested, and needs a browser that lets the page save.

The page tests play in Chromium, with a mouse, a finger and the keys, and read back the canvases'
pixels, the notebook, the verdict and the curves.

## The code

It's all in site/src.

| Part | Files |
|-|-|
| The rules | light, color, glass, lantern, puzzle, judging, game |
| Windows, deals and saves | commissions, dealing, progress |
| The page's state | bench |
| Shapes and drawing | tracery, stage, pen, masonry, painting, badges |
| The views | app, ledger, lamp_panel, nave, scene, church, sorting, notebook, outcome, curves, help |

The page uses Stet's look, icons, tabs, dialogs and shortcuts. It leaves out two parts that might
have fitted:

- extra/sortable moves one row at a time into an ordered list. A workshop's panes have no order and
  have to stay where they are in the window, and one stroke can mark many.
- extra/data_table is for rows of records to sort and filter. The notebook is a strip of buttons for
  each ring, whose order has to match the window's.
