# The Replaced Panes

This is a puzzle about glass that only looks the same. Restorers have mended five rose windows, and
by day their panes are perfect matches. You build lamps out of eight bands of the spectrum, see
which patches on the floor stop agreeing, and sort the panes by the workshop that made them.

It's a web page with no server, written in Stet. Run this in the project's folder, and open
http://127.0.0.1:8080.

    stet run --watch

## Playing a window

Open http://127.0.0.1:8080/?window=porch&glass=3 in a browser that has never played. That's the
Porch, which has 18 panes in three rings, and gives you three lamps.

1. **Read the ledger.** Besides the first glaziers, two restorers worked here. Abel Thorne's glass
   passes less orange, and Marsh & Daughter's passes less azure and orange.
2. **Build a lamp.** Raise Azure and Orange to full, which should dim one restorer's glass a little
   and the other's more. The forecast under the shutters agrees, and says "3 of 3 pairs sure".
3. **Press "Light the lamp".** The patches on the floor change, and the notebook gives a light
   meter's reading for each pane:

       Gold     4  6  6  4  4  3
       Ruby     3  2  3  5  2  2
       Cobalt   4  4  2  5  2  2

4. **Sort the panes.** Each ring has three different readings, one for each workshop. In every ring,
   give the lowest reading circles, the middle one triangles and the highest squares. To do that,
   pick a mark, and click its panes in the window, on the floor or in the notebook.
5. **Press "Hand it in".** The verdict is "18 of 18 panes right", with three stars. It shows the
   true groups and each workshop's transmission curves.

"New glass" gives you another try, and "Next window" a harder window. With the notebook, the whole
game can be played by keyboard, and without telling colors apart. "How to play" lists the keys.

## What's proved, and what's only tested

A proof holds for every input, and a test only for those that it tries. The proofs cover the rules,
and not the page around them. So it's always only tested that the page passes on what you did and
shows the rule's answer, and that a saved game comes back with its lamps and marks. The rules
themselves are in the next section.

- **Light and the meter.** It's proved that colors and readings are worked out from the lamp and the
  glass, that repairs can't be seen by day, and that a lamp which dims a workshop dims it in every
  ring. The tables of the eye's response and of the original glass are only tested.
- **Fair windows.** Each puzzle is checked as it's made, and is thrown away unless every pane has
  its workshop and a key can solve it. It's proved that no puzzle gets around that check. So a key's
  lamps can be lit with one to spare, and their readings sort each ring and match the rings in just
  one way. It's only tested that a player who's given the key, and sees just the readings, wins
  three stars.
- **Dealing.** It's proved to end within its limit of tries, though the work in a try has no proved
  limit. Its other rules are only tested. So is that the spare seed suits each window, and dealing
  would panic if it didn't.
- **Lamps.** It's proved that no game has a lamp that the rules refuse, even from an edited save,
  that every other lamp is accepted, and that a refusal is free and gives a true reason. It's only
  tested that an unlit lamp shows nothing, and that a reload or a second tab gives no lamp back.
- **The forecast.** Its ranges and its answer for each pair are proved to be just as the rules define
  them, and to give nothing away. It's also proved never to lie, which rests on a check, as each
  puzzle is made, that its glass fits its ledger. Finding the bands that a ledger's page names,
  counting the sure pairs and folding are only tested. A slow model checks the whole forecast too.
- **Marking.** It's proved what a click or a drag does to the panes that it touches, and that it
  changes no others. Taps and the notebook's buttons use the same proved rule as a click. Finding
  the panes under the pointer, telling a tap from another touch, and ending a drag early are only
  tested.
- **The verdict.** The score, the stars, the corrections, the pairs that weren't parted and the
  readings beside the curves are proved to follow the rules, and the choice of marks is proved not
  to matter. It's only tested that trial and key lamps are left out of those pairs.
- **Saves.** It's proved that a save is refused just when the window has a game other than the one
  that the tab says it last saw, and that no save takes away a star. So is which games are
  remembered, and for how long. These proofs, and those of links, take one save at a time. Keeping
  track of what a tab saw, keeping the windows apart and reading old saves are only tested.
- **Links.** It's proved which windows and seeds are accepted, and that a link reads back as it was
  made. It's also proved that opening one changes no star, costs no game that's under way unless
  that very game was given up, and gives back no lamp or verdict on glass that's remembered. The
  page's questions, the spelling of the five words, the rest of the address and the copying are only
  tested.
- **The page.** Its layout and contrast are only tested.

## The rules

Lamps **part** two workshops if, in every ring of the window, at least one of the lamps gives the
two different readings. A lamp **separates** them if one's glass is clearly the brighter in every
color, which means by at least 24 of 255 in luma (Rec. 601).

### Light and the meter

- A patch's light is the sum, over the bands, of the lamp's level times what that pane's glass lets
  through times the eye's response. It's a simple model, with no gamma.
- By day, all workshops' glass of one color looks exactly the same.
- On the screen, a patch's luma is the share of the lamp that gets through, out of 255, to within a
  half. Its color is pushed 2.4 times as far from gray, or as far as a screen can show.
- The meter reads that share before it's rounded, in steps of 21, from 0 to 12. A gap of 24 in luma
  always moves it. Vivid colors can look equally bright, or the wrong way round, and then the meter
  decides.
- Under any lamp, two workshops' light differs by the same amount in every color. Their readings
  never swap places from ring to ring, though they may tie, and the gap varies by a step at most. On
  the screen it varies by at most 3 of 255, so rounding can reverse a gap of 1 or 2, and no larger
  one.

### Fair windows

- Every pane belongs to exactly one of its window's workshops, and each color has glass from them
  all.
- Each puzzle has a **key**, which is a set of lamps that can all be lit with a lamp to spare. For
  any two workshops, one of the key's lamps separates them.
- Under the key, two panes in a ring read alike just when they're from one workshop. There's just
  one way to match one ring's groups to another's so that no two swap places, and it's the true one.
- The key is hidden until the verdict, and some pages of the ledger fit several recipes, so the
  third star may take a good guess.

### Dealing

- Each try has new glass, which is dealt from a seed. A seed always deals the same glass.
- Dealing makes at most 3,000 tries with its own seed, and then one with a spare seed.
- After the Porch, no lamp with one full band, and any leak, separates every pair of workshops. It
  may still part them all, as it does in most Transepts, and so may a partly raised band beside a
  leak.

### Lamps

- A window allows two or three lamps, and in the later windows some shutters are jammed. One that's
  jammed open leaks into every lamp.
- A lamp is refused if none is left, if the sorting has been handed in, if the jams don't allow it,
  or if it's darkness, an even mix or an earlier mix. That costs nothing, and the page says why.
- Before the verdict, the panes, the floor and the notebook show nothing of a lamp until it's lit.

### The forecast

The forecast knows only what the player does. A pane's **row** is its readings under all the lit
lamps. An **account** gives the first glaziers their own glass, and each restorer one of the
restorers' recipes, so that these both hold:

- Each recipe would have just that restorer's page in the ledger. A lost page fits any recipe that
  fits none of the ledger's other pages.
- In each ring, the workshops would give every row that's in the notebook, and no other. How many
  panes have a row doesn't count, and nor do the patches' colors or the marks.

From the accounts, it works out what the lamp that's being built could show, leak included.

- Each workshop has a range, on the meter's scale. That's the lowest and highest reading that any
  account gives its glass in the innermost ring.
- The lit lamps and that one together are **sure** to part a pair (in every account), **may** (in
  some) or **can't** (in none). Every pair is listed, and the sure ones are counted.
- It never lies. The true reading is in its range, a sure pair is parted, and one that can't be
  isn't.
- It gives nothing away. Two games in one window with the same ledger, lamps, shutters and rows have
  the same forecast, whatever their glass and marks.
- It follows every shutter and lighting, even for a lamp that would be refused. With no lamp left,
  the ranges go, and the pairs stand on the lit lamps alone. It goes at the verdict.
- It's free, and affects no star.
- It starts open. Folding it holds for every window and tab, and outlasts a reload.

### Marking

- A press of a mouse or a pen that touches only the pane where it began is a **click**. It gives
  that pane the mark in hand, or if the pane had that mark, rubs it out when it's let go.
- A press that reaches a second pane, or starts on stone, is a **drag**. It gives every pane that it
  touches the mark that was in hand at the press, so only the eraser's drag leaves a pane bare. It
  ends early if the window or its glass changes.
- A finger changes a pane only by a **tap**, which does what a click does, as does a notebook's
  button. The browser decides what counts as a tap. A touch that scrolls, zooms, stops the page
  gliding or has a second finger anywhere on the screen changes nothing.

### The verdict

- Only a sorting with a mark on every pane is judged.
- The score is the most panes that are right under any way of giving each workshop a mark of its
  own, and a tie favors the earliest panes. So the true groups, and no others, get a full score.
  Swapping marks around changes neither the score nor which panes count as right.
- The verdict corrects just the panes that lack their workshop's mark, and each costs one point.
- One star is for three quarters right, two are for all, and three for all with a lamp to spare.
- It names each pair that the lit lamps didn't part, with the rings where they read alike. Or else
  it says that they parted every pair, or that none was lit. Trial and key lamps don't count.
- Any lamp can then be tried for free. Beside each workshop's curve is what the notebook would read
  for its glass of the chosen color, under the light that's on the floor. In darkness that's 0.

### Saves

- Each window's game, half-built lamp and best stars are kept in the browser, and tabs share them.
  If the browser won't save, the page says so.
- The choice of light isn't saved, so a reload goes back to the last lamp that was lit, or to
  daylight.
- Playing in one window never undoes a game or a star in another, even if two tabs save at once.
- A tab never saves over a game that it hasn't seen. A move or a drag that's made on an out-of-date
  game is dropped, and the newer game is shown.
- A game that has a lit lamp or a verdict is **remembered** when its window gets other glass, until
  it's taken up again. Each window remembers the last 100 that were left, and no glass has two
  games.
- Earlier releases kept all of the games under one key. A window reads its game from there until it
  has been saved under its own.

### Links

- "Copy a link", beside the window's name, copies the page's own address with an ending such as
  `?window=chapel&glass=75`, before or after the verdict. The page says that it was copied, or shows
  it to select if the browser won't copy. Copying changes no game, but on a first visit it saves the
  Porch's glass, so that the sender keeps it.
- The window is `porch`, `chapel`, `library`, `transept` or `great-rose`. The glass is the seed, in
  digits alone, from 0 to 999999999. A link holds nothing of the sender's play.
- If the window or the glass is wrong or missing, the page says that the link can't be read, and
  opens as usual. Other parts of the address are ignored, and if one of the two is repeated, the
  first counts.
- Opening a link goes to its window. If that has the link's glass already, its game goes on, or
  shows its verdict. If the glass is remembered, its game comes back as it was left. Otherwise a
  fresh game starts. No star changes, and nor does another window's game.
- If that would replace a game that's **under way**, which has a lit lamp or a mark and isn't handed
  in, the page shows that game and asks first. A yes is for that game alone, so if another tab has
  played there meanwhile, it may ask again.
- Once a link has been dealt with, it's taken out of the address bar, so a reload doesn't open it
  again.

### The page

- The ranges, the count of sure pairs and the shutters are seen together at 1280 by 800 and at 390
  by 660, and moving a shutter shifts nothing. Every light's tab shows whole from 320 pixels wide.
- A reading has a contrast of at least 4.5 with its patch. So does each mark in the palette, the
  notebook and the verdict with what's behind it, in light and dark contrast themes too.

## Known limits

- Stet's pages are experimental, and this one has only been tried in Chromium. Touch screens and
  contrast themes were emulated, and no pen was tried.
- Browsers have no lock, so two tabs in one window that save at nearly the same moment can lose one
  save, with any lamp or star that it added. That moment is a few milliseconds between moves, and
  about a tenth of a second while a link is loading. Two links to one window that are opened
  together end with both tabs on the same glass.
- A tab that's still running an earlier release is ignored once its window has a save of its own.
- A browser that's killed can lose about the last minute of play.
- If the browser won't let the page save, a reload loses what wasn't saved, even a link's glass.
- A yes to "Start over?" also covers a game that another tab has put in that window since the
  question.
- There's no undo.
- A finger can't drag over panes, though "How to play" says "Click or drag".
- A drag may miss a pane whose corner it clips by less than a pixel.
- The N key moves the outline and not the focus, so Enter doesn't mark the pane that N has outlined.
- A screen reader isn't given the true groups, and a contrast theme doesn't recolor the picture's
  marks.
- After the browser's graphics restart, the picture is blank until another light is chosen.
- On a slow device with no GPU, lighting a lamp can take a second or two.
- A sideways phone hides part of the floor.
- A screen under about 300 pixels wide may scroll sideways.

## The code

    stet prove          # proves the claims
    stet test           # runs the tests, and needs Chromium
    stet test --scripts # also runs the scripts in test/, which need Python
    stet release        # writes the site to site/dist

The program is all in site/src, and a file's tests are beside it.

| Part | Files |
|-|-|
| The rules | light, color, meter, glass, lantern, puzzle, matching, judging, game, stroke |
| The forecast's rules | parting, evidence, forecast, promises |
| Longer lemmas | proofs/light, proofs/color |
| Windows, deals and links | commissions, dealing, link |
| Saved games, and which are remembered | progress |
| The browser's storage, and keeping tabs in step | saves, session |
| Setting a game up, and the player's moves | play, bench |
| Clicks, drags and taps | gestures |
| Shapes and drawing | tracery, stage, pen, masonry, painting, badges |
| The views | app, ledger, lamp_panel, forecast_panel, nave, scene, church, sorting, notebook, patch, outcome, curves, help, sharing |

The page tests share helpers.tests, and read back the page's text and pixels. The scripts in test/
drive the built site, since a page test can't glide, open several links at once or turn on a
contrast theme.

A save holds only a seed, so dealing.tests pins 25 deals of each window, and how every lamp that
dealing tries treats every recipe. saves.tests has saves as earlier releases wrote them. If one of
those tests fails, the change would spoil games in progress, or links that have been sent.

Speed was measured by hand. Of each window's first 200 deals, the costliest takes 49 million units
of work. Of the Great Rose's first 400, seed 131 has the most accounts, 684, and there a shutter
takes about 5 ms on a desktop, drawing aside. A full 100 remembered games add under 1 ms.

The page uses Stet's look, icons, tabs, dialogs, toasts and shortcuts. It leaves out two parts that
might have fitted:

- extra/sortable moves one row at a time into an ordered list. A workshop's panes have no order and
  have to stay where they are in the window, and one stroke can mark many.
- extra/data_table is for rows of records to sort and filter. The notebook is a strip of buttons for
  each ring, whose order has to match the window's. The forecast is a small chart and a list, whose
  lines have to stay where they are.
