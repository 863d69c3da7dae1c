# Reviews

## 2027-01-09, at c54f182

Three bugs, worst first. Each was seen in the built site, in headless Chromium 156. Touches were sent
as real input events to an emulated phone, and no physical phone was tried.

### 1. Stopping a scroll with a finger changes a pane's mark

- **Input.** On a touch screen of 390 by 660, open the Chapel, seed 75, with green at full and lime at
  3 lit, a triangle on every pane, and the circle in hand. Scroll down 400 pixels, and flick back
  toward the picture (128 pixels in 130 ms). 100 ms later, while the page is still gliding, touch the
  floor at (120, 300) on the screen to stop it, and lift the finger.
- **Right answer.** The page stops, and no mark changes. The player chose no pane, and the browser
  sends no click for such a touch. The same touch on one of the notebook's buttons changes nothing.
- **What it did.** Gold 5's triangle became a circle, in 4 runs of 4, and stayed so after a reload.
  With a circle on every pane, Gold 5 was rubbed out. Other flicks changed whichever pane was passing.
  There's no notice and no undo, and one wrong pane turns three stars into one. On a phone the picture
  fills most of the screen, and the player scrolls between it and the notebook all game.

### 2. A link that's loading undoes what another tab has just saved

- **Input.** Have handed-in games in the Chapel, seed 75, the Transept, seed 148, and the Library, seed
  5, which was the last window. Open `?window=chapel&glass=9` and `?window=transept&glass=116` in two
  tabs at once, as "Open all" does for a folder of bookmarks.
- **Right answer.** Each tab has its link's glass, and both games are saved. The ticket says that a
  link goes to its glass, and that the other windows' games stay as they were. README.md allowed a
  loss only between saves that are "a few milliseconds" apart.
- **What it did.** The first tab showed seed 75's old verdict. It said nothing, and its link had left
  the address bar, so a reload wouldn't open it. Seed 9 was lost in 8 runs of 8, with the two saves 58
  to 97 ms apart. Of five links that were opened at once in a new browser, just one was saved, also in
  8 runs of 8. A mark made in the Transept up to 106 ms before a Chapel link's save was lost too. With
  the saves 130 ms or more apart, nothing was lost on this machine.

### 3. One fully raised band sorts most Transepts, though README.md says that's ruled out

- **Input.** Open `?window=transept&glass=2`, where orange is jammed at 2. Raise azure alone to full,
  and light it. In each ring, give the lowest reading one mark, the next lowest another, and so on.
- **Right answer.** Some pair is left alike. "What counts as fair" says that after the Porch, dealing
  rules out sorting a window with one fully raised band, and that the meter decides. The owner was told
  the same when allowing a partly raised band, at 15% of Transepts.
- **What it did.** The forecast said "6 of 6 pairs sure" beforehand. The verdict was 27 of 27, with
  three stars and "Your lamps parted every pair of workshops". In a separate model of each window's
  first 400 deals, one full band parts every pair in 300 Transepts, where the forecast is sure of it in
  107, and in 26 Great Roses. It never does in the Chapel or the Library. No player loses by this, and
  new deals would spoil saves and links, so the owner may want only the words changed.

### For the owner to decide

- **A link gives spent lamps back.** In the Chapel, seed 75, light both lamps, start over, and open that
  glass's link. There are 2 lamps again. It works after the verdict too, once the window has had other
  glass, so three stars can be won on glass whose answer has been seen.
- **A yes to "Start over?" covers a newer game.** Leave that question open. In another tab, open a link
  to the same window, accept, and mark a pane. "Deal new glass" in the first tab then discards the
  link's game, which had appeared behind the dialog. A link's own question would have asked again.
- **A finger can't drag over panes,** though README.md's steps and "How to play" say "click or drag". A
  sideways drag across the floor marks nothing.
- **Where the browser won't save, a reload loses the link as well as the game.** The page does say that
  it couldn't save. But the link has left the address bar, so the reload opens a new Porch.

### What else was tried, with no bug found

- 205 games in all five windows, opened by link and played with random lamps and marks. The ranges,
  standings, readings, scores, stars, count of unparted pairs and key's readings all matched a separate
  model.
- 20 odd addresses, with signs, leading zeros, huge numbers, bad escapes and repeated parts. Back,
  Forward and a reload while a link's question was open. A clipboard that's missing or refuses.
- A double click or tap on "Light the lamp", "Hand it in", "New glass", "Next window" and both answers
  to a link's question, at six sizes of screen.
- Storage that's full or blocked, an edited save, the keys wherever the focus is, and the help opened in
  the middle of a drag.
- The 15 longest ledgers among 400 Transepts, and among 400 Great Roses. The ranges fit at 1280 by 800.

## 2027-01-09, at bf8a941

A second review of the same code, which looked where the first didn't. It found four more bugs, worst
first, and none gives a wrong reading or score. Each was seen in the built site, in headless Chromium
156. Touch screens and contrast themes were emulated.

"The Chapel game" below is `?window=chapel&glass=75`, with green at full and lime at 3 lit, a triangle
on every pane, and the circle in hand.

### 1. Two fingers on the picture change two panes' marks

- **Input.** On a touch screen of 390 by 660, in the Chapel game, put two fingers on the floor at
  (130, 480) and (260, 480) on the screen, as if to zoom in. Lift them half a second later, unmoved.
- **Right answer.** No mark changes. That isn't a tap, and the same touch on two of the notebook's
  buttons changes nothing. Nor does a pinch that goes on to zoom.
- **What it did.** Ruby 3 and Ruby 6 became circles, in every run, and stayed so after a reload. With a
  circle on every pane, both were rubbed out. There's no notice and no undo. This is like the first
  review's bug 1, but the page is at rest, so try both after mending either.

### 2. The picture goes blank when the browser's graphics restart

- **Input.** Open the Chapel game with canvases drawn by the GPU, and restart Chromium's GPU process, as
  a driver's reset would. Here the GPU was SwiftShader, and the restart was DevTools'
  `Browser.crashGpuProcess`.
- **Right answer.** The window and the floor come back. The browser told the page that all three
  canvases were restored, and the game was intact.
- **What it did.** Only the two captions were left, on black, in 2 runs of 2. Marking a pane 15 seconds
  later brought back the marks, with no glass or floor under them. The picture returned when another
  light was chosen. Nothing saved was lost.

### 3. In a light contrast theme, the notebook's marks all look the same

- **Input.** Turn on forced colors with a light scheme, as a light contrast theme in Windows does. In
  the Chapel game, give Ruby 1, 2 and 3 a circle, a triangle and a square.
- **Right answer.** The notebook shows three different marks, as it does in a dark contrast theme.
  README.md offers the notebook as the way to play without telling colors apart.
- **What it did.** Each is a black disk: the shape is #000000 on #120f15, a contrast of 1.1. The marks
  can still be read on the picture.

### 4. The "Daylight" tab is cut off on tablets and sideways phones

- **Input.** On a touch screen of 844 by 390, light three lamps in the Great Rose, seed 7, mark the
  rest, and hand it in. Swipe the row of lights to the right, to get back to Daylight.
- **Right answer.** The whole tab can be seen or scrolled to, as it can at 320 by 568.
- **What it did.** 96 of the tab's 107 pixels stayed hidden past the row's left end, which leaves part
  of a "t" to tap. At 768 by 1024 it reads "light", even while it's selected. Before the verdict, three
  lamps in the Porch hide 54 and 26 pixels at those sizes. After it, a laptop's 1366 by 650 loses 24.

### For the owner to decide

- **A browser that's killed loses its latest play.** A lamp and 21 marks were gone when Chromium was
  killed 2, 10 or 30 seconds after them, and the lamp could be spent again. They were kept after 70
  seconds, or a normal quit. Stet's guide warns of this, and README.md doesn't.
- **A screen reader isn't given the true groups.** They're only drawn on the canvas, and the notebook
  goes at the verdict. With one mark on all of the Great Rose, seed 7, the text names six panes "and 17
  more", and no pane's workshop.
- **On a sideways phone, much of the floor is below the screen.** At 844 by 340, the picture sticks with
  its lowest 103 pixels hidden, which is about half of the patches, until the page nears its end.
- **Enter doesn't mark the pane that N has outlined.** With the focus on Ruby 1 in the notebook, N twice
  outlines Ruby 3 there and in the picture, and Enter then changes Ruby 1, which has a gold outline.

### What else was tried, with no bug found

- About 1,300 random steps in two tabs, with links, verdicts and new glass. At 166 points, a tab's text,
  shutters and canvases (scaled down) matched a freshly loaded tab's, and nothing panicked.
- 58 deals in all five windows, with seeds up to 999999999. The browser's readings matched the native
  code's, and the native code's groups won three stars.
- A double click or tap on "Hand it in" in 144 games, in some of which the verdict's buttons appear
  under the pointer. A double tap on "Start over" where "Deal new glass" appears under the finger, and
  Enter held down on it.
- Tapping and dragging shutters with a finger, dragging one away and back, and then changing it from
  another tab. A long press on a pane, a tap outside the help, and both mouse buttons at once.
- The keys with Caps Lock, Ctrl, the number pad and a French layout's shifted digits.
- A processor slowed four times. The Great Rose, seed 131, loaded in 2 seconds, and a mark or a shutter
  took about 0.1. Lighting a lamp took 1 to 2 seconds there and in two other deals, with no GPU.

No pen was tried. One that scrolls the page is worth trying on a real tablet.
