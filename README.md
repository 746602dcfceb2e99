# Find It in the Stars

Draw any little figure on the night, and the page searches an invented sky of 2,600 stars for the
ones that make it best. The sky swings round to them, joins them up, and bends your drawing over
them like a figure in an old atlas. Name it, and it goes on a chart that you can print.

It's written in Stet, whose pages are experimental. It has only been tried in Chromium.

    stet run --watch      # serves it at http://127.0.0.1:8080
    stet test             # needs Node 22.15 or later, and Chromium
    stet test --scripts   # also reads the built page's pixels, taps and prints it, runs its pen dry and adds copies
    stet prove            # proves the claims
    stet release          # writes the site to site/dist

## How to use it

1. **Draw** with a mouse, a finger or a pen, in as many strokes as you like, or borrow one of the
   five ideas. Gold rings show the corners that were picked out. Undo and Redo are buttons, and
   also Ctrl+Z and Ctrl+Shift+Z. Drawing anything new leaves nothing to redo. A stroke has to begin
   on the night: with Draw, a press on the tent, the groundsheet, the lantern or the child draws
   nothing, and is no step of Undo.
2. If the corners aren't the ones you meant, pick **Corners** and put them right (see below).
3. Press **Find it in the stars**. Escape goes back to the drawing.
4. **Name it**, in up to 40 characters. 🌟 is one, but an emoji that's built of several, such as a
   flag or a family, counts as several.
5. Open the **Star chart** to print it or save it as a picture. From a constellation's plate you
   can see it in the sky, rename it, or let it go, which frees its stars.
6. There you can also **Save a copy** of the chart, and **Add from a copy** in any browser (see below).

To look around, pick the hand and drag, or use the wheel, a pinch or the arrow keys. Named
constellations are kept in the browser. A drawing that hasn't been named is lost on a reload.

## Choosing the corners

The **Corners** tool can be picked once the drawing can be found, and gives way to Draw when it no
longer can. It shows the lines that will join the stars, and never changes a stroke.

| With a mouse, a finger or a pen | What happens |
|-|-|
| Tap a ring | Its corner is taken away. |
| Tap the drawing | A corner is added at the drawing's nearest point, or in the middle of a dot. |
| Drag a ring | Its corner moves, and lands as a new one would. |
| Drag a ring onto another | They're joined, or parted if they were joined. Neither moves. |

Each reaches 20 pixels, and the nearest ring in reach wins over the drawing. A second finger cancels
the gesture and pinches. The lines follow the pen through the corners, but a joining or parting by
hand lasts as long as both its corners, even if they move.

A change is refused, and the advice says why, if it's out of the drawing's reach or would break one
of **the three limits:**

- There are 2 to 14 corners.
- No two are closer than 11.5% of the drawing's longer side.
- The two farthest are at least half that side apart.

Each change is one step of Undo and Redo, in order with the strokes, and a refusal is no step. **Pick
for me** brings back the page's own corners and lines, as one step. Rubbing out forgets the choices
until it's undone. A search, or a resized window, keeps them.

**A stroke that's drawn after a correction** leaves the corners alone, and gets its own where the
limits allow. If it enlarges the drawing so that corners crowd, crowded ones are dropped, the page's
before the child's. If the limits still aren't met, the page picks afresh. A notice says so either
way, and again on Redo.

The ties and the edges are settled like this:

- A press that never strays more than 10 pixels is a tap, at the place where it began. A drag that
  doesn't begin on a ring is refused. Undo in the middle of a gesture cancels only that gesture.
- Exactly 20 pixels, 11.5% or half is allowed. The reason that's given is the first that applies:
  the reach, and then the limits in their order.
- Of two rings that are equally near, the one that the search places first wins. Of two points of
  the drawing, the one that was drawn first does.
- A ring that's let go nearer to its own place than to any other ring is moved, and not joined. If
  it lands within a pixel of where it was, that's no step.
- A dot is a mark that's less than 11.5% of the drawing across, counting strokes whose ends meet as
  one. Its middle can be tapped as well as its ink.
- A corner is the child's once the child has added or moved it. Of the page's crowded corners, one
  that was joined or parted by hand is dropped last. Between equals, the one that was picked or added
  later is dropped.
- A later stroke's own corners are picked from that stroke alone. So it may get one where a corner was
  taken away, if it bends or ends there.
- The page's own pick can break the third limit, when a far-off dot gets no corner. Then the only
  change that's allowed is one that meets it.

## Copies of the chart

**Save a copy** downloads star-chart.json, which holds every constellation on the chart, in the form
that the browser keeps them in. It's disabled while the chart is empty.

**Add from a copy** asks for such a file, and puts its constellations after the chart's own, in the
file's order. Each keeps its name, drawing, corners, lines and stars, and from then on is like any
other. Two may have the same name. A drawing that's under way is kept, and closing the chooser does
nothing. Both buttons work by keyboard, fit a phone either way up, and aren't printed.

- A copy that's added to an empty chart gives the chart that it was saved from.
- Adding never changes or removes a constellation that was already on the chart, and a refused file
  changes nothing.
- Nothing in a copy is left out unless the page says so.

A notice says how many were added, and how many were left out for each of these reasons. If any was
left out, it stays until it's dismissed. It also names the first ten that were left out for a taken
star, in the file's order, and counts the rest. With each it names every constellation that now has one
of its stars, even one that was added from later in the file.

| A constellation is left out if | Which means |
|-|-|
| It couldn't be read | It's damaged, or the page could never have made it: it has over 3,000 points, or more lines than pairs of corners, or it shrinks to a point on its stars. |
| It's on the chart already | One there has the same name, drawing, corners, lines and stars. So adding a copy twice adds nothing. |
| Another has some of its stars | That one was on the chart, or was added from earlier in the file. It may be the same figure under another name. |

**No star belongs to two constellations, even after adding.** Two browsers know nothing of each
other, so they may well use the same star, and the same idea on an empty chart always does. The
newcomer isn't moved to other stars. To have it instead, let go those that the notice names as having
its stars, and add the copy again.

A whole file is refused, with the reason, if it's over 10 MB, can't be opened, is empty, isn't a
chart, is a chart that's cut short or broken, or has no constellations.

The edges are settled like this:

- 10 MB is 10,485,760 bytes, and exactly that is allowed. A file's name and type don't matter.
- A browser keeps about 5 MB. If it can't keep all that would be added, the file is refused, since
  they'd be gone after a reload. The chart is as it was, but the attempt counts as a save, so a
  damaged chart's old text is put aside (see below).
- An editor's byte-order mark is skipped. A byte in a name that isn't UTF-8 arrives as �.
- An added figure may lie across one of the chart's own, since only a search keeps clear.
- A find that hasn't been named doesn't hold its stars. If a copy takes one, naming it looks again.
- A copy of a damaged chart has what the chart shows, and not the damaged text.

## Notices

A notice's words and buttons fit the window, whatever the names in it. A long name is broken across
lines. Notices share the window's height, newest first, and one that's too long for its share scrolls
its words. If there are too many for that, the list scrolls. A notice leaves out any invisible
control of direction that's in a name, which would turn its other words round.

**Undo of Let go** brings the constellation back. If a copy or another tab has done that meanwhile, the
page says that it's there already. If another constellation has any of its stars, even the same figure
under another name, the page says that it can't come back.

**If the browser can't keep a change** to the chart, because its storage is full or blocked, the page
says so every time, and that Save a copy will keep it. That goes for naming, renaming, letting go and
its Undo. The warning stays until it's dismissed, and a new one replaces it. The change holds until a
reload, and the next save that works keeps it too. There's no copy of an empty chart, so then the
warning says that instead. A copy that can't be kept is refused, with a notice of its own.

## The rules that it keeps

A search has two steps. It tries the figure all over the sky, and the best of those fits that leave
the whole drawing in the sky is **the winner**. Then it changes the winner's stars, one at a time, to
make **the find** that's shown. The next section says which fits it tries, and which changes are allowed.

| Rule | How it's kept |
|-|-|
| Stars are never added or moved. | The sky is a constant, and a constellation holds only its stars' numbers. The painting is **tested**: every spot on the night, the chart and the plates is one of the sky's stars, and every star in view is painted. A checksum pins the sky itself. |
| No star belongs to two constellations. | **Proved** of every chart. One that's read from storage, or added from a copy, is checked then, and if it breaks this, the later constellation is left out. |
| Each corner gets a different star. | **Proved** of every match that a search makes, and of every constellation. |
| Between equally close fits, the one with brighter stars wins. | **Proved** among the fits that the search tries, and those that are one allowed change from the find: none is closer than the find, and none that's as close is brighter. But the rim and keeping clear come first. A fit that crosses the rim never counts, and fits among the named figures are passed over, however close or bright, when one in open sky is 85% alike. The sky may also hold a better fit that's never tried. |
| A newly found figure is whole on the chart, wherever its corners are. | **Proved** of the outline that's engraved: bent over its stars, every point of it is in the sky. That the chart paints the sky inside its rim is only tested, and the proof doesn't cover the hatching inside the outline. |

These are proved too.

**Of a search:**

- The winner is one of the fits that are tried. A search ends with nothing only if there are none, or
  if all of them cross the rim, and it records which.
- A fit among the named figures can win only if none in open sky is 85% alike, and then every such
  fit is in the running. Those that cross the rim are left out of both.
- Each change is the best that's allowed, and the changes come to an end.
- The find is no worse than the winner, and keeps clear if the winner did. Neither uses a star that
  the search was told is taken.
- The stars of the find's first two corners are 190 to 330 apart. That those are the figure's two
  farthest corners is only tested.
- A likeness is measured from the figure's corners and their own stars, in a search and for a plate's
  caption.

**Of the chart and its copies:**

- A chart refuses a constellation exactly when one of its stars is taken, and renaming or removing
  one leaves the rest alone.
- Adding a copy leaves the chart's own constellations as they were, and first.
- Each constellation that could be read, from a copy or a damaged chart, is kept in its order, unless
  it shares a star with one that's on the chart by then.
- Every one that's left out is counted, and those that couldn't be read have a count of their own.
- Each that could be read is either on the chart or listed as left out for a taken star. One that's
  listed isn't on the chart, and another that is has one of its stars.
- The holders that are found for it are exactly the constellations that have one of its stars.
- A chart's constellations, added to an empty chart, give that chart.

**Of a drawing:**

- A corrected drawing keeps the three limits, give or take a hundred-millionth of its side. Once a
  tap or a drag has been read as a correction, it's refused exactly when it would break one.
- A correction alters no stroke, no corner but its own, and no other pair that was joined or parted
  by hand.
- Unless the corners are picked afresh, a later stroke keeps every joining and parting. It drops a
  corner only for one that crowds it, and never the child's for the page's. Dropping and picking
  afresh are both recorded, for the notice. That it picks afresh only when it must is only tested.
- The figure that's traced from a corrected drawing has exactly the chosen corners, every line that
  was joined by hand between them, and none that was parted.
- The stars that are listed for circling are exactly those that have no line.
- A drawing never has more than 3,000 points. The pen isn't dry until it has that many, and keeps
  the stroke that it ran dry in.

**Where the proofs stop.** No proof reaches a canvas, and these are only tested:

- **In a search:** the arithmetic for how alike a fit is and where a corner should fall. The claims
  share it with the code, so it's tested against a plain least-squares fit that shares none of it.
  The claims share the bending too, and assume that it doesn't panic. Also that a search comes to an
  end, how tied changes are settled, and that the page gives the search the chart's stars and circles,
  and shows its find or the reason that there's none.
- **In the chart and its copies:** reading, writing and saving them, refusing a file, the order of
  those that are listed, and the notices, including the warning of a change that wasn't kept. So no
  proof says that damage is noticed, and some isn't. A constellation that has lost a coordinate, or has
  the number of a wrong star, can be read as if it were sound (see REVIEWS.md).
- **In a drawing:** the code that measures its side, takes over the page's corners and scales them to
  the figure, all of which the claims share.

**Checked as it runs:** a figure has 2 to 14 corners, a name has 1 to 40 characters, an idea fits in
the pen, and a winner is asked for only once the search is over.

**Also only tested:** the page's own picking of corners and lines, which change a gesture asks for and
where a corner lands, the bending, the taps' rings, the names' ties, and all that the page shows and
does. That includes Undo and Redo, that a refusal is no step, that lost corners get their notice, and
that the search is given the figure that the Corners tool shows.

- test/stars.mjs reads every pixel of five views of the night, an empty and a filled chart, and 14
  plates. It hides lines and words to do that, and doesn't look while the view is swinging. It would
  miss a false star that's within a real one's glow. It reads the paper with the lone stars' circles
  and again without, and plants a false star inside one to see that it's caught.
- test/paper.mjs prints to PDF on A4, Letter and A5, both ways up. The chart is whole and alone on
  the first sheet, and the plates follow in rows of three, each on one sheet with its words.
- test/pen.mjs runs the pen dry on the page, undoes that, and corrects, finds and names the
  fullest drawing.
- test/scenery.mjs taps all over four sizes of window, and gets a mark exactly where the night shows.
- test/copies.mjs works both buttons by keyboard, closes the chooser, and adds files of 10 MB, one of
  90,000 whose stars are taken, one that nearly fills the browser's storage, and one that's too much
  for it.

**How a named constellation can be lost.** One that the browser couldn't keep is gone after a reload,
as its warning says. If another tab saves meanwhile, the first can't save again until it's reloaded, and
warns at each change. Browsers have no lock on their storage, so if two tabs save within a few
milliseconds, one change may be lost. A browser that's killed may lose what was named or added just
before. A saved constellation that's damaged is left out, as is one that shares a star
with an earlier one that was kept, and a notice says how many until it's dismissed. If the saved text
can't be read as a list at all, the page says so and starts a new chart. Either way, the next save
keeps the old text in the browser under "atlas.unread", but the page can't bring it back.

## What the brief left open

- **Equally close** means the same likeness, to the whole percent that the page shows. At 95%, a
  star typically misses its corner by 5% of a corner's distance from the middle of the figure.
  Without rounding, fits would almost never tie, and brightness would count for nothing.
- **Brighter** means a greater total of the stars' brightnesses.
- **The best match found** may not be the best there is. The search puts the two corners that are
  farthest apart on every pair of free stars that's 190 to 330 apart, in a sky that's 2,000 across.
  Each other corner in turn takes the nearest free star, if there's one within 45. Those are the
  fits that it tries, and the best of them is the winner, apart from the rim and keeping clear (see
  below). A figure is never mirrored.
- **The whole drawing has to be in the sky.** A fit is allowed only if every point of the drawing, once
  it's bent over those stars, is within 1,000 of the sky's middle. The chart's rim is a little further
  out, at 1,017, which leaves room for the ink. Only a search asks this, so a constellation that's
  already saved, or comes from a copy, stays where it is. If there are fits but none is allowed, the
  advice says that part of it would be outside the sky, until the drawing or the chart changes. If
  there are no fits at all, a notice says that too few stars are left.
- **The winner's stars are then changed,** one at a time, to make the find that's shown and saved. A
  change gives any one corner a free star that isn't in the figure, from anywhere in the sky. It's
  allowed if the two farthest corners' stars stay 190 to 330 apart, the drawing stays in the sky, and
  the figure still keeps clear when the winner did. The best change is made (closest, then brightest)
  until none is better. A tie goes to the earlier corner, and then to the star with the lower number.
  Two stars are never changed at once.
- **A new figure keeps clear of the named ones,** so that the chart can be read. Only if open sky has
  nothing that's 85% alike, before any change, does the search look among them, and it still shares
  no star. Keeping clear goes by circles: one round each named figure's stars, and one as wide as the
  new figure. A corner can stick out of that one, so two figures may still overlap a little.
- **A figure has 2 to 14 corners.** Strokes whose ends meet, or nearly do, count as one. A curve
  gets a few corners along it, and a dot such as an eye gets one if there's one to spare. If there
  are too many corners, those that are kept are spread over the whole drawing.
- **A tap that gets no star** is engraved as a small hollow ring, in the drawing's color. A tap is
  any mark that's up to a fortieth of the drawing across, so a finger may slip a little.
- **A star that has no line,** such as an eye, is circled in the drawing's color, on the night, the
  chart and its plate.
- **A name on the chart is tied to its figure** by a fine dashed arrow, unless it's plainly nearest
  to it. That means within 14 of the chart's 800 pixels, with every other figure at least twice as
  far away and 10 more. The arrow ends on the drawing, clear of constellations' stars and of other
  figures where it can. A name that's wider than half the sky is placed first, and the others make
  way. On the night, a name always hangs just below its figure, and has no tie.

## The code

The page is all in site/src.

- rules/ has no vars or views, and has all the claims. A drawing goes through `figure`, `outlines`
  and `corners`, then `search`, `anchors`, `fit`, `matches` and `polish`, and then `warp`, `inking`
  and `hatching`, and ends in `atlas`. `drawing` has the pen. `gesture` turns a tap or a drag into
  a change to the drawing's `choices`, which keep to the `limits`. `candidates` says which fits are tried
  and which changes of star are allowed, `labels` places and ties the names, `copies` reads a file,
  `rescue` takes what it can from that or from a damaged atlas, and rules/proofs/ has the lemmas.
- state/ has what changes: the sketch, the hunt for it, the view, the saved atlas and its copying.
- paint/ draws on canvases, and views/ has the markup and the handlers.

The scripts in test/ drive Chromium themselves, and get the sky and a sample atlas from
fixtures/facts.stet. proofs/found/ holds proofs that took the prover a long search.

Of Stet's parts, it uses the look, icons, dialog, toasts, tooltips, shortcuts, uploads' file button,
extra/gestures and extra/undo. It leaves out uploads' queue, since a copy is sent nowhere. It leaves
out extra/zoomable, which magnifies a finished picture and can't turn it, where this sky turns and
is painted afresh at each size. It leaves out tabs too, since the chart is a screen with an address
of its own, which Back leaves.
