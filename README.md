# Find It in the Stars

This is a page for a child who likes to draw. Draw any little figure on the night, and the page
searches an invented sky of 2,600 stars for the ones that make it best. It joins them up, and bends
your drawing over them like a figure in an old atlas. Name it, and it goes on a chart that you can
print.

## Find your first constellation

You need Stet, and Node 22.15 or later. Run this in the project's folder:

    stet run --watch

1. Open http://127.0.0.1:8080, and press **Teapot**. It draws itself, with a gold ring on each
   corner, and the advice at the bottom says "12 corners, and each will need a star."
2. Press **Find it in the stars**. The sky swings round, and the advice says "Found! 12 stars, 95%
   alike. The brightest is Halinoth."
3. Press **Name it**, and a notice says "The Teapot is on your star chart."
4. Open the **Star chart** to see it, and then go back to the tent and draw one of your own.

## The rules

Four rules come first. Stars are never added or moved. No star belongs to two constellations. Each
corner gets a different star. Between equally close fits, the one with brighter stars wins.

### Drawing

- You can draw with a mouse, a finger or a pen, in any number of strokes, or borrow one of five
  ideas. The pen runs dry at 3,000 points, and keeps the stroke that it ran dry in.
- With Draw, a press on the tent, the groundsheet, the lantern or the child does nothing.
- To look around, drag with the hand or the right mouse button, or use the wheel or a pinch. The
  arrow keys work too, once the sky has the focus. A second finger cancels a stroke or a correction,
  and pinches.
- Undo and Redo, or Ctrl+Z and Ctrl+Shift+Z, go through the last 200 steps. A stroke, a correction,
  Pick for me and Rub it out are one step each, and a refusal is none. A new step leaves nothing to
  redo. In the middle of a stroke or a correction, Undo cancels only that.
- The page picks 2 to 14 corners, and joins them as the pen did. Strokes whose ends meet, or nearly
  do, count as one. A curve gets a few corners, and if there are too many, those that are kept are
  spread over the drawing.
- A **dot**, such as an eye, is a mark that's less than 11.5% of the drawing across. It gets a
  corner if there's one to spare.

### Correcting the corners

The **Corners** tool is there while the drawing can be found, and otherwise gives way to Draw. It
shows the lines that will join the stars, and never changes a stroke.

| If you | Then |
|-|-|
| tap a ring, | its corner is taken away. |
| tap the drawing, | a corner is added at its nearest point. A dot's goes in its middle, which can be tapped too. |
| drag a ring, | its corner moves, and lands as a new one would. Within a pixel of where it was, that's no step. |
| drag a ring nearer to another in reach than to its own place, | the two are joined, or parted if they were joined, for as long as both last. Neither moves. |

A press that never strays more than 10 pixels is a tap, at the place where it began. Each gesture
reaches 20 pixels, and the nearest ring in reach wins over the drawing. A tie goes to the ring that
the search places first, or to the point that was drawn first.

A change is refused if it's a drag that doesn't begin on a ring, is out of reach, or would break one
of **the three limits**. The advice gives the first reason that applies, and exactly 20 pixels,
11.5% or half is allowed.

1. There are 2 to 14 corners.
2. No two are closer than 11.5% of the drawing's longer side.
3. The two farthest are at least half that side apart. The page's own pick can break this one, and
   then only a change that meets it is allowed.

Corrections last, through a search or a resized window, until the drawing is rubbed out or **Pick
for me** brings back the page's own corners and lines.

A stroke that's drawn after a correction gets corners from its own shape alone, where the limits
allow. If it enlarges the drawing so that corners crowd, some are dropped. The page's go first, then
those of the page's that were joined or parted by hand, and last those that the child added or
moved. Between equals, the later one goes. If the limits still aren't met, the page picks afresh. A
notice says so either way, and again on Redo.

### Finding

The sky is 2,000 across. Two fits are **equally close** if their likeness is the same to the whole
percent, since otherwise they'd almost never tie. At 95%, a star typically misses its corner by 5%
of a corner's distance from the figure's middle. **Brighter** means a greater total of brightnesses.

1. The search puts the two farthest corners on every pair of free stars that's 190 to 330 apart.
   Each other corner in turn takes the nearest free star within 45. A figure is never mirrored, and
   the sky may hold a better fit that's never tried.
2. A fit counts only if the whole bent drawing is within 1,000 of the sky's middle. The chart's rim
   is at 1,017, which leaves room for the ink.
3. A fit has to keep clear of the named figures, unless open sky has none that's 85% alike. This
   goes by a circle round each named figure's stars, and one as wide as the new figure's corners.
4. The closest fit that's left, and then the brightest, is **the winner**.
5. The best change of one star is then made, again and again, until none is better. That gives **the
   find**. A corner may take any free star that isn't in the figure, so long as the width and the
   rim allow it, and the figure still keeps clear if the winner did. A tie goes to the earlier
   corner, and then to the star with the lower number.

Only a search minds the rim and keeps clear, so a figure that's saved or copied stays where it is.
If every fit crosses the rim, the advice says so until the drawing or the chart changes. If there
are no fits at all, a notice says that too few stars are left. Escape goes back to the drawing.

A name has 1 to 40 characters. 🌟 is one, but an emoji that's built of several, such as a flag,
counts as several. A find doesn't hold its stars until it's named, so if one is taken meanwhile,
naming it looks again.

### The chart

- The chart can be printed, or saved as a picture. From a constellation's plate you can see it in
  the sky, rename it, or let it go, which frees its stars.
- Undo of Let go brings it back. The page says so instead if it's there already, or if another
  constellation now has any of its stars.
- Wherever a figure is shown, a star that has no line is circled, and a tap that has no star is a
  small hollow ring, both in the drawing's color. A tap is a mark up to a fortieth of the drawing
  across.
- On the night, a name hangs just below its figure. On the chart, a name that's wider than half the
  sky is placed first, and the others make way.
- A dashed arrow ties a name on the chart to its figure, unless it's within 14 of the chart's 800
  pixels, with every other figure at least twice as far away and 10 more. The arrow ends on the
  drawing, clear of constellations' stars and of other figures where it can.
- A notice's words and buttons always fit the window. Notices share its height, newest first, and
  wrap or scroll if they must. They leave out any invisible control of direction that's in a name.

### Saving

Named constellations are kept in the browser, but a drawing is lost on a reload.

If the browser can't keep a change, because its storage is full or blocked, the change holds until a
reload, and the next save that works keeps it. Each such change gets a warning, which replaces the
last and stays until it's dismissed. It says that Save a copy will keep the change, or that a copy
can't keep an empty chart.

A saved constellation that's damaged, or shares a star with an earlier one that was kept, is left
out. If the saved text is too broken to be a list, the page starts a new chart. A notice says how
many were lost, or that the chart is new, until it's dismissed. The next save keeps the old text in
the browser under "atlas.unread", but the page can't bring it back.

### Copies

**Save a copy** downloads the chart that's shown as star-chart.json, in the form that the browser
keeps it in, and is disabled while the chart is empty. **Add from a copy** puts such a file's
constellations after the chart's own, in order and just as they were saved. It never changes one
that's already there, nor a drawing that's under way. Two may have the same name. Both buttons work
by keyboard, fit a phone, and aren't printed.

A constellation is left out for one of three reasons:

- It can't be read. It's damaged, has over 3,000 points, has more lines than pairs of corners, or
  shrinks to a point on its stars.
- It's on the chart already, with the same name, drawing, corners, lines and stars.
- Another has some of its stars, and was on the chart or came earlier in the file. It isn't moved to
  other stars, so to have it, let the others go and add the copy again.

A notice counts those that were added, and those left out for each reason. If any was left out, it
stays until it's dismissed. It names the first ten that were left out for a taken star, each with
every constellation that now has one of its stars, and counts the rest.

A whole file is refused, with the reason, if it's over 10 MB (10,485,760 bytes), can't be opened, is
empty, isn't a chart, is cut short or broken, or has no constellations. So is one whose additions
the browser can't keep, in the 5 MB or so that it has. Nothing is added then. A file's name and type
don't matter, a byte-order mark is skipped, and a byte in a name that isn't UTF-8 arrives as �.

## Known limits

- The page has only been tried in Chromium, and Stet's pages are experimental.
- Figures can overlap. One with its corners all on one side can have another drawn right through it.
  Keeping clear also often passes over a closer or brighter fit.
- Some damage isn't noticed. A saved chart whose "constellations" key is damaged opens empty without
  a notice, and a constellation that has lost a coordinate, or has a wrong star, may be taken as
  sound.
- A copy that's refused for want of room still counts as a save, so it can replace a damaged chart's
  text with what was rescued from it. A copy that's cut short gives nothing, even if its
  constellations are whole.
- Two charts of 20 often clash over 6 or 7 constellations. A made-up copy can slow every visit, or
  shrink the night to a dot, until its figures are let go.
- A change may be lost if two tabs save within a few milliseconds, or the browser is killed just
  after it. A tab with an unsaved change can't save again until it's reloaded, once another tab has
  saved.
- A tab that was asleep can keep an old picture on a plate, if another constellation has since taken
  exactly the same stars.
- After the browser restarts its graphics, the open Star chart is blank, and its picture is saved
  blank.
- Leaving the tent in mid-stroke leaves a line that isn't part of the drawing, until the next press
  drops it or carries it on.
- A hand that rests on a tablet cancels the pen's stroke, and turning a phone can put the drawing
  out of reach.
- Undo of Let go puts the constellation last, wherever it was before.
- A large chart is slow and hard to read. With 30 constellations, figures cross and letting one go
  takes a second without a GPU. With 185, names cross too, and it takes four.

## What is proved, and what is only tested

**These are proved** for every input, of calls that return.

- No star belongs to two constellations, in any chart, and each corner has a different star.
- The winner is one of the fits that the first three steps of Finding allow, and none of them is
  closer, or as close and brighter. A search ends with nothing only if there are no fits or all of
  them cross the rim, and it records which.
- Each change of star is the best that's allowed, and the changes come to an end. The find is no
  worse than the winner, and no allowed change betters it. It keeps clear if the winner did, uses no
  star that the search was told is taken, and has its first two corners' stars 190 to 330 apart.
- Every point of a find's bent outline is in the sky. A likeness is measured from the figure's
  corners and their own stars. The stars that are listed for circling are exactly those that have no
  line.
- A chart refuses a constellation exactly when one of its stars is taken. Renaming or removing one
  leaves the rest alone.
- Of the entries that were read from a copy or a damaged chart, each is kept, in order and after the
  chart's own, unless it's damaged or one of its stars is held by then. Every other is listed, in
  order, with its true reason, and the holders that are found for it are exactly those that have its
  stars. A chart's constellations, added to an empty chart, give that chart.
- A corrected drawing keeps the three limits, give or take a hundred-millionth of its side. Once a
  gesture has been read as a correction, it's refused exactly when it would break one. It alters no
  stroke, no other corner, and no other pair that was joined or parted by hand.
- Unless the corners are picked afresh, a later stroke keeps every joining and parting. It drops a
  corner only for one that crowds it, and never the child's for the page's. Either loss is recorded
  for the notice.
- A corrected drawing's figure has exactly the chosen corners, every line that was joined by hand
  between them, and none that was parted.
- A drawing never has more than 3,000 points. The pen isn't dry before that, and keeps its last
  stroke.

**These are checked as the page runs.** A figure has 2 to 14 corners, a name has 1 to 40 characters,
an idea fits in the pen, and a winner is asked for only once the search is over.

**Everything else is only tested.** That includes the following.

- The claims share some code with the page: the arithmetic of a fit, the bending, and the measuring,
  taking over and scaling of a drawing's corners. A slip there would fool both. The arithmetic is
  tested against a plain least-squares fit, and the proofs assume that the bending doesn't panic.
- No proof says that a search ends, that the first two corners are the farthest, how tied changes
  are settled, or that corners are picked afresh only when they must be.
- No proof covers picking corners and lines, reading a gesture, Undo and Redo, reading and saving a
  chart, noticing damage, refusing a file, or any advice or notice. Nor does one say that the page
  gives the search the right figure, stars and circles, and shows its answer.
- No proof reaches a canvas, the hatching or the names. So "stars are never added or moved" rests on
  a checksum of the sky, and on test/stars.mjs. That reads every pixel of six views of the night,
  two charts and 14 plates, with lines and words hidden. It doesn't look while the view swings, and
  would miss a false star within a real one's glow.

The other scripts in test/ print the chart on A4, Letter and A5, where it has the first sheet to
itself and whole plates follow in rows of three. They also run the pen dry, tap all over the
scenery, and add the largest copies.

    stet prove            # proves the claims
    stet test             # runs the tests, which need Chromium
    stet test --scripts   # also runs the scripts on the built page
    stet release          # writes the site to site/dist

## The code

The page is all in site/src.

- rules/ has plain functions and all the claims, with its lemmas in rules/proofs/. A `drawing` is
  traced into a `figure`, goes through `search` and `polish`, becomes an `artwork`, and is named
  into the `atlas`. `candidates` says what a search chooses among, and `merging` puts a copy or a
  damaged chart onto an atlas.
- state/ has what changes. `sketch` holds the drawing, `hunt` the search and `lookout` the view.
  `saving` holds the chart, `library` changes it, `gallery` has its pictures, and `copying` has its
  files.
- paint/ draws on canvases, and views/ has the markup, the handlers and the advice.

The tests share rules/helpers.tests and steps.tests. The scripts get their sky and sample atlas from
fixtures/facts.stet, and proofs/found/ holds proofs that took the prover a long search.

Of Stet's parts, the page uses the look, icons, dialog, toasts, tooltips, shortcuts, uploads' file
button, extra/gestures and extra/undo. It leaves out uploads' queue, since a copy is sent nowhere.
It leaves out extra/zoomable, which can't turn a picture or paint it afresh at each size. It leaves
out tabs too, since the chart is a screen with an address of its own, which Back leaves.
