# Find It in the Stars

Draw any little figure on the night, and the page searches an invented sky of 2,600 stars for the
ones that make it best. The sky swings round to them, joins them up, and bends your drawing over
them like a figure in an old atlas. Name it, and it goes on a chart that you can print.

It's written in Stet, whose pages are experimental. It has only been tried in Chromium.

    stet run --watch      # serves it at http://127.0.0.1:8080
    stet test             # needs Node 22.15 or later, and Chromium
    stet test --scripts   # also reads the built page's pixels, prints it and runs its pen dry
    stet prove            # proves the claims
    stet release          # writes the site to site/dist

## How to use it

1. **Draw** with a mouse, a finger or a pen, in as many strokes as you like, or borrow one of the
   five ideas. Gold rings show the corners that were picked out. Undo and Redo are buttons, and
   also Ctrl+Z and Ctrl+Shift+Z. Drawing anything new leaves nothing to redo.
2. Press **Find it in the stars**. Escape goes back to the drawing.
3. **Name it**, in up to 40 characters. 🌟 is one, but an emoji that's built of several, such as a
   flag or a family, counts as several.
4. Open the **Star chart** to print it or save it as a picture. From a constellation's plate you
   can see it in the sky, rename it, or let it go, which frees its stars.

To look around, pick the hand and drag, or use the wheel, a pinch or the arrow keys. Named
constellations are kept in the browser. A drawing that hasn't been named is lost on a reload.

## The rules that it keeps

| Rule | How it's kept |
|-|-|
| Stars are never added or moved. | The sky is a constant, and a constellation holds only its stars' numbers. The painting is **tested**: every spot on the night, the chart and the plates is one of the sky's stars, and every star in view is painted. A checksum pins the sky itself. |
| No star belongs to two constellations. | **Proved** of every atlas. One that's read from storage is checked then, and if it breaks this, the later constellation is left out. |
| Each corner gets a different star. | **Proved** of every match that a search makes, and of every constellation. |
| Between equally close fits, the one with brighter stars wins. | **Proved** among the fits that count, and those that are one allowed change from the find: none is closer than the find, and none that's as close is brighter. The sky may still hold a better fit that's further off (see the next section). |

These are proved too:

- The winner is one of the fits that count, and uses no star that the search was told is taken. A
  search ends with nothing only if no fit counts.
- The find, which is the winner after its changes, is no worse than the winner, and uses no taken
  star either. Its two farthest corners are 190 to 330 apart, and it keeps clear if the winner did.
  Each change is the best that there is, and the changes come to an end.
- A fit among the named figures can win only if open sky has nothing that's 85% alike, and then
  every such fit is in the running.
- A match's likeness is measured from its own stars and the figure's corners, in a search and for a
  plate's caption.
- An atlas refuses a constellation exactly when one of its stars is taken, and renaming or removing
  one leaves the rest alone.
- A damaged chart keeps each sound constellation, in its order, unless it shares a star with an
  earlier one that was kept, and the rest are counted. Splitting the saved text into constellations,
  and showing and saving what's kept, are only tested.
- A drawing never has more than 3,000 points. The pen isn't dry until it has that many, and keeps
  the stroke that it ran dry in.

**Where the proofs stop.** The search's claims use the same arithmetic as its code for how alike a
fit is and where a corner should fall. That this arithmetic is the least-squares fit is only tested,
against a plain version that shares none of it. So are the facts that a search comes to an end, that
tied changes are settled as it says below, and that the page gives the search the atlas's stars and
circles and shows its find. No proof reaches a canvas.

**Checked as it runs:** a figure has 2 to 14 corners, a name has 1 to 40 characters, an idea fits in
the pen, and a winner is asked for only once the search is over.

**Only tested:** picking the corners, the bending, the taps' rings, and all that the page shows and does.

- test/stars.mjs reads every pixel of five views of the night, an empty and a filled chart, and 14
  plates. It hides lines and words to do that, and doesn't look while the view is swinging. It would
  miss a false star that's within a real one's glow.
- test/paper.mjs prints to PDF on A4, Letter and A5, both ways up. The chart is whole and alone on
  the first sheet, and the plates follow in rows of three, each on one sheet with its words.
- test/pen.mjs runs the pen dry on the page, undoes that, and finds and names the fullest drawing.

**How a named constellation can be lost.** Browsers have no lock on their storage, so if two tabs
save within a few milliseconds, one change may be lost. A browser that's killed may lose what was
named just before. A saved constellation that's damaged is left out, as is one that shares a star
with an earlier one that was kept, and a notice says how many until it's dismissed. If the saved text
can't be read as a list at all, the page says so and starts a new chart. Either way, the next save
keeps the old text in the browser under "atlas.unread", but the page can't bring it back.

## What the brief left open

- **Equally close** means the same likeness, to the whole percent that the page shows. At 95%, a
  star typically misses its corner by 5% of a corner's distance from the middle of the figure.
  Without rounding, fits would almost never tie, and brightness would count for nothing.
- **Brighter** means a greater total of the stars' brightnesses.
- **The best match found** may not be the best there is. The search puts the two corners that are
  farthest apart on every pair of free stars that's 190 to 330 apart, in a sky that's 2,000 across.
  Each other corner in turn takes the nearest free star, if there's one within 45. Those are the
  fits that count, and the best of them is the winner. A figure is never mirrored.
- **The winner's stars are then changed,** one at a time, to make the find that's shown and saved. A
  change gives any one corner a free star that isn't in the figure, from anywhere in the sky. It's
  allowed if the two farthest corners' stars stay 190 to 330 apart, and if the figure still keeps
  clear when the winner did. The best change is made (closest, then brightest) until none is better.
  A tie goes to the earlier corner, and then to the star with the lower number. Two stars are never
  changed at once.
- **A new figure keeps clear of the named ones,** so that the chart can be read. Only if open sky has
  nothing that's 85% alike, before any change, does the search look among them, and it still shares
  no star. Keeping clear goes by circles: one round each named figure's stars, and one as wide as the
  new figure. A corner can stick out of that one, so two figures may still overlap a little.
- **A figure has 2 to 14 corners.** Strokes whose ends meet, or nearly do, count as one. A curve
  gets a few corners along it, and a dot such as an eye gets one if there's one to spare. If there
  are too many corners, those that are kept are spread over the whole drawing.
- **A tap that gets no star** is engraved as a small hollow ring, in the drawing's color. A tap is
  any mark that's up to a fortieth of the drawing across, so a finger may slip a little.

## The code

The page is all in site/src.

- rules/ has no vars or views, and has all the claims. A drawing goes through `figure`, `outlines`
  and `corners`, then `search`, `anchors`, `fit`, `matches` and `polish`, and then `warp`, `inking`
  and `hatching`, and ends in `atlas`. `drawing` has the pen, `candidates` says which fits count and
  which changes are allowed, `rescue` reads a damaged atlas, and rules/proofs/ has the lemmas.
- state/ has what changes: the sketch, the hunt for it, the view and the saved atlas.
- paint/ draws on canvases, and views/ has the markup and the handlers.

The scripts in test/ drive Chromium themselves, and get the sky and a sample atlas from
fixtures/facts.stet. proofs/found/ holds proofs that took the prover a long search.

Of Stet's parts, it uses the look, icons, dialog, toasts, tooltips, shortcuts, extra/gestures and
extra/undo. It leaves out extra/zoomable, which magnifies a finished picture and can't turn it,
where this sky turns and is painted afresh at each size. It leaves out tabs too, since the chart is
a screen with an address of its own, which Back leaves.
