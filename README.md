# Find It in the Stars

Draw any little figure on the night, and the page searches an invented sky of 2,600 stars for the
ones that make it best. The sky swings round to them, joins them up, and bends your drawing over
them like a figure in an old atlas. Name it, and it goes on a chart that you can print.

It's written in Stet, whose pages are experimental. It has only been tried in Chromium.

    stet run --watch    # serves it at http://127.0.0.1:8080
    stet test           # needs Node 22.15 or later, and Chromium
    stet prove          # proves the claims
    stet release        # writes the site to site/dist

## How to use it

1. **Draw** with a mouse, a finger or a pen, in as many strokes as you like, or borrow one of the
   five ideas. Gold rings show the corners that were picked out. Ctrl+Z undoes, and Ctrl+Shift+Z
   redoes.
2. Press **Find it in the stars**. Escape goes back to the drawing.
3. **Name it**, in up to 40 characters.
4. Open the **Star chart** to print it or save it as a picture. From a constellation's plate you
   can see it in the sky, rename it, or let it go, which frees its stars.

To look around, pick the hand and drag, or use the wheel, a pinch or the arrow keys. Named
constellations are kept in the browser. A drawing that hasn't been named is lost on a reload.

## The rules that it keeps

| Rule | How it's kept |
|-|-|
| Stars are never added or moved. | The sky is a constant, and a constellation holds only its stars' numbers. A test pins the sky with a checksum, and others find the stars where they should be on the canvas. |
| No star belongs to two constellations. | **Proved** of every atlas. One that's read from storage is checked, and isn't used if it breaks this. |
| Each corner gets a different star. | **Proved** of every match that a search makes, and of every constellation. |
| Between equally close fits, the one with brighter stars wins. | **Proved** of the matches that are compared: none is closer than the winner, and none that's as close is brighter. That the search brings every possible winner to be compared, though it gives up early on poor fits, is only tested, against a plain search of part of the sky. |

It's also proved that a search never uses a star that it was told is taken, that an atlas refuses a
constellation exactly when one of its stars is taken, and that renaming or removing one leaves the
rest alone.

The rest is only tested. That includes picking the corners, measuring how close a fit is, the
bending, and what the page shows and does. No test covers how the chart falls on sheets of paper, or
the pen running dry after 3,000 points. Browsers have no lock on their storage, so if two tabs save
within a few milliseconds, one change may be lost.

## What the brief left open

- **Equally close** means the same likeness, to the whole percent that the page shows. At 95%, a
  star typically misses its corner by 5% of a corner's distance from the middle of the figure.
  Without rounding, fits would almost never tie, and brightness would count for nothing.
- **Brighter** means a greater total of the stars' brightnesses.
- **The best match found** may not be the best there is. The search puts the two corners that are
  farthest apart on every pair of free stars that's 190 to 330 apart, in a sky that's 2,000 across.
  Each other corner takes the nearest free star, if there's one within 45. A figure is never
  mirrored.
- **A new figure keeps clear of the named ones,** so that the chart can be read. Only if open sky has
  nothing that's 85% alike does the search look among them, and it still shares no star.
- **A figure has 2 to 14 corners.** A curve gets a few along it, and a dot such as an eye gets one
  if there's one to spare.

## The code

It's all in site/src.

- rules/ has no vars or views, and has all the claims. A drawing goes through `figure` and
  `corners`, then `search`, `fit` and `matches`, and then `warp` and `hatching`, and ends in `atlas`.
- state/ has what changes: the sketch, the hunt for it, the view and the saved atlas.
- paint/ draws on canvases, and views/ has the markup and the handlers.

Of Stet's parts, it uses the look, icons, dialog, toasts, tooltips, shortcuts, extra/gestures and
extra/undo. It leaves out extra/zoomable, which magnifies a finished picture and can't turn it,
where this sky turns and is painted afresh at each size. It leaves out tabs too, since the chart is
a screen with an address of its own, which Back leaves.
