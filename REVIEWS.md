# Reviews

## 2027-01-09, at 361bc8b

Tried on the built page, in Chromium, with real mouse, touch and key events:

- 60 random drawings on three charts, half of them with random corrections. Each find was checked
  against a separate search and fit, written from README.md. None broke a proved rule, and each chart
  came back from its copy byte for byte. So did nine odd drawings, such as two dots and a sliver.
- Copies that were empty, cut short, doubled, nested, UTF-16, a picture, 11 MB, or damaged in one
  place. Adding twice, during a search, to a damaged chart, and with the browser's storage full.
- Two tabs, letting go and undoing, double clicks, the shortcuts, odd and long names, three phone
  sizes, a pinch in mid-stroke, and printing with notices showing.

Below, the **first copy** is the ticket's: the Teapot and then the Cat, found on an empty chart.

### Bugs, worst first

**1. A constellation with a long word in its name can't be got back with Undo.**

- Input: in a window of 375 by 667, rename a constellation to `ROOOOOOOOOOOOOOOOOOOOOOOOOOAR`
  (29 characters), and press its Let go button.
- Right: the notice's Undo can be seen and pressed. Names may have 40 characters, the ticket wants
  every button on the Star chart whole on a phone, and Let go doesn't ask first.
- Seen: Undo is at x = 404 to 471, outside the window, and nothing scrolls to it. The constellation
  is lost. It's outside at 667 by 375 and 1280 by 800 too. `SUPERCALIFRAGILISTICEXPIALIDOCIOUS` does
  the same, and with `MEOW` and 16 more Ws, most of the button is cut off.

**2. A saved chart with one wrong letter opens empty, without a word.**

- Input: store the first copy under "atlas", with `"constellations"` changed to `"constellatioms"`.
  Reload, and then add a constellation from a copy.
- Right: README.md says that if the saved text can't be read as a list, the page says so, and the
  next save keeps the old text under "atlas.unread".
- Seen: the chart is empty and there's no notice. After the save there's no "atlas.unread", though
  the old text is under "atlas.replaced". A stored `{}` gets no notice either.

**3. A constellation that has lost a coordinate is taken as sound, and comes out bent.**

- Input: in the first copy, change the Teapot's `"corners":[{"x":-500` to `"corners":[{"w":-500`, and
  add it to an empty chart.
- Right: "1 constellation was added. 1 couldn't be read", as in the ticket's case 5. That corner has
  no x, and nothing in a copy may be left out unless the page says so.
- Seen: "2 constellations were added." The Teapot is crumpled, and 65% alike in place of 95%. Adding
  the good copy afterwards leaves the good Teapot out, since its stars are taken. A stroke's point
  with no y is let in too, and the same damage in the stored chart gets no notice.

**4. A tab that was asleep can show one constellation's picture on another's plate.**

- Input: open the Star chart with the Teapot in two tabs. Freeze one, as a browser does to a tab in
  the background (`Page.setWebLifecycleState`). In the other, let the Teapot go, and add a copy that
  has the same stars, the name "Bare" and no lines. Wake the first.
- Right: the plate shows Bare, as it does if the tab stays awake.
- Seen: the chart and the caption show Bare, but the plate still has the old Teapot with its lines.

### For the owner to decide

- **Joining two charts leaves out many constellations, and doesn't say which.** Between charts of
  unrelated drawings, none of 5 were left out for a taken star, but 2 to 4 of 10, and 6 or 7 of 20
  (three pairs of each size). The notice gives only a count, so the child can't tell what to let go,
  as README.md advises. Should it name them, or should they be given other stars?
- **A full browser warns only once.** Name the Boat with storage full, and dismiss "Your changes
  couldn't be saved on this device". Name the Whale, and the only notice is "The Whale is on your
  star chart". Both are gone after a reload. README.md doesn't list this way of losing one.
- **A wrong star number isn't seen as damage if the sky has that star.** In the first copy, change
  the Teapot's 341 to 841. It's added without warning, 3% alike and 553 wide, which no search gives.
  Change it to the Cat's 961, and the damaged Teapot is added while the sound Cat is left out, though
  "a damaged constellation doesn't stop the others".
- **A refused file can change a damaged chart.** If a copy is refused for want of room, the stored
  text is still replaced by what was rescued, and the warning doesn't come back after a reload.
  README.md admits it, but the ticket says that a refused file changes nothing.
- **A copy that's cut short gives nothing,** even when all its 14 constellations are whole and only
  the last two bytes are missing. A raw tab in one name also refuses the whole file.
- **Keeping clear usually beats closeness and brightness.** In 45 of the 60 finds, a fit of free stars
  among the named figures was better: closer in 25, by up to 3 points, and as close but brighter in 20.
  README.md gives this rule, but SPEC.md doesn't have it.
- **A made-up copy can slow or spoil every visit,** until its figures are let go. Three 3,000-point
  zigzags cost 8 seconds each time the Star chart opens. A figure whose two corners are 1 apart, on
  stars 0 and 5, is accepted, and the night then opens with the whole sky shrunk to a dot.

## 2027-01-09, at a1df0fb

The code is the same as in the review above, so this one looks elsewhere. Tried on the built page, in
Chromium:

- Where a drawing ends up on the chart: 15 ordinary doodles, and 40 finds of figures that Corners had
  left with two or three corners, on one side.
- Filling the sky, until the page said that too few stars were left. That took 185 constellations,
  and no star was used twice. The chart came back from its copy byte for byte, and printed whole.
- Taps on the scenery, a pen with a resting hand, turning a phone, a pinch whose fingers meet, 210
  strokes, the arrow keys, and typing a name with an input method.
- Back and Forward, coming back to a page that the browser had kept, letting go in one tab what's being
  renamed in another, blocked storage (which warns), dark mode, and a restart of the browser's graphics.

Points are pixels in a window of 1280 by 800. The **house** is one stroke through (440,500), (440,280),
(640,120), (840,280), (840,500) and (440,500), whose first three rings are then tapped away with
Corners. That leaves two corners, and keeps the three limits.

### Bugs, worst first

**1. A corrected figure can be put outside the sky, and is cut off the chart.**

- Input: on an empty chart, find and name the Teapot, the Cat and then the house.
- Right: the whole drawing is in the sky, and on the chart that's printed or saved.
- Seen: it's found on 19 and 2, by the rim. On the night, most of it lies on the trees and the black
  ground. On the chart, it runs over the dial and the border and off the bottom edge, so two of its
  five corners are missing. Only its plate has all of it.

**2. A tap on the tent or the lantern makes a mark that can't be seen, and spoils the figure.**

- Input: pick the Teapot, and click the lantern at (1139,735). Find it.
- Right: scenery isn't the night, so nothing is drawn. Or else the mark shows, with its gold ring, as
  README.md says that corners do.
- Seen: no mark shows, but the 12 corners become "9 corners", with only 8 rings in sight. The ninth
  is behind the lantern, and is given a star. A second click, on the tent's cloth at (100,250), leaves
  8 corners and 6 rings. Undo is the cure, but nothing shows that there's anything to undo.

**3. Figures are drawn through a corrected one, in a sky that's nearly empty.**

- Input: on an empty chart, find and name the Teapot, the house and then the Cat.
- Right: README.md says that a new figure keeps clear of the named ones, so that the chart can be
  read, and that two may overlap only "a little".
- Seen: the house is on 10 and 1. The Cat goes on the stars that it would have had without the house,
  so 10 of its 14 stars, and its name, are inside the house. It happens the other way round too: keep
  the house's two left corners instead, and it's laid over 5 of the Teapot's 12 stars.

**4. After the browser restarts its graphics, the Star chart is blank, and is saved blank.**

- Input: open the Star chart with three constellations, in a Chromium whose canvases use the GPU
  process. Restart that (`Browser.crashGpuProcess`), as a driver's reset does. Press Save picture.
- Right: the chart and the plates come back once the browser has restored their canvases.
- Seen: all four canvases are restored, but stay empty under their captions. Save picture downloads a
  star-chart.png in which every pixel is transparent.

**5. The arrow keys don't look around until the sky itself has the focus.**

- Input: open the page and press the left arrow. Click the hand, and press it again.
- Right: the sky moves. README.md says to "pick the hand and drag, or use the wheel, a pinch or the
  arrow keys".
- Seen: nothing moves either time. They work after a click on the sky, which with Draw leaves a dot.

**6. Leaving in the middle of a stroke leaves a line that isn't part of the drawing.**

- Input: come to the tent from the Star chart. Drag from (500,200) to (700,300), and go Back in the
  browser before letting go. Return to the tent.
- Right: the stroke is either kept or dropped.
- Seen: it's painted, but has no rings, Undo and Rub it out are disabled, and there's no Find. It
  vanishes at the next stroke.

### For the owner to decide

- **A hand that rests on a tablet throws away the pen's stroke.** One touch while the pen is down
  drops the whole stroke, without a word. README.md gives that rule for a second finger. Should a pen
  be spared it?
- **Turning a phone can put the drawing out of reach.** At 667 by 375, draw a box from (80,100) to
  (590,200), and turn to 375 by 667. All four rings are outside the window, and only the sky can be
  moved or zoomed.
- **Undo of Let go changes the chart's order.** Let the first of four go and undo it, and it's the
  last plate.
- **Notices can push an Undo out of the window.** At 667 by 375, let five go within ten seconds. The
  first one's notice is below the window, and doesn't scroll into view.
- **Undo stops after 200 steps,** which README.md doesn't say. Of 210 strokes, the first 10 can only
  be rubbed out.
- **A large chart is slow, and can't be read.** Without a GPU, letting one go takes 1 second with 30
  constellations, and 4 seconds with 185. Figures lie across each other by 30, and names do by 185.
