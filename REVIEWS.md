# Reviews

## 2027-01-09, at 361bc8b

Tried on the built page, in Chromium, with real mouse, touch and key events:

- 60 random drawings on three charts, half of them with random corrections. Each find was checked
  against a separate search and fit, written from README.md. None broke a proved rule, and each chart
  came back from its copy byte for byte. So did nine odd drawings, such as two dots and a sliver.
- Copies that were empty, cut short, doubled, nested, UTF-16, a picture, 11 MB, or damaged in one
  place. Adding twice, during a search, to a damaged chart, and with the browser's storage full.
- Two tabs, letting go and undoing, double clicks, the shortcuts, odd and long names, three phone
  sizes, a pinch in mid-stroke, and printing with notices showing.

Below, the **first copy** is the ticket's: the Teapot and then the Cat, found on an empty chart.

### Bugs, worst first

**1. A constellation with a long word in its name can't be got back with Undo.**

- Input: in a window of 375 by 667, rename a constellation to `ROOOOOOOOOOOOOOOOOOOOOOOOOOAR`
  (29 characters), and press its Let go button.
- Right: the notice's Undo can be seen and pressed. Names may have 40 characters, the ticket wants
  every button on the Star chart whole on a phone, and Let go doesn't ask first.
- Seen: Undo is at x = 404 to 471, outside the window, and nothing scrolls to it. The constellation
  is lost. It's outside at 667 by 375 and 1280 by 800 too. `SUPERCALIFRAGILISTICEXPIALIDOCIOUS` does
  the same, and with `MEOW` and 16 more Ws, most of the button is cut off.

**2. A saved chart with one wrong letter opens empty, without a word.**

- Input: store the first copy under "atlas", with `"constellations"` changed to `"constellatioms"`.
  Reload, and then add a constellation from a copy.
- Right: README.md says that if the saved text can't be read as a list, the page says so, and the
  next save keeps the old text under "atlas.unread".
- Seen: the chart is empty and there's no notice. After the save there's no "atlas.unread", though
  the old text is under "atlas.replaced". A stored `{}` gets no notice either.

**3. A constellation that has lost a coordinate is taken as sound, and comes out bent.**

- Input: in the first copy, change the Teapot's `"corners":[{"x":-500` to `"corners":[{"w":-500`, and
  add it to an empty chart.
- Right: "1 constellation was added. 1 couldn't be read", as in the ticket's case 5. That corner has
  no x, and nothing in a copy may be left out unless the page says so.
- Seen: "2 constellations were added." The Teapot is crumpled, and 65% alike in place of 95%. Adding
  the good copy afterwards leaves the good Teapot out, since its stars are taken. A stroke's point
  with no y is let in too, and the same damage in the stored chart gets no notice.

**4. A tab that was asleep can show one constellation's picture on another's plate.**

- Input: open the Star chart with the Teapot in two tabs. Freeze one, as a browser does to a tab in
  the background (`Page.setWebLifecycleState`). In the other, let the Teapot go, and add a copy that
  has the same stars, the name "Bare" and no lines. Wake the first.
- Right: the plate shows Bare, as it does if the tab stays awake.
- Seen: the chart and the caption show Bare, but the plate still has the old Teapot with its lines.

### For the owner to decide

- **Joining two charts leaves out many constellations, and doesn't say which.** Between charts of
  unrelated drawings, none of 5 were left out for a taken star, but 2 to 4 of 10, and 6 or 7 of 20
  (three pairs of each size). The notice gives only a count, so the child can't tell what to let go,
  as README.md advises. Should it name them, or should they be given other stars?
- **A full browser warns only once.** Name the Boat with storage full, and dismiss "Your changes
  couldn't be saved on this device". Name the Whale, and the only notice is "The Whale is on your
  star chart". Both are gone after a reload. README.md doesn't list this way of losing one.
- **A wrong star number isn't seen as damage if the sky has that star.** In the first copy, change
  the Teapot's 341 to 841. It's added without warning, 3% alike and 553 wide, which no search gives.
  Change it to the Cat's 961, and the damaged Teapot is added while the sound Cat is left out, though
  "a damaged constellation doesn't stop the others".
- **A refused file can change a damaged chart.** If a copy is refused for want of room, the stored
  text is still replaced by what was rescued, and the warning doesn't come back after a reload.
  README.md admits it, but the ticket says that a refused file changes nothing.
- **A copy that's cut short gives nothing,** even when all its 14 constellations are whole and only
  the last two bytes are missing. A raw tab in one name also refuses the whole file.
- **Keeping clear usually beats closeness and brightness.** In 45 of the 60 finds, a fit of free stars
  among the named figures was better: closer in 25, by up to 3 points, and as close but brighter in 20.
  README.md gives this rule, but SPEC.md doesn't have it.
- **A made-up copy can slow or spoil every visit,** until its figures are let go. Three 3,000-point
  zigzags cost 8 seconds each time the Star chart opens. A figure whose two corners are 1 apart, on
  stars 0 and 5, is accepted, and the night then opens with the whole sky shrunk to a dot.
