@import "stet/look";

@palette { color: #e9b44c; gray: warm }

:root {
  --font-sans: "Iowan Old Style", "Palatino Linotype", Palatino, Georgia, "Liberation Serif", serif;
  --font-heading: var(--font-sans);
  --font-size: 17px;
  --radius: 10px;
}

/* The controls are along the bottom, so notices go at the top. */
.toasts { --toasts-top: 5rem; --toasts-inset: var(--toasts-top) 0 auto auto }

/* Notices share the height that's left. A long one scrolls its words, which keeps every button in
   sight, and the list itself scrolls only when there are too many for that. */
@media screen {
  .toasts:popover-open {
    box-sizing: content-box;
    height: calc(100dvh - var(--toasts-top) - 0.5rem);
    padding: 0 1rem 0.5rem;
    display: grid;
    grid-auto-rows: minmax(4rem, max-content);
    overflow-y: auto;
    pointer-events: none;
  }
}

.toast { pointer-events: auto }
.toast > span { max-height: 100%; overflow-y: auto; overflow-wrap: anywhere; white-space: pre-line }

/* On a phone a notice is as wide as the plates, so it leaves some of them in reach below it. */
@media (width < 660px) {
  .toast { max-height: max(50dvh, 13rem) }
}

/* A warning may list many names, so it's wider where there's room. */
@media (width >= 900px) {
  .toasts:popover-open { width: 36rem; justify-items: end }
  .toast { width: 21rem }
  .toast[data-kind=warning] { width: fit-content; min-width: 21rem }
}

/* Here the chart's buttons take two rows, and a notice mustn't cover them. */
@media (width < 660px) {
  .atlas ~ * .toasts { --toasts-top: 7rem }
}
