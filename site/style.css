@import "stet/look";

@palette { color: #e9b44c; gray: warm }

:root {
  --font-sans: "Iowan Old Style", "Palatino Linotype", Palatino, Georgia, "Liberation Serif", serif;
  --font-heading: var(--font-sans);
  --font-size: 17px;
  --radius: 10px;
}

/* The controls are along the bottom, so notices go at the top. */
.toasts { --toasts-inset: 5rem 1rem auto auto }

/* Here the chart's buttons take two rows, and a notice mustn't cover them. */
@media (width < 660px) {
  .atlas ~ * .toasts { --toasts-inset: 7rem 1rem auto auto }
}
