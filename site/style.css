@import "stet/look";

@palette { color: #e9b44c; gray: warm }

:root {
  --font-sans: "Iowan Old Style", "Palatino Linotype", Palatino, Georgia, "Liberation Serif", serif;
  --font-heading: var(--font-sans);
  --font-size: 17px;
  --radius: 10px;
}

.night {
  position: fixed;
  inset: 0;
  overflow: hidden;
  background: #080d26;
  color: #f6e9cf;
  user-select: none;
}

.night > header {
  position: absolute;
  inset: 18px 22px auto;
  display: flex;
  align-items: start;
  justify-content: space-between;
  pointer-events: none;
}

.night h1 {
  font-size: clamp(1.3rem, 3vw, 2.4rem);
  font-weight: 400;
  line-height: 1;
  text-shadow: 0 1px 6px #000;
}

.night h1 span { display: block; font-size: 0.68em; font-style: italic }

/* The controls are along the bottom, so notices go at the top. */
.toasts { --toasts-inset: 5rem 1rem auto auto }
