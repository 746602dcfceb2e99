.dock {
  position: absolute;
  z-index: 2;
  inset: auto 8px max(14px, env(safe-area-inset-bottom));
  max-width: 680px;
  margin-inline: auto;
  padding: 12px 18px 14px;
  display: grid;
  gap: 10px;
  border: 1px solid rgb(255 214 140 / 0.25);
  border-radius: 18px;
  background: rgb(20 19 12 / 0.92);
  box-shadow: 0 8px 30px rgb(0 0 0 / 0.5);
  text-align: center;
  outline: none;
}

p { font-style: italic; font-size: 1.08rem }
p.refused { color: #ffd678 }

/* There's always room for the advice on corners, so picking that tool never covers a ring. */
.dock:has(.tools) p { min-height: 2lh; margin: 0; align-content: center }

.buttons, .tools, .samples, .next {
  display: flex;
  align-items: center;
  justify-content: center;
  gap: 6px;
}

.buttons { gap: 8px 14px }
.samples, .next, .wide { flex: 1 }
input { width: 0 }
.tally { color: #ffd678; font-variant-numeric: tabular-nums }
.samples button { flex: 1; padding-inline: 6px }

/* Buttons are larger for a finger, and a phone on its side has them all in one row. */
@media (pointer: coarse) {
  .dock { padding-inline: 10px }
  .buttons { column-gap: 6px }
  .tools { gap: 0 }
}

/* On a phone, everything closes up to leave the pane clear. */
@media (width < 700px) or (height < 500px) {
  .dock { padding: 8px; gap: 6px }
  p { font-size: 0.92rem; line-height: 1.3 }
  .buttons { flex-wrap: wrap; column-gap: 6px }
  .samples, .next { gap: 4px }
  .samples button, .next button { padding-inline: 5px; font-size: 0.9rem }
}

@media (width < 560px) {
  .samples, .next { flex-basis: 100% }
}

@media (width < 430px) {
  .dock:has(.tools) p { min-height: 3lh }
}
