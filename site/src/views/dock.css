.dock {
  position: absolute;
  z-index: 2;
  inset: auto 8px max(14px, env(safe-area-inset-bottom));
  max-width: 610px;
  margin-inline: auto;
  padding: 12px 18px 14px;
  display: grid;
  gap: 10px;
  border: 1px solid rgb(255 214 140 / 0.25);
  border-radius: 18px;
  background: rgb(20 19 12 / 0.92);
  box-shadow: 0 8px 30px rgb(0 0 0 / 0.5);
  text-align: center;
  outline: none;
}

p { font-style: italic; font-size: 1.08rem }
p.refused { color: #ffd678 }

.buttons, .tools, .samples {
  display: flex;
  align-items: center;
  justify-content: center;
  gap: 6px;
}

.buttons { gap: 8px 14px }
.samples, .wide { flex: 1 }
input { width: 0 }
.tally { color: #ffd678; font-variant-numeric: tabular-nums }
.samples button { flex: 1; padding-inline: 6px }

/* Buttons are larger for a finger, and a phone on its side has them all in one row. */
@media (pointer: coarse) {
  .dock { padding-inline: 10px }
  .buttons { column-gap: 6px }
  .tools { gap: 0 }
}

@media (width < 600px) {
  .dock { padding: 10px; gap: 6px }
  p { font-size: 0.95rem }
  .buttons { flex-wrap: wrap }
  .samples, button.wide { flex-basis: 100% }
}
