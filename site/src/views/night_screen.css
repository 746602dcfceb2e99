.night {
  position: fixed;
  inset: 0;
  overflow: hidden;
  background: #080d26;
  color: #f6e9cf;
  user-select: none;
}

header {
  position: absolute;
  inset: 18px 22px auto;
  display: flex;
  align-items: start;
  justify-content: space-between;
  pointer-events: none;
}

h1 {
  font-size: clamp(1.3rem, 3vw, 2.4rem);
  font-weight: 400;
  line-height: 1;
  text-shadow: 0 1px 6px #000;
}

h1 span { display: block; font-size: 0.68em; font-style: italic }

a {
  border: 1px solid rgb(255 214 140 / 0.35);
  background: rgb(20 19 12 / 0.85);
  color: inherit;
  pointer-events: auto;
}

a:hover { background: #33301c }

.count {
  padding-inline: 7px;
  border-radius: 1em;
  background: #ffd678;
  color: #1c1708;
}
