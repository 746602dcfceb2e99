.tent {
  position: absolute;
  inset: 0;
  overflow: hidden;
  pointer-events: none;
}

.tent > * { position: absolute }

/* Only what's painted counts, and not the box round it or the lantern's light. */
.solid svg *, .solid .groundsheet { pointer-events: auto }

.flap {
  top: 0;
  width: clamp(70px, 25vw, 460px);
  height: 100%;
}

.flap svg { width: 100%; height: 100% }
.flap.right { right: 0; scale: -1 1 }

.cloth { fill: #33351c }
.right .cloth { fill: #424020 }
.shade { fill: rgb(10 12 4 / 0.3) }
.patch { fill: #6b3524 }
.right .patch, .right .patch + .stitches { display: none }
.roll { fill: #6f6633 }
.right .roll { fill: #8a7838 }
.stitches, .crease, .tie, .quilting, .handle { fill: none; stroke-linecap: round }
.stitches, .crease, .tie { vector-effect: non-scaling-stroke }
.stitches { stroke: rgb(255 226 160 / 0.3); stroke-dasharray: 5 7 }
.crease { stroke: rgb(20 20 4 / 0.4); stroke-width: 2 }
.tie { stroke: #dcc08a; stroke-width: 3.5 }

.groundsheet {
  inset: auto -6% 0;
  height: 64px;
  border-top: 5px solid #4f4a26;
  border-radius: 50% 50% 0 0 / 60% 60% 0 0;
  background: linear-gradient(#23220f, #121208);
}

/* The lantern's light, which falls on everything near it. */
.tent::after {
  content: "";
  position: absolute;
  inset: 0;
  background: radial-gradient(circle 380px at 89% calc(100% - 80px), rgb(255 176 80 / 0.34), rgb(255 150 60 / 0.08) 50%, transparent);
}

.child { left: 5vw; bottom: -2px; width: clamp(150px, 19vw, 330px) }
.jumper { fill: #2c5560 }
.skin { fill: #b97d56 }
.hair { fill: #2b1710 }
.hat { fill: #9b3a2e }
.cuff { fill: #d6b98a }
.bag { fill: #34406b }
.quilting { stroke: #5866a0; stroke-width: 2; stroke-dasharray: 5 6 }

.lantern { z-index: 1; right: calc(11% - 36px); bottom: 14px; width: 72px }
.handle { stroke: #7a3222; stroke-width: 4 }
.metal { fill: #7a3222 }
.glass { fill: #ffc46b }
.flame { fill: #fff6d8 }

/* The controls need the whole of the bottom of a small window. */
@media (width < 1100px), (height < 520px) {
  .child, .lantern { display: none }
  .tent::after { opacity: 0.5 }
}

/* In a tall window a figure needs the whole width, so only the top of the doorway shows. */
@media (aspect-ratio < 1.1) {
  .flap { width: 32vw; height: 30% }
  .flap.left { left: -5vw }
  .flap.right { right: -5vw }
  .patch, .patch + .stitches { display: none }
}
