svg {
  --ink: light-dark(#2b4038, #b9cfc5);
  display: block;
  width: 100%;
  max-width: 26rem;
  margin-inline: auto;
  border-radius: 0.7rem;
  stroke-linecap: round;
  stroke-linejoin: round;
}

.sky { fill: light-dark(#e1f0f1, #16282f) }
.sun { fill: light-dark(#f8d277, #dfe5d6) }
.hills { fill: light-dark(#c6e0cb, #1c362e) }
.tree { fill: light-dark(#5b9c78, #33664e) }
.ground { fill: light-dark(#8fbf97, #264a39) }
.building { fill: light-dark(#fffaf0, #27302d); stroke: var(--ink); stroke-width: 2 }
.roof { fill: none; stroke: var(--ink); stroke-width: 6 }
.glass { fill: light-dark(#fdeab4, #b8923a); stroke: var(--ink) }
.line { stroke: var(--ink) }
.door { fill: light-dark(#dcc9ad, #54493b); stroke: var(--ink) }

.part { fill: transparent; stroke: var(--ink); stroke-dasharray: 2 3; opacity: 0.4; transition: all 0.3s }
.part.planned { fill: var(--paint); stroke-dasharray: none; stroke-width: 1.5; opacity: 1 }
.attic, .walls { --paint: light-dark(#f4a08c, #b75f4b) }
.heat_pump { --paint: light-dark(#6fd0ae, #1f7a5a) }
.water_heater { --paint: light-dark(#8cc4f0, #2f6d9f) }
.panel { --paint: light-dark(#fad155, #96741a) }
.sealing.planned { fill: none; stroke: #ea8533; stroke-width: 4 }
