.street { display: block; width: 100%; border-radius: var(--radius) }

/* In dark mode, it's an evening walk. */
.sky { fill: light-dark(#d9ecf8, #262a4a) }
.sun { fill: light-dark(#f8d776, #e9e6d2) }
.skyline { fill: light-dark(#c2d8ea, #333859) }
.obelisk { fill: light-dark(#fffdf8, #a9abc6) }
.sidewalk { fill: light-dark(#e6d9c3, #66606c) }
.joint { fill: none; stroke: light-dark(#d6c6aa, #57515d) }
.trunk { fill: none; stroke: #76594a; stroke-width: 5; stroke-linecap: round }
.crown { fill: light-dark(#a68ddf, #6653a3) }
.blossom { fill: light-dark(#bda9ec, #7d69bb) }
.petals { stroke: #a68ddf; stroke-width: 2.5; stroke-linecap: round }
.shadow { fill: #0002 }
.leash { fill: none; stroke: #d9534f; stroke-width: 1.3; stroke-linecap: round }

.body { fill: var(--fur) }
.haunches { fill: var(--fur-shade) }
.chest { fill: var(--fur-light) }
.collar { fill: none; stroke: var(--collar); stroke-width: 6 }
.alarm { fill: #c43d3d }
.alarm-mark { stroke: white; stroke-width: 5; stroke-linecap: round }

.tail {
  fill: none;
  stroke: var(--fur-shade);
  stroke-width: 9;
  stroke-linecap: round;
  transform-origin: 70px 124px;
}

.upset .tail { rotate: 55deg }

@media (prefers-reduced-motion: no-preference) {
  .dog { animation: arrive 400ms ease-out }
  .dog:not(.upset) .tail { animation: wag 220ms 12 alternate ease-in-out }
  .street:hover .dog:not(.upset) .tail { animation-iteration-count: infinite }
}

@keyframes arrive { from { opacity: 0; translate: 0 -12px } }
@keyframes wag { to { rotate: 24deg } }
