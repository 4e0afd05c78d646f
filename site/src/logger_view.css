.logger { stroke-linecap: round; stroke-linejoin: round }
.limb { fill: none; stroke: var(--ink); stroke-width: 2.4 }
.pole { stroke: var(--ink); stroke-width: 1.4 }
.coat { fill: var(--vermilion) }
.hat { fill: #e3d3a4; stroke: var(--ink); stroke-width: 1 }
.wake { fill: none; stroke: var(--ink); opacity: 0.5 }
.halo path, .halo circle { stroke: var(--paper); stroke-width: 4.5 }
