.diagram { display: block; width: 100%; max-height: 31rem; overflow: visible; font-size: 15px; user-select: none }
.layout-tall { max-height: none; font-size: 21px }

.stretch { cursor: pointer; outline: none }
.target { fill: transparent; transition: fill 0.15s }
.stretch:hover .target { fill: #ffffff1a }
.stretch:focus-visible .target { fill: #ffffff1a; stroke: white; stroke-width: 2; stroke-linejoin: round }

.asphalt { fill: var(--asphalt) }
.flow { fill: var(--flow); transition: d var(--glide), fill 0.2s }
[aria-pressed="true"] :is(.flow, .asphalt) { fill: var(--picked) }

.figure {
  fill: var(--flow);
  font-size: min(1em, 7em / var(--length)); /* There's room for seven characters. */
  font-variant-numeric: tabular-nums;
  text-anchor: middle;
  dominant-baseline: central;
}
[aria-pressed="true"] .figure { fill: var(--picked); font-weight: 700 }


.traced :is(.flow, .asphalt) { stroke: white; stroke-width: 2.5; stroke-linejoin: round }
.diagram:has(.traced) .stretch:not(.traced) { opacity: 0.4 }

.stretch.closed :is(.flow, .asphalt) { fill: url(#barrier) }
.stretch.closed[aria-pressed="true"] :is(.flow, .asphalt) { stroke: var(--picked); stroke-width: 4; stroke-linejoin: round; paint-order: stroke }
.stretch.closed .figure { fill: white; font-weight: 700 }

.job-mark circle { fill: var(--job); stroke: white; stroke-width: 1.2 }
.job-mark text { fill: white; font-size: 14px; font-weight: 700; text-anchor: middle; dominant-baseline: central }

.replaying .asphalt { opacity: 0.4 }
