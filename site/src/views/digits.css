.digits { display: inline-flex }

svg { height: 1em; overflow: visible; fill: rgb(255 255 255 / 0.045) }

.lit { fill: currentColor; filter: drop-shadow(0 0 4px color-mix(in srgb, currentColor 45%, transparent)) }
