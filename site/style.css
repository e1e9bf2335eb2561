@import "stet/look";

@palette { color: #b4432a; gray: warm }

:root {
  --radius: 10px;
  --font-size: 15px;
  --font-heading: "Iowan Old Style", "Palatino Linotype", Palatino, Georgia, serif;
  --paper: light-dark(#faf5ec, #191512);
  --surface: light-dark(#fffefb, #241f1b);
  --line: light-dark(#e8ddcb, #3d352e);
  --wood: light-dark(#f0dfc2, #453728);
  --wood-edge: light-dark(#dfc69c, #5b4934);
  --secondary: light-dark(#f4ebdb, #372f28);
  --muted: light-dark(#f6efe2, #2e2823);
  --fine: light-dark(#1d6b33, #86d99b);
  --swap: light-dark(#8a4b00, #f0b868);
}

body { background: var(--paper) }
:root:has(:modal) { overflow: hidden }

h1, h2, h3, p { margin: 0 }
h1, h2, h3 { font-family: var(--font-heading); letter-spacing: -0.01em }
h2 { font-size: 1.45rem }

.panel {
  padding: 1.25rem;
  border: 1px solid var(--line);
  border-radius: 16px;
  background: var(--surface);
}

.money { font-variant-numeric: tabular-nums; white-space: nowrap }

/* Each diner has a color, which goes by their position at the table. */
[data-seat] {
  --ink: light-dark(oklch(0.42 0.11 var(--hue)), oklch(0.87 0.09 var(--hue)));
  --rim: light-dark(oklch(0.68 0.13 var(--hue)), oklch(0.62 0.11 var(--hue)));
  --tint: light-dark(oklch(0.96 0.03 var(--hue)), oklch(0.3 0.04 var(--hue)));
}
[data-seat="0"] { --hue: 145 }
[data-seat="1"] { --hue: 65 }
[data-seat="2"] { --hue: 250 }
[data-seat="3"] { --hue: 345 }
[data-seat="4"] { --hue: 195 }
[data-seat="5"] { --hue: 300 }
[data-seat="6"] { --hue: 25 }
[data-seat="7"] { --hue: 110 }
[data-seat="8"] { --hue: 225 }
[data-seat="9"] { --hue: 320 }
[data-seat="10"] { --hue: 170 }
[data-seat="11"] { --hue: 275 }
