@import "stet/look";

@palette { color: #b8324f; gray: warm }

:root {
  --radius: 12px;
  --font-heading: "Iowan Old Style", "Palatino Linotype", Palatino, Georgia, serif;
  --paper: light-dark(#fff8ea, #18141c);
  --secondary: light-dark(#f8e9ca, #2d2534);
  --earth: light-dark(#e6c994, #75604f);
  --ink: #43291c;
  --burlap: #c98f45;
  --ready: #27794d;
  --alarm: #cf2f3c;
  --gold: #f5b52e;
}

body, dialog { background: var(--paper) }
dialog h2 { font: 700 1.5rem var(--font-heading) }

/* Keeps whatever has the focus from hiding behind the workshop's panel. */
@media (orientation: portrait) {
  :root:has(.drafting) { scroll-padding-bottom: 13rem }
}
