@import "stet/look";

@palette { color: #34599b; gray: warm }

:root {
  --font-heading: "Iowan Old Style", "Palatino Linotype", Palatino, Georgia, "Liberation Serif", serif;
  --radius: 10px;
  --desk: light-dark(#f5efe3, #191a20);
  --background: light-dark(#fffdf8, #23252d);
  --paper: var(--background);
  --ink: light-dark(#2b2a38, #e9e5da);
  --room: #f6d9a0;
  --room-deep: #e7b662;
  --room-wall: #5b4128;
  --waste: #d9435f;
  --waste-pale: #ee8c9c;
}

html, body { background: var(--desk) }
h2 { margin: 0; font-family: var(--font-heading); font-size: 1.35rem }

.sheet-of-paper {
  min-width: 0;
  padding: 0.9rem clamp(0.75rem, 2vw, 1.25rem) 1.1rem;
  border-radius: 14px;
  background: var(--paper);
  box-shadow: 0 1px 2px #4a35101f, 0 8px 24px -12px #4a351033;
}
