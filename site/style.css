@import "stet/look";

@palette { color: #34599b; gray: warm }

:root {
  --font-heading: "Iowan Old Style", "Palatino Linotype", Palatino, Georgia, "Liberation Serif", serif;
  --radius: 10px;
  --desk: light-dark(#f5efe3, #191a20);
  --paper: light-dark(#fffdf8, #23252d);
  --ink: light-dark(#2b2a38, #e9e5da);
  --room: #f6d9a0;
  --room-deep: #e7b662;
  --room-wall: #5b4128;
  --waste: #d9435f;
  --waste-pale: #ee8c9c;
}

body { background: var(--desk) }
