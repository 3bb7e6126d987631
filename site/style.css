@import "stet/look";
@import "./windows.css";

@palette { color: #f5b556; gray: neutral }

:root {
  --radius: 12px;
  --font-heading: "Iowan Old Style", "Palatino Linotype", Palatino, Georgia, "Liberation Serif", serif;
  --foreground: light-dark(#21163a, #f6effa);
  --muted-foreground: light-dark(#5a4c70, #c0b3d4);
  --ink: #1d1430;
  --line: rgb(255 255 255 / 0.14);
  --tile: rgb(255 255 255 / 0.06);
  --tile-hover: rgb(255 255 255 / 0.13);
  --hint: #a5f0b5;
  --given-wings: #f0cf9c;
  --own-wings: #7fd0f0;
  --pencil: #f3eee4;
}

html { background: #1b1745; }
body { background: none; }

/* Waves take the colors of the sky as it darkens. */
[data-wave] { --wave: #e6e1f0; }
[data-wave="1"] { --wave: #ffe98f; }
[data-wave="2"] { --wave: #ffbd6b; }
[data-wave="3"] { --wave: #ff9580; }
[data-wave="4"] { --wave: #fb8fc4; }
[data-wave="5"] { --wave: #d3a0ff; }
[data-wave="6"] { --wave: #a0b0ff; }
[data-wave="7"] { --wave: #6fd2f5; }
[data-wave="8"] { --wave: #6fe6c6; }
[data-wave="9"] { --wave: #b4ee8a; }

[data-wings="level"] { --slant: 0deg; }
[data-wings="rising"] { --slant: -60deg; }
[data-wings="falling"] { --slant: 60deg; }
