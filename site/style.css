@import "stet/look";
@import "./styles/frame.css";
@import "./styles/board.css";
@import "./styles/side.css";
@import "./styles/inspector.css";
@import "./styles/dialogs.css";
@import "./styles/merge.css";
@import "./styles/rehearsal.css";
@import "./styles/narrow.css";

@palette { color: #4440c8; gray: warm }

:root {
  --radius: 8px;
  --font-heading: "Iowan Old Style", Charter, Georgia, "Liberation Serif", serif;
  --desk: light-dark(#f2eee6, #171614);
  --paper: light-dark(#fffefb, #252320);
  --rule: light-dark(#ddd6c8, #3d3a35);
  --ink: light-dark(#292640, #35315a);
  --lost: light-dark(#b3261e, #ff9d94);
  --lost-wash: light-dark(#fdeae6, #46231f);
  --changed: light-dark(#855000, #f5c469);
  --changed-wash: light-dark(#fdf1d3, #40331a);
  --kept: light-dark(#1c6b40, #83d6a5);
  --proposed-wash: light-dark(#e9e8ff, #302e5c);
}

.label u {
  color: var(--primary-text);
  font-weight: 700;
  text-decoration-thickness: 2px;
  text-decoration-skip-ink: none;
  text-underline-offset: 3px;
}

.keys { display: inline-flex; flex: none; gap: 2px; vertical-align: middle }

.keys kbd {
  min-width: 1.2rem;
  padding: 0 2px;
  border: 1px solid var(--rule);
  border-bottom-width: 2px;
  border-radius: 4px;
  background: var(--paper);
  box-shadow: none;
  color: var(--foreground);
  font: 600 0.72rem/1.1rem var(--font-sans);
  text-align: center;
}

.no-keys { padding-inline: 0.2rem; color: var(--lost); font-weight: 700 }
