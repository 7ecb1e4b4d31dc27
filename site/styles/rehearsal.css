/* The pretend window on the "Try it" screen. */
.rehearsal {
  display: grid;
  align-content: start;
  gap: 1rem;
  padding: 0.25rem 1.25rem 1.25rem;
  overflow: auto;
}

.rehearsal .segmented { margin-inline-end: 1rem }

.window {
  display: flex;
  flex-direction: column;
  min-height: min(30rem, 60dvh);
  border: 1px solid var(--rule);
  border-radius: var(--radius);
  outline: none;
  background: var(--paper);
  box-shadow: 0 12px 32px -14px #2a200f60;
}

.when-focused { display: none }

.window:is(:focus-within, :has([aria-expanded="true"])) {
  border-color: var(--primary-text);

  .when-focused { display: block }
  .when-blurred { display: none }
}

.window-bar {
  display: flex;
  flex-wrap: wrap;
  min-height: 2.6rem;
  padding: 0.2rem;
  border-radius: 7px 7px 0 0;
  background: var(--ink);
}

.window-bar > button { --primary-text: #ffd98a; color: white; font-size: 1rem }
.window-bar > button:is(:hover, [aria-expanded="true"]) { background: #fff3 }

.practice-menu { min-width: 12rem }

.window-body {
  display: grid;
  flex: 1;
  place-content: center;
  justify-items: center;
  gap: 0.6rem;
  padding: 1rem;
  text-align: center;
}

.window-body p { margin: 0; color: var(--muted-foreground) }
.window-body > svg { width: 3rem; height: 3rem; color: var(--muted-foreground) }
.window-body .ran { color: var(--foreground); font: 600 2rem var(--font-heading) }
.window-body .keys { gap: 0.5rem; font-size: 2rem }

.window-body .keys kbd {
  min-width: 3.6rem;
  border-bottom-width: 5px;
  border-radius: 10px;
  color: var(--primary-text);
  font-size: 1.8rem;
  line-height: 3.2rem;
}
