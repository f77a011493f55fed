@import "stet/look";

@palette { color: #b93f28; gray: warm }

:root {
  --font-heading: "Iowan Old Style", "Palatino Linotype", Palatino, Georgia, "Liberation Serif", serif;
  --paper: #fffaee;
  --ink: #33302e;
  --jade: #23665f;
  --cane: #a9b53c;
}

/* The canvas fills the window, and everything else floats over it. */
main {
  position: fixed;
  inset: 0;
  overflow: hidden;
  color: var(--ink);
  user-select: none;
}

main > canvas {
  position: absolute;
  width: 100%;
  height: 100%;
  touch-action: none;
}

main > footer {
  position: absolute;
  inset: auto 0.75rem 0.75rem;
  display: grid;
  justify-items: center;
  gap: 0.5rem;
  pointer-events: none;
}

.panel {
  background: var(--paper);
  border-radius: 14px;
  box-shadow: 0 1px 2px #2a1c1030, 0 6px 20px #2a1c1026;
  pointer-events: auto;
}

/* The label beside the cursor */
.cursor-label {
  position: absolute;
  width: max-content;
  max-width: 15rem;
  margin: 0;
  padding: 0.3rem 0.6rem;
  border-radius: 8px;
  translate: 0 -50%;
  background: #1f3d3ae8;
  color: white;
  font-size: 0.85rem;
  line-height: 1.3;
  pointer-events: none;
}

.cursor-label.on-left { translate: -100% -50% }
.cursor-label.refused { background: #9c2c18f0 }

/* The tools */
.toolbar {
  display: flex;
  gap: 0.25rem;
  padding: 0.4rem;
}

.tool {
  display: grid;
  justify-items: center;
  align-content: end;
  width: 4.9rem;
  padding: 0.25rem 0 0.3rem;
  border-radius: 10px;
  font-size: 0.8rem;
  font-weight: 600;
  white-space: nowrap;
}

.tool canvas { width: 3.25rem; height: 3.25rem }
.tool svg { width: 1.9rem; height: 3.25rem; color: var(--jade) }
.tool:hover:enabled { background: #f5ead0 }
.tool:disabled { opacity: 0.45 }
.tool[aria-pressed="true"]:enabled { background: #dcebd9; box-shadow: inset 0 0 0 2px var(--jade) }

.rack {
  display: grid;
  justify-items: center;
  align-content: end;
  gap: 0.35rem;
  min-width: 9.5rem;
  margin-right: 0.25rem;
  padding: 0 0.9rem 0.3rem 0.6rem;
  border-right: 1px solid #e6dac0;
}

.rack p { margin: 0; font-size: 0.8rem; white-space: nowrap }
.poles { display: flex; gap: 3px }

.pole {
  width: 6px;
  height: 2.8rem;
  border-radius: 3px;
  background: repeating-linear-gradient(var(--cane) 0 13px, #667522 13px 15px);
  transition: opacity 0.3s, scale 0.3s;
}

/* The poles are grouped in fours, which is one standing bay. */
.pole:nth-child(4n + 5) { margin-left: 4px }
.pole.in-use { opacity: 0.16; scale: 1 0.85 }

.advice {
  max-width: 46rem;
  margin: 0;
  padding: 0.4rem 1rem;
  border-radius: 1.1rem;
  background: #1f3d3ae0;
  color: white;
  text-align: center;
  text-wrap: balance;
}

/* The panels at the top */
.goals {
  position: absolute;
  inset: 0.75rem auto auto 0.75rem;
  width: 16.5rem;
  padding: 0.8rem 1rem;
}

.goals h1 { margin: 0 0 0.5rem; font-size: 1.3rem }
.goals ul { display: grid; gap: 0.35rem; margin: 0; padding: 0; list-style: none }
.goals li { display: flex; align-items: center; gap: 0.45rem; margin: 0; font-size: 0.9rem }
.goals li svg { color: #a2957c }
.goals li strong { margin-left: auto; font-variant-numeric: tabular-nums; white-space: nowrap }
.goals li.met, .goals li.met svg { color: var(--jade) }

.controls {
  position: absolute;
  inset: 0.75rem 0.75rem auto auto;
  display: flex;
  padding: 0.25rem;
}
