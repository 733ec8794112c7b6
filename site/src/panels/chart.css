.scatter { display: grid; flex: none; align-self: center; width: min(100%, 380px); grid-template-columns: 14px minmax(0, 1fr); color: var(--muted-foreground); font-size: 0.7rem; line-height: 14px }
.up { writing-mode: vertical-rl; rotate: 180deg; text-align: center }
.beneath { grid-column: 2; margin-top: 14px; text-align: center }

/* It has a square for each of the 35 angles and 33 stiffnesses. */
.plot { position: relative; isolation: isolate; aspect-ratio: 35 / 33; margin: 4px 4px 0 17px; border-radius: 4px; background: var(--paper) }
.plot > * { position: absolute }
.plot i { pointer-events: none }
.tick { z-index: -2; font-style: normal }
.tick span { position: absolute }
.across { inset-block: 0; border-left: 1px solid var(--edge) }
.across span { top: 100%; translate: -50% 1px }
.level { inset-inline: 0; border-bottom: 1px solid var(--edge) }
.level span { right: 100%; translate: -3px -50% }

.mark { width: calc(100% / 35); height: calc(100% / 33); min-width: 0; min-height: 0; margin: 0 0 calc(-50% / 35) calc(-50% / 35); padding: 0; border-radius: 50% }
.mark::before { content: ""; position: absolute; inset: 6% }

/* A mark is small for a finger, so it also takes a press on the empty squares round it. */
.mark::after { content: ""; position: absolute; inset: -100%; z-index: -1 }

/* Only the ink is raised for the focus. Raising the mark would lift those squares over its neighbors. */
.mark:focus-visible { outline: none }
.mark:focus-visible::before { z-index: 1; outline: 2px solid var(--ring); outline-offset: 0.5px }

.mark::before, .key li::before { --ink: var(--gait, var(--muted-foreground)); background: var(--ink) }

/* A cross is two stripes, since 200 clip paths would slow every frame of a walk. */
.mark:not(.arrival)::before, .key .failure::before {
  --stripe: transparent 38%, var(--ink) 42% 58%, transparent 62%;
  border-radius: 30%;
  background: linear-gradient(45deg, var(--stripe)), linear-gradient(-45deg, var(--stripe));
  box-shadow: none;
}

.mark.arrival::before, .key .arrival::before { border-radius: 50% }

.here { z-index: 1; width: 5.6%; aspect-ratio: 1; translate: -50% 50% }
.here, .key .ring::before { box-sizing: border-box; border: 1.5px solid var(--foreground); border-radius: 50%; background: none }

.key { grid-column: span 2; justify-content: center; margin-top: 3px }
.shapes li { --gait: var(--foreground) }

/* The look would ring every button, and so make a cross look like a dot. */
@media (forced-colors: active) {
  .mark { border: 0 }
  .tick span { color: CanvasText }
}
