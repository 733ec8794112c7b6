.footprints { grid-column: span 2; display: grid; gap: 3px; align-content: start }
.left { --mark: var(--left) }
.right { --mark: var(--right) }
.key .hollow::before { border: 2px solid var(--right); background: #fff; box-sizing: border-box }
.faded { --mark: #9a948a }
.curb { --mark: #f0b21d }
.drain { --mark: #141826 }
.road { --mark: #b9bdc9 }
.sea { --mark: #62bdd9 }

.spells { position: relative; height: 18px }
.spell { position: absolute; inset-block: 0; container-type: inline-size; border-bottom: 3px solid var(--gait); color: var(--gait); font-size: 0.75rem; font-weight: 700; line-height: 15px; text-align: center }
@container (width < 2.8rem) { .spell span { visibility: hidden } }

/* It's clipped, since a box that only hid its overflow would scroll to a mark that has the focus. */
.map { position: relative; height: 54px; overflow: clip; border-radius: 8px; background: #ece2cf }
.map i, .map b { position: absolute }
.patch { inset-block: 0; min-width: 2px; background: var(--mark) }
.tub { inset-block: 0; border-left: 1.5px dashed #26304a80 }

/* The middle of a print is where the boot landed. */
.print { top: 15px; width: clamp(7px, 1.1vw, 14px); height: 9px; border-radius: 40% 60% 60% 40%; background: var(--mark); translate: -50% }
.print.right { top: 30px }

.print.misstep { border: 2px solid var(--mark); background: #fff }
.mishap { top: 16px; width: 22px; height: 22px; border: 2px solid #fff; border-radius: 50%; background: #c81e1e; color: #fff; font-size: 17px; line-height: 17px; text-align: center; translate: -50% }

.last .print { --mark: #9a948a; top: 4px; height: 6px }
.last .print.right { top: 44px }
.last .mishap { top: 0; background: #7d776d; scale: 0.72 }

@media (forced-colors: active) {
  /* A short stretch of gait has only its color to go by. */
  .spell { forced-color-adjust: none; color: CanvasText }
  .last .mishap { background: #57524a }
}
