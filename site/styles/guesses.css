/* The third passage's guessing game. */
.guesses { display: grid; gap: .7rem; padding-top: 1rem; border-top: 1px solid var(--hairline) }
.guesses p { margin: 0; font-size: .95rem; line-height: 1.5 }

.dot { position: absolute; width: 6px; height: 6px; border: 1px solid var(--sheet); border-radius: 50%; background: var(--ink); translate: -50% 0 }
.pin { --tone: var(--ink); position: absolute; inset-block: 0; border-left: 2px solid var(--tone); transition: left .25s }
.pin.too-young { --tone: var(--alarm) }
.pin b { position: absolute; top: 0; left: 0; padding: 0 .35rem; border-radius: 4px; background: var(--tone); color: var(--sheet); font-size: .75rem; white-space: nowrap }
