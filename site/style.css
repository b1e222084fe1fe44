@import "stet/look";

@palette { color: #f2b544; gray: warm }

html, body { margin: 0; height: 100%; }

/* The rows above and below the picture are given their heights from these, so that nothing that
   they show moves the floor. After changing one, run site/src/fit.tests. */
:root {
  /* Stet's look makes controls this tall on a touch screen, where they're tallest. These two don't
     set that, so change them along with any rule that does. */
  --touch-select: 2.75rem;
  --touch-button: 2.25rem;

  /* Where the clues have a row of their own, it's this high from the start. */
  --clues-height: 1.2rem;

  /* The top bar's space above and below its two rows, and between them. */
  --tablet-bar-padding: 0.25rem;
  --tablet-bar-gap: 0.1rem;
  --phone-bar-padding: 0.35rem;
  --phone-bar-gap: 0.2rem;

  /* The advice's type is large in a wide window, and small in any other. */
  --large-advice: 1.05rem;
  --small-advice: 0.9rem;
  --advice-leading: 1.2;

  /* The room for a line of each, and for a line of buttons. The odd hundredths only round these off,
     to 1.25rem, 1.1rem and 2.3rem. */
  --large-line: calc(var(--large-advice) * var(--advice-leading) - 0.01rem);
  --small-line: calc(var(--small-advice) * var(--advice-leading) + 0.02rem);
  --button-line: calc(var(--touch-button) + 0.05rem);
}

main { display: flex; flex-direction: column; height: 100dvh; min-height: 30rem; background: #1b130e; }

.stage { position: relative; flex: 1; min-height: 0; }
.stage canvas { position: absolute; width: 100%; height: 100%; touch-action: none; }
.stage .alert { position: absolute; inset: 40% 1rem auto; margin: auto; width: fit-content; }

.top-bar { --gap: 0.4rem 0.9rem; padding: 0.45rem 1rem; }
.top-bar h1 { margin: 0; font: italic 700 1.4rem Georgia, "Liberation Serif", serif; color: #ffc845; }
.top-bar select { width: auto; }
.actions { --gap: 0.15rem; }
.actions [aria-pressed="true"] { color: #ffc845; }

main > footer { display: grid; grid-template-columns: minmax(0, 1fr); gap: 0.3rem; padding: 0.5rem 1rem; }

.shelf { --gap: 0.5rem; flex-wrap: nowrap; justify-content: center; white-space: nowrap; }
.shelf > button { flex: none; }
.shelf [aria-pressed="true"] { box-shadow: 0 0 0 2px #1b130e, 0 0 0 4px #fff6e4; }
.sizes { --gap: 0.3rem; flex-wrap: nowrap; overflow-x: auto; padding: 5px; scrollbar-width: thin; }
.carton { flex: 0 1 auto; width: 2.3rem; min-width: 1.6rem; padding-inline: 0; border: 0; color: #21160f; font-weight: 700; }

/* Two lines of clues are no taller than the buttons, so the floor doesn't move as they arrive. */
.evidence {
  --gap: 0 0.7rem; flex: 1 1 0; min-width: 0; max-height: 2rem; line-height: 1rem;
  overflow-x: auto; white-space: nowrap; scrollbar-width: none;
}
.lit, .counted { color: #ffc845; }
.clue { font-weight: 600; }

/* Its height is fixed, so that new advice never resizes the floor in the middle of a drag. Each
   layout gives it as many lines as the longest advice takes there, beside club night's two buttons. */
.status-line { display: flex; align-items: center; gap: 0.2rem 1rem; height: calc(2 * var(--large-line)); }
.status-line p { flex: 1; margin: 0; font-size: var(--large-advice); line-height: var(--advice-leading); }

.counting { --gap: 0.5rem; flex-wrap: nowrap; justify-content: center; white-space: nowrap; }
.counting label { align-self: stretch; align-content: center; align-items: center; margin-right: 0.3rem; }

/* It lies over the picture, so that a reply that comes or goes never resizes the floor. */
.name-tag {
  position: absolute; inset: min(9%, 4.5vw) 0 auto; display: block; box-sizing: border-box;
  width: 27rem; max-width: calc(100% - 1.6rem); margin: auto; padding: 0.45rem 0.7rem;
  border-radius: 0.3rem; background: #f4e9cf; color: #21160f; box-shadow: 0 2px 6px #0008;
}
.name-tag .row { --gap: 0.5rem; flex-wrap: nowrap; }
.name-tag label { flex: none; font: italic 700 1.05rem Georgia, "Liberation Serif", serif; color: inherit; }
.name-tag input { flex: 1; width: 0; min-width: 0; border-color: #8a7350; background: #fffdf6; color: inherit; font-size: 1rem; outline-color: #8f3a2c; }
.name-tag .reply { display: block; font-size: 0.9rem; line-height: 1.2; }
.name-tag .reply:not(:empty) { margin-top: 0.3rem; }

/* So does this. Where it has to scroll, the reversed column keeps its newest line in view. */
.working {
  position: absolute; display: flex; flex-direction: column-reverse; box-sizing: border-box;
  overflow-y: auto; scrollbar-width: thin; padding: 0.5rem 0.6rem; border: 0.3rem solid #8d6336;
  border-radius: 0.3rem; background: #0f2224; color: #f4efe0; box-shadow: 0 3px 10px #000a;
  font-size: 0.95rem; line-height: 1.3;
}
.working.blank { padding: 0; border: 0; box-shadow: none; }
.working p { margin: 0; }
.working p + p { margin-top: 0.4em; }
.step { padding-left: 0.5em; border-left: 3px solid; }

.ledger { flex: none; width: 17rem; font-size: 0.8rem; }
.shares { display: flex; height: 0.5rem; overflow: hidden; border-radius: 0.25rem; }
.shares span { background: currentColor; }
.legend { display: flex; flex-wrap: wrap; justify-content: space-between; column-gap: 0.3rem; }
.loose { color: #fff6e4; }
.boxed { color: #6fb9c4; }
.leftover { color: #ffc845; }

/* Notices go over the board, so that they hide neither the clues nor the floor, and take no taps.
   They start where the clues end on a phone, which is the lowest that they do. */
.toasts {
  --below-clues: calc(var(--phone-bar-padding) + var(--touch-select) + var(--phone-bar-gap) + var(--clues-height));
  --toasts-inset: var(--below-clues) 1rem auto auto;
}

.help { width: 44rem; max-width: calc(100vw - 1.5rem); }
.help ol, .help ul { display: grid; gap: 0.35rem; padding-left: 1.3rem; list-style: decimal; }
.help ul { list-style: disc; }
.help h2 { outline: none; }
.help > * + * { margin-top: 0.8rem; }

@media (max-width: 1340px) {
  .roomy-only { display: none; }
}

/* Club night's 29 sizes have to close up here, to fit beside the hint. */
@media (min-width: 1001px) and (max-width: 1340px) {
  .sizes { --gap: 0.2rem; }
  .carton { min-width: 1.45rem; }
  .carton[aria-pressed="true"] { position: relative; }
}

@media (max-width: 1120px) {
  /* Smaller type keeps the advice to two lines. Its row stays as tall, since the buttons need that. */
  .status-line p { font-size: var(--small-advice); }
  .ledger { width: 14rem; }
}

@media (max-width: 1000px) {
  .top-bar { --gap: var(--tablet-bar-gap) 0.9rem; padding-block: var(--tablet-bar-padding); }
  .evidence { order: 1; flex-basis: 100%; align-content: start; height: var(--clues-height); }
  .status-line { height: calc(3 * var(--small-line)); }
  .working { padding: 0.3rem 0.4rem; border-width: 0.2rem; font-size: 0.8rem; line-height: 1.2; }
  .shelf > .muted { display: none; }
}

@media (max-width: 840px) {
  .status-line { height: calc(4 * var(--small-line)); }
}

@media (max-width: 760px) {
  .top-bar { --gap: var(--phone-bar-gap) 0.4rem; padding: var(--phone-bar-padding) 0.6rem; }
  .top-bar h1 { position: absolute; clip-path: inset(50%); }
  .top-bar select { flex: 1 1 0; min-width: 0; max-width: max-content; padding-left: 0.4rem; text-overflow: ellipsis; }
  .actions { --gap: 0; }
  .actions button { min-width: 0; padding-inline: 0.55rem; }
  .evidence { font-size: 0.8rem; }
  main > footer { padding: 0.4rem 0.6rem; }
  .counting { --gap: 0.3rem; font-size: 0.8rem; }
  .counting label { gap: 0.3rem; font-size: inherit; }
  .counting button { padding-inline: 0.45rem; }
  .shelf { --gap: 0.3rem; }
  .shelf > button { padding-inline: 0.35rem; }

  /* The advice gets the whole width, and the buttons and the ledger go on a line below it. */
  .status-line {
    flex-wrap: wrap; align-content: space-between; gap: 0 0.5rem;
    height: calc(3 * var(--small-line) + var(--button-line));
  }
  .status-line p { flex-basis: 100%; }
  .ledger { flex: 1; width: 0; font-size: 0.7rem; }
}

@media (max-width: 560px) {
  :root { --clues-height: 2rem; }
}

@media (max-width: 360px) {
  .status-line { height: calc(4 * var(--small-line) + var(--button-line)); }
  .counting label { line-height: 1.1; white-space: normal; }
}

/* A phone on its side has to scroll down to the shelf, so the clues' row stays at the top. */
@media (max-width: 1000px) and (max-height: 30rem) {
  .top-bar {
    /* Its first row scrolls out of sight, as far as halfway across the gap above the clues. */
    position: sticky; z-index: 1; flex: none; box-sizing: border-box; background: inherit;
    top: calc(-1 * (var(--tablet-bar-padding) + var(--touch-select) + var(--tablet-bar-gap) / 2));

    /* A mouse gets shorter controls, so the bar is padded out to a touch screen's height. Otherwise
       the clues would scroll away too. */
    min-height: calc(2 * var(--tablet-bar-padding) + var(--touch-select) + var(--tablet-bar-gap) + var(--clues-height));
    align-content: end;
  }

  /* Any lower, and a reply would cover the floor's top row. */
  .name-tag { top: 0.15rem; }
}
