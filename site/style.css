@import "stet/look";

@palette { color: #f2b544; gray: warm }

html, body { margin: 0; height: 100%; }

main { display: flex; flex-direction: column; height: 100dvh; min-height: 30rem; background: #1b130e; }

.stage { position: relative; flex: 1; min-height: 0; }
.stage canvas { position: absolute; width: 100%; height: 100%; touch-action: none; }
.stage .alert { position: absolute; inset: 40% 1rem auto; margin: auto; width: fit-content; }
