.pasture { display: grid; border-radius: 18px; background: #e6d5a8; user-select: none; }
.layer { grid-area: 1 / 1; width: 100%; height: auto; will-change: transform; pointer-events: none; }
.mist { fill: var(--paper); opacity: 0.7; }

/* There are no districts to show while the posts are on their way. */
.grass, .signs { transition: fill 0.6s, opacity 0.6s; }
.walking .grass { fill: oklch(78% 0.1 138); transition: none; }
.walking .signs { opacity: 0; transition: none; }

/* A sheep is drawn afresh when it's painted, and so it hops. */
.sheep { animation: hop 0.3s ease-out; }

@keyframes hop { 40% { translate: 0 -10px; } }
