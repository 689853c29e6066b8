@import "stet/look";

/* The colors are a mallard's green and a yolk's yellow, on eggshell. */
@palette { color: #14695c; gray: warm }

:root {
  --radius: 10px;
  --font-size: 15px;
  --eggshell: light-dark(#fbf6e9, #1d1b16);
  --yolk: #f5b31b;
}

.shell > header { background: var(--eggshell) }
.brand { display: flex; align-items: center; gap: .5rem; color: inherit; font-weight: 700; text-decoration: none }
.brand svg { width: 1.6rem; height: 1.6rem; fill: var(--yolk); color: var(--foreground) }
.to-do { margin-inline-start: .35rem; background: var(--yolk); color: #2b2104 }
.own-name { max-width: 10rem; overflow: hidden; text-overflow: ellipsis }
.columns { align-items: start }
.period { width: auto }
.first-steps { display: grid; gap: .5rem; text-align: start }
.flow > .alert { max-width: none }
.slim { max-width: 26rem }
.sheet-form { max-width: none }
.sheet-form > footer button { min-width: 9rem; min-height: 2.75rem }

/* What people type may have nowhere to break. A table scrolls instead. */
main { overflow-wrap: anywhere }
main :is(table, button, .button, .badge) { overflow-wrap: normal }
.stats .badge { white-space: normal; overflow-wrap: anywhere }

/* A tablet's top bar has no room for these beside the manager's links. */
@media (width < 66rem) { .own-name { display: none } }
@media (48rem <= width < 60rem) { .shell > header nav svg { display: none } }

/* Signing in */
body:has(.doorway) { background: var(--eggshell) }
.doorway { display: grid; align-content: center; gap: 1.25rem; max-width: 26rem; min-height: 100dvh; margin-inline: auto; padding: 1rem }
.doorway h1 { font-size: 2rem; line-height: 1.25 }
.signed-out { visibility: hidden }
.sign-in-again { width: 26rem; border: 0; background: none; box-shadow: none }
.sign-in-again[open] { display: grid; gap: 1rem }
.sign-in-again > .row { order: -1 }
.sign-in-again::backdrop { background: var(--background) }
