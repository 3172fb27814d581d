@import "stet/look";

@palette { color: #4fb8d1 }

:root {
  --font-heading: Georgia, "Liberation Serif", serif;
  --cellar: #0c1415;
  --paper: #fbf4e2;
  --water: #8fdcec;
  --lamp: #ffd27a;
}

body {
  margin: 0;
  background: var(--cellar);
}

.game {
  display: grid;
  grid-template: auto minmax(15rem, 1fr) auto / minmax(0, 1fr);
  height: 100dvh;
  max-width: max(190dvh, 60rem);
  margin: 0 auto;
  padding: 0;
  background: var(--cellar);
  color: var(--paper);
}

.game > header {
  display: flex;
  align-items: center;
  gap: 0.5rem 1.5rem;
  padding: 0.5rem 1rem;
}

h1 {
  margin: 0 auto 0 0;
  overflow: hidden;
  font-size: 1.5rem;
  text-overflow: ellipsis;
  white-space: nowrap;
}

h1 span {
  color: var(--water);
  font-style: italic;
  font-weight: 400;
}

.stage {
  position: relative;
  overflow: hidden;
}

.stage canvas {
  position: absolute;
  inset: 0;
  width: 100%;
  height: 100%;
}

#scene {
  touch-action: none;
  user-select: none;
  -webkit-tap-highlight-color: transparent;
}

.cursor-pointing {
  cursor: pointer;
}

.cursor-open_hand {
  cursor: grab;
}

.cursor-closed_hand {
  cursor: grabbing;
}

.spot {
  position: absolute;
  min-width: 0;
  min-height: 0;
  padding: 0;
  border-radius: 0.5rem;
  background: none;
  pointer-events: none;
}

.spot:focus-visible {
  outline: 3px solid #fff;
  outline-offset: -3px;
  box-shadow: 0 0 0 2px var(--cellar);
}

.whereabouts {
  display: flex;
  flex-direction: column;
  margin: 0;
  color: #cfdad8;
  font-size: 0.8rem;
  line-height: 1.2;
  white-space: nowrap;
}

.whereabouts b {
  color: var(--lamp);
  font-family: var(--font-heading);
  font-size: 1.2em;
}

.whereabouts .short {
  color: #ff9c84;
  font-weight: 700;
}

.tally {
  display: flex;
  gap: 1.4rem;
  margin: 0;
  white-space: nowrap;
}

.tally div {
  display: flex;
  align-items: baseline;
  gap: 0.45rem;
}

.tally dt {
  color: #9db3b3;
  font-size: 0.75rem;
  letter-spacing: 0.06em;
  text-transform: uppercase;
}

.tally dd {
  margin: 0;
  color: var(--lamp);
  font-size: 1.15rem;
  font-variant-numeric: tabular-nums;
  font-weight: 700;
}

/* The footer's height is fixed, so that the floor doesn't shift under a finger as the words change. */
.game > footer {
  display: flex;
  align-items: center;
  gap: 1.5rem;
  height: 3.25rem;
  padding: 0 1rem;
}

.game > footer p {
  flex: 1;
  max-height: 100%;
  margin: 0;
  overflow-y: auto;
  line-height: 1.25;
}

.game > footer .go-on {
  flex: none;
  height: 80%;
  min-height: 0;
}

.game nav {
  display: flex;
  gap: 0.15rem;
}

dialog h2 {
  font-family: var(--font-heading);
  font-size: 1.6rem;
  outline: none;
}

/* A dialog's last buttons stay in view, and the rest scrolls away under a shadow. */
.ending,
.help,
.new-game {
  padding: 1.5rem 1.5rem 0;
  scroll-padding-bottom: 5rem;
}

.choices {
  position: sticky;
  bottom: 0;
  margin-inline: -1.5rem;
  padding: 0.75rem 1.5rem;
  border-top: 1px solid var(--border);
  background: inherit;
  box-shadow: 0 -0.5rem 1rem rgb(0 0 0 / 0.35);
}

/* The rules nearly always go on below, so their last line in view fades out. */
.help .choices {
  box-shadow: 0 -1rem 1.25rem rgb(0 0 0 / 0.7);
}

.new-game {
  width: min(22rem, 100vw - 2rem);
}

.new-game .stack {
  --gap: 0.5rem;
}

.new-game .segmented {
  display: flex;
  width: 100%;
}

.new-game button {
  align-self: end;
  width: 100%;
}

.new-game form {
  display: grid;
  grid-template-columns: 1fr auto;
  align-items: end;
  gap: 0.5rem;
}

.new-game .choices {
  margin-top: 0.75rem;
  padding-block: 0.5rem;
}

.ending {
  width: min(29rem, 100vw - 2rem);
}

/* The room stays in view, with its line of rescued runs. */
.ending::backdrop {
  background: rgb(0 0 0 / 0.15);
  backdrop-filter: none;
}

.ending h2 {
  color: var(--lamp);
  font-size: 2.2rem;
}

.ending .choices {
  display: grid;
  grid-template-columns: 1fr 1fr;
  gap: 0.5rem;
}

.ending .go-on {
  grid-column: 1 / -1;
}

.receipt div {
  display: flex;
  justify-content: space-between;
  padding: 0.3rem 0;
}

.receipt dt,
.receipt dd {
  margin: 0;
  color: inherit;
  font-size: inherit;
}

.receipt .room {
  font-weight: 700;
}

/* What this room's points are made of. */
.receipt .room ~ div:not(.room, .total) {
  padding: 0 0 0.3rem 1rem;
  color: #9db3b3;
  font-size: 0.9rem;
}

.pack {
  display: flex;
  justify-content: space-between;
  padding: 0;
  list-style: none;
}

.pack li {
  margin: 0;
}

.pack b {
  color: var(--water);
  font-size: 1.15rem;
}

.receipt .total {
  border-top: 1px solid var(--border);
  color: var(--lamp);
  font-size: 1.3rem;
  font-weight: 700;
}

.legend {
  display: flex;
  gap: 1.1rem;
  margin: 0;
  padding: 0;
  color: #9db3b3;
  font-size: 0.8rem;
  line-height: 1.2;
  list-style: none;
}

.legend li {
  display: flex;
  align-items: center;
  gap: 0.45rem;
  margin: 0;
}

.legend canvas {
  width: 1.7rem;
  height: auto;
}

.legend b {
  display: block;
  color: var(--paper);
  text-transform: capitalize;
}

.help {
  width: min(38rem, 100vw - 1.5rem);
}

.help p,
.help ul {
  color: #cfdad8;
}

.help p b,
.help ul b {
  color: var(--lamp);
}

.help ul li + li {
  margin-top: 0.45rem;
}

.help .legend {
  justify-content: space-evenly;
  gap: 0.25rem;
  margin-block: 1.1rem;
  text-align: center;
}

.help .legend li {
  flex-direction: column;
}

.help .legend canvas {
  width: min(4.6rem, 15vw);
}

@media (max-width: 86rem) {
  .game > header,
  .tally {
    column-gap: 0.9rem;
  }

  .game nav {
    gap: 0;
  }

  .game nav button {
    padding-inline: 0.55rem;
  }
}

@media (max-width: 75rem) {
  footer .legend {
    display: none;
  }

  .game nav span {
    position: absolute;
    clip-path: inset(50%);
    width: 1px;
    overflow: hidden;
  }
}

@media (max-width: 58rem) {
  .game > header {
    flex-wrap: wrap;
    gap: 0;
    padding: 0.2rem 0.4rem 0.3rem 0.75rem;
  }

  /* The title gives way, so that the toolbar stays beside it. */
  h1 {
    flex: 1;
    font-size: clamp(0.8rem, 4.1vw, 1.3rem);
  }

  .whereabouts {
    flex-direction: row;
    align-items: baseline;
    justify-content: space-between;
    order: 1;
    width: 100%;
    padding-right: 0.4rem;
  }

  .tally {
    order: 1;
    justify-content: space-between;
    gap: 0.5rem;
    width: 100%;
    padding-right: 0.4rem;
  }

  .tally div {
    gap: 0.25rem;
  }

  .tally dt {
    font-size: 0.62rem;
    letter-spacing: 0.02em;
  }

  .tally dd {
    font-size: 1rem;
  }

  .game > footer {
    padding: 0 0.75rem;
    font-size: 0.85rem;
  }
}

@media (max-height: 30rem) and (min-width: 33rem) {
  .game {
    max-width: none;
  }

  .game > header {
    flex-wrap: nowrap;
    gap: 0.6rem;
    padding-block: 0;
  }

  h1 {
    font-size: 1rem;
  }

  .whereabouts {
    flex-direction: column;
    order: 0;
    width: auto;
    padding: 0;
    font-size: 0.7rem;
  }

  /* The tally's words go over its numbers, to make way for the room's name. */
  .whereabouts + .tally div {
    flex-direction: column;
    gap: 0;
    line-height: 1.1;
  }

  .tally {
    order: 0;
    gap: 0.8rem;
    width: auto;
  }

  .game > footer {
    height: 2.2rem;
    font-size: 0.8rem;
  }

  /* The summary and New game are wider and tighter, with their buttons in rows. */
  .ending,
  .new-game {
    width: min(38rem, 100vw - 2rem);
    padding-top: 0.75rem;
  }

  .ending > * {
    margin-block: 0.35rem 0;
  }

  .ending h2,
  .new-game h2 {
    font-size: 1.5rem;
  }

  .ending .choices {
    display: flex;
    padding-block: 0.5rem;
  }

  .ending .choices button {
    flex: 1;
  }

  .new-game > * {
    margin-block: 0.5rem 0;
  }

  .new-game .stack {
    display: grid;
    grid-template-columns: repeat(3, 1fr);
  }

  .new-game label {
    display: flex;
    align-items: center;
    gap: 0.75rem;
    white-space: nowrap;
  }

  .new-game input {
    flex: 1;
  }

  .receipt div {
    padding-block: 0.1rem;
  }
}
