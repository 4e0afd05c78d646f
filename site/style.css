@import "stet/look";

@palette { color: #b23a26; gray: warm; buttons: ink }

:root {
  --paper: #fbfaf6;
  --ink: #0c0c0e;
  --soft-ink: #57544f;
  --vermilion: #b23a26;
  --font-sans: "Iowan Old Style", "Palatino Linotype", Palatino, Georgia, "Liberation Serif", serif;
  --font-heading: var(--font-sans);
  --font-size: 17px;
  --radius: 3px;
}

/* Where a trunk can be in the window, which header.css and gauge.css keep clear of. The stage is
   centered in the painting, and is as large as will fit. Plain numbers are in the stage's units. */
main {
  --painting-height: calc(100dvh - var(--footer-room));

  /* These are copied from `wide` in stage.stet. The last is from its top to the jam's middle. */
  --stage-width: 1120;
  --stage-height: 920;
  --jam-middle: 310;

  /* How far ink can be from that middle, which is `jam_reach` plus `ink_reach` in layout.tests. */
  --reach-x: calc(514 + 20);
  --reach-y: calc(232 + 20);

  /* The room above the jam is 58 units, and more if the window's width is what limits the stage. */
  --headroom: calc(var(--jam-middle) - var(--reach-y));
  --above-wide-jam: max(
    var(--headroom) / var(--stage-height) * var(--painting-height),
    var(--painting-height) / 2
      - (var(--stage-height) / 2 - var(--headroom)) / var(--stage-width) * 100vw
  );
  --beside-wide-jam: calc(50vw - var(--reach-x) / var(--stage-height) * var(--painting-height));

  /* Its ink ends (310 + 252) / 920 = 0.611 of the way down, and this leaves a small gap. */
  --below-wide-jam: calc(0.615 * var(--painting-height));

  /* The `tall` stage is 1220 high, with the jam's middle at 450. It stretches the jam by 1.1, so
     ink reaches 232 * 1.1 + 20 = 275 each way, from 0.143 to 0.594 of the way down. These leave a
     gap too. */
  --above-tall-jam: calc(0.142 * var(--painting-height));
  --below-tall-jam: calc(0.596 * var(--painting-height));
}

main {
  position: fixed;
  inset: 0;
  overflow: hidden;
  background: var(--paper);
  color: var(--ink);
}

.scenery, .river, .river > svg {
  position: absolute;
  inset: 0;
  width: 100%;
  height: 100%;
  fill: var(--ink);
}

.scenery, .river { height: var(--painting-height) }

.river {
  touch-action: none;
  user-select: none;
  -webkit-user-select: none;
  -webkit-tap-highlight-color: transparent;
}

.river > svg { outline: none }
.river > svg * { pointer-events: none }
.river.over-trunk { cursor: pointer }

.paper { fill: var(--paper) }

main > footer {
  position: absolute;
  inset: auto 0 0;
  padding: 0 0.75rem clamp(0.4rem, 2vmin, 1.2rem);
  color: var(--soft-ink);
  text-align: center;
  pointer-events: none;
}

/* The painting leaves room for all that the footer can hold, less what's blank below the eddy
   anyway. The room stays when it's empty, so that no trunk moves under the player's hand. */
main {
  --footer-room: max(0px, var(--full-footer) - var(--blank-below-eddy));
  --full-footer: 11rem;
  --blank-below-eddy: 12vh;
}

@media (orientation: portrait) {
  main { --blank-below-eddy: 15vh }
}

/* A wide window has room on each side of the eddy, so only the score has to go below it. */
@media (orientation: landscape) and (min-width: 56em),
  (orientation: landscape) and (max-height: 28em) {
  main { --full-footer: 2.5rem; --blank-below-eddy: 8vh }

  /* The middle column is about 660 of the stage's units, to clear the eddy's 590. */
  main > footer {
    display: grid;
    grid-template:
      "notice .     button" 1fr
      "notice .     hint"
      "score  score score" / 1fr minmax(0, min(72vh, 59vw)) 1fr;
    place-items: end center;
    padding-bottom: 0.8vh;
  }

  main > footer > button { grid-area: button }
  footer > [role="alert"] { grid-area: notice }
  footer > .hint { grid-area: hint; background: var(--paper); box-shadow: 0 0 6px 2px var(--paper) }
  footer > .score { grid-area: score; width: 100% }

  /* There are no trunks to keep clear of in an empty eddy. */
  @media (min-height: 36em) {
    main > footer:not(:has(li)) {
      grid-template-areas: "notice button ." "notice hint ." "score score score";
    }
  }
}

/* A phone or a tablet has no keys to name, until one is pressed. A page test needs `visibility`
   to tell that an SVG group is hidden. */
@media (pointer: coarse) {
  main:not(.has-typed) .for-keyboard { display: none; visibility: hidden }
}

/* A high-contrast theme colors the words and the buttons, each on a ground of its own. The painting
   keeps its paper, since its shades of ink are the loads. */
@media (forced-colors: active) {
  main, .ending::before { forced-color-adjust: none }
  main > :is(header, footer, .gauge, .ending) { forced-color-adjust: auto }
  main :is(h1, h2, p, li) { background-color: Canvas }
  h1, .ending > :is(h2, p) { outline: 3px solid Canvas }

  /* The theme's ring might not show on paper. */
  main button:focus-visible { outline-offset: -4px }
}

dialog::backdrop { background: rgb(251 250 246 / 0.6) }

/* A toast may hold a long link. */
.toast { overflow-wrap: anywhere }
