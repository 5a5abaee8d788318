/* Every layout that a window can get. No other sheet has a threshold of its own. They write
   `@variant compact { … }`, which the build turns into the media query that's given here.

   With none of these, you get the laptop's layout. From the top down it has the stage, the roll
   with its notes in one row, and a front with three columns: your plate, the desk and the aside.
   A window often gets several, which add up, and where two set the same thing, the later one in a
   sheet wins. A 360 by 640 phone gets narrow, stacked, compact, phone and upright, for example.

   If you move a threshold, move the sizes in layout.tests with it. */

/* Tailwind is only here for @variant, and source(none) keeps its classes out. */
@import "tailwindcss/utilities" source(none);


/* The whole page. */

/* A large monitor, on which everything is a fifth bigger. */
@custom-variant huge {
  @media (min-width: 1700px) and (min-height: 920px) { @slot; }
}

/* The front's side columns give up some width to the desk. */
@custom-variant narrow {
  @media (max-width: 1120px) { @slot; }
}

/* Too narrow for three columns. The desk goes above your plate and the aside, and the roll has two
   rows of notes. */
@custom-variant stacked {
  @media (max-width: 900px) { @slot; }
}

/* Wide enough for three columns, but low, so each part gives up some height. */
@custom-variant low {
  @media (width > 900px) and (max-height: 720px) { @slot; }
}

/* Any phone, or half of a laptop's screen. It's stacked, with smaller type and tighter spacing, and
   has no sentence under the belief in your gasps. The first two queries are those of `phone`. */
@custom-variant compact {
  @media (max-width: 600px), (max-width: 1000px) and (max-height: 500px), (max-width: 900px) and (max-height: 900px) { @slot; }
}

/* A phone, either way up. The roll has no legend, and the recap and the rivals' introductions are
   smaller still. */
@custom-variant phone {
  @media (max-width: 600px), (max-width: 1000px) and (max-height: 500px) { @slot; }
}

/* A phone that's upright. The lobby's steps are in one column, and the score sheet is tighter. */
@custom-variant upright {
  @media (max-width: 600px) { @slot; }
}

/* A phone on its side. The front is beside the stage, and the roll runs along the bottom. */
@custom-variant sideways {
  @media (601px <= width <= 1000px) and (max-height: 500px) { @slot; }
}


/* Parts that run out of room at sizes of their own. */

/* There's no height for a second row of notes, so the roll keeps to one, even if it's stacked. */
@custom-variant one-row-roll {
  @media (min-width: 601px) and (max-height: 680px) { @slot; }
}

/* The recap's three boxes would be too narrow or too tall side by side, so each player gets a row. */
@custom-variant recap-in-rows {
  @media (max-width: 600px), (max-width: 900px) and (max-height: 1000px), (max-width: 1120px) and (max-height: 800px), (max-height: 720px) { @slot; }
}

/* The lobby's four steps don't fit in one row. */
@custom-variant narrow-lobby {
  @media (max-width: 1000px) { @slot; }
}

/* The plates get the empty space at the sides of the box's drawing. This one goes by the width of
   the stage, which is only part of the window on a phone that's on its side. */
@custom-variant narrow-stage {
  @container (max-width: 350px) { @slot; }
}

/* Not a phone, and there's a mouse, so there's probably a keyboard. Each move shows its key. */
@custom-variant key-hints {
  @media (hover: hover) and ((min-width: 1001px) or ((min-width: 601px) and (min-height: 501px))) { @slot; }
}
