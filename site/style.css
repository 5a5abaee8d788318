@import "stet/look";
@import "./src/layout.css";

@palette { color: #c9446a }

:root {
  --night: #190d22;
  --velvet: #2b1638;
  --crimson: #c8323f;
  --gold: #f4c453;
  --cream: #fbf0d9;
  --haze: #cbb6d4;
  --ink: #2b1626;
  --paper-roll: linear-gradient(90deg, #dcc79c, var(--cream) 1.2rem calc(100% - 1.2rem), #dcc79c);
  --font-heading: "Bookman Old Style", Rockwell, Georgia, "DejaVu Serif", serif;
  --radius: 12px;
}

body { margin: 0; background: var(--night); color: var(--cream); }
h2, h3 { font-family: var(--font-heading); }
h1, h2, h3, p, ol, ul, dl, dd { margin: 0; }

/* Everything that belongs to a player is drawn in their color. */
.seat-you { --seat: #5fd4e8; }
.seat-left { --seat: #dba6ff; }
.seat-right { --seat: #bfe06a; }

dialog { border: 2px solid var(--gold); background: var(--velvet); color: var(--cream); }
dialog::backdrop { background: #0c0412b8; }

/* In any other corner, a toast would cover the controls on a phone. */
.toasts { --toasts-inset: 2.5rem auto auto 0.5rem; }

button.brass, button.felt {
  height: auto;
  padding: 0.65rem 1.3rem;
  border: 0;
  border-radius: 14px;
  font: 700 1.05rem/1.2 var(--font-heading);
  touch-action: manipulation;
  transition: translate 80ms, box-shadow 80ms, filter 150ms;
}
button.brass {
  --edge: #96650f;
  background: linear-gradient(#ffe08a, #eeb437);
  color: var(--ink);
}
button.felt { --edge: #170a1f; background: #4b2a5f; color: var(--cream); }
button:is(.brass, .felt) { box-shadow: 0 4px 0 var(--edge); }
button:is(.brass, .felt):hover:enabled { filter: brightness(1.1); }
button:is(.brass, .felt):active:enabled { translate: 0 3px; box-shadow: 0 1px 0 var(--edge); }
button:is(.brass, .felt):disabled { opacity: 0.38; }
button:focus-visible { outline: 2px solid var(--cream); outline-offset: 3px; }

/* Crank, Stop, Gasp and Call the bluff have small print, and show their keys. */
.move { display: grid; justify-items: center; }
.move small { font: 500 0.82rem/1.3 var(--font-sans); color: inherit; }

@variant key-hints {
  .move { position: relative; }
  .move::after {
    content: attr(aria-keyshortcuts);
    position: absolute;
    top: 0.4rem;
    right: 0.4rem;
    width: 1rem;
    border: 1px solid;
    border-radius: 4px;
    font: 600 0.65rem/1rem var(--font-sans);
    text-transform: uppercase;
    opacity: 0.55;
  }
}

@variant huge {
  :root { font-size: 120%; }
}

@media (prefers-reduced-motion: reduce) {
  *, ::before, ::after { animation: none !important; transition: none !important; }
}
