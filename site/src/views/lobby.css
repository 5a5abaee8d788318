.marquee { position: absolute; inset: 9cqh 0 auto; text-align: center; }
h1 {
  font: 700 min(15cqh, 8.5cqw) / 1 var(--font-heading);
  color: var(--gold);
  text-shadow: 0 0.06em 0 #8c1c2c, 0 0 0.6em #f4c45355;
}
h1 small { font-size: 0.5em; font-style: italic; color: var(--cream); }
.marquee p { margin-top: 2.5cqh; font: italic max(1rem, min(4.4cqh, 2cqw)) var(--font-heading); color: var(--cream); }

.lobby {
  z-index: 1;
  display: grid;
  justify-items: center;
  gap: 1.4rem;
  width: min(100% - 1.25rem, 76rem);
  margin-inline: auto;
  padding-bottom: 2rem;
}

ol {
  display: grid;
  grid-template-columns: repeat(4, 1fr);
  gap: 0.8rem 2rem;
  box-sizing: border-box;
  width: 100%;
  padding: 1.1rem 1.75rem;
  border-radius: 10px;
  background: var(--paper-roll);
  box-shadow: 0 8px 24px #0009;
  color: var(--ink);
  list-style: none;
}
li { margin: 0; }
h2 { display: flex; align-items: center; gap: 0.5rem; font-size: 1.1rem; color: #a3233a; }
li p { margin-top: 0.25rem; font-size: 0.95rem; line-height: 1.45; }

.lobby button { padding: 0.9rem 3rem; font-size: 1.4rem; }
.career { margin-top: -0.4rem; font-size: 0.9rem; text-align: center; color: var(--haze); }

@variant narrow-lobby {
  ol { grid-template-columns: 1fr 1fr; }
}

@variant upright {
  .lobby { gap: 1rem; padding-bottom: 1.4rem; }
  ol { grid-template-columns: 1fr; gap: 0.55rem; padding: 0.8rem 1.4rem; }
  h2 { font-size: 1rem; }
  li p { margin-top: 0; font-size: 0.85rem; line-height: 1.35; }
}
