.rival { display: grid; justify-items: center; width: 100%; }
.seat-left { --gaze: 3px; }
.seat-right { --gaze: -3px; --lag: -1.7s; }

/* The portrait gets the height that the plate and a remark leave. */
.figure { position: relative; max-width: 25cqw; width: clamp(4.5rem, (100cqh - 13.5rem) * 0.85, 14rem); }
.waiting .figure { width: clamp(4.5rem, (74cqh - 9.5rem) * 0.85, 14rem); }

.remark {
  position: absolute;
  z-index: 4;
  bottom: 98%;
  left: 50%;
  box-sizing: border-box;
  width: max-content;
  max-width: min(15rem, 28cqw);
  padding: 0.35rem 0.8rem;
  border-radius: 1rem;
  background: var(--paper);
  color: var(--ink);
  font-size: 0.95rem;
  font-weight: 600;
  line-height: 1.25;
  text-align: center;
  translate: -50%;
  animation: speak 250ms;
  --paper: var(--cream);
}
.remark::after {
  content: "";
  position: absolute;
  top: calc(100% - 1px);
  left: calc(50% - 0.4rem);
  border: 0.4rem solid transparent;
  border-top-color: var(--paper);
}
.remark.loud { --paper: #d92b3c; color: white; font-weight: 800; rotate: -3deg; }
.remark.bold { --paper: var(--gold); font-weight: 800; }

@keyframes speak { from { opacity: 0; scale: 0.6; } }

@variant compact {
  .figure { width: clamp(3.2rem, (100cqh - 10rem) * 0.85, 24cqw); }
  .remark { max-width: 32cqw; padding: 0.2rem 0.4rem; border-radius: 0.7rem; font-size: 0.72rem; line-height: 1.15; }
}

@variant phone {
  .waiting .figure { width: clamp(3.2rem, (100cqh - 10rem) * 0.85, 24cqw); }
}
