b { flex: none; width: 3.6rem; font-weight: 600; }

/* Travel, work and rest differ in shape as well as in color. */
i { display: block; }
.travel { height: 4px; background: #7dd3fc; }
.work { height: 14px; background: var(--repair); box-shadow: -1px 0 var(--card); }
.rest { height: 14px; background: repeating-linear-gradient(135deg, #97aec4 0 1.5px, transparent 0 4px); }

.key { display: flex; gap: 0.7rem; font-weight: 400; letter-spacing: 0; text-transform: none; }
.key span { display: flex; align-items: center; gap: 0.3rem; }
.key i { width: 14px; }

/* The days line up with the bars, which are between a crew's name and the arrow that opens it. */
.days { display: flex; margin: 0 1.3rem 0 3.6rem; color: var(--muted-foreground); font-size: 0.75rem; }
.days span { flex: 1; text-align: center; }

.crew, .idle { margin: 0; padding: 0; border: 0; font-size: 0.86rem; }
.crew summary, .idle { display: flex; align-items: center; gap: 0; min-height: 1.35rem; padding: 0; }

.week {
  position: relative;
  display: flex;
  flex: none;
  align-items: center;
  width: calc(100% - 3.6rem - 1.3rem);
  height: 18px;
  background: linear-gradient(90deg, var(--card) 1px, var(--muted) 0) 0 0 / calc(100% / 7) 100%;
}

.week > * { position: absolute; }
.now { width: 1px; height: 100%; background: #fff; }

.crew .orders { margin: 0.1rem 0 0.4rem; padding-left: 0.6rem; border-left: 2px solid var(--repair); list-style: none; }
.orders li { display: flex; gap: 0.6rem; margin: 0; }
time { flex: none; width: 10.2rem; color: var(--muted-foreground); }
