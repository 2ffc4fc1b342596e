ol, ul { margin: 0; padding: 0; list-style: none; }
li { margin: 0; }
b { font-weight: 600; }
small { color: var(--muted-foreground); font-size: 0.82rem; }
h3 small { font: inherit; }

.targets li { display: grid; grid-template-columns: 3.6rem 1fr 15.5rem; gap: 0.6rem; align-items: center; padding: 0.15rem 0; }
.targets b { color: var(--crew); }
.targets small { text-align: right; }
.bar, .bar span { display: block; height: 6px; border-radius: 3px; }
.bar { background: var(--muted); }
.bar span { background: var(--crew); }

.sites li:has(> .site) { margin-bottom: 0.25rem; border: 1px solid transparent; border-radius: 9px; }
.sites li:has(> .site):hover { background: #ffffff08; }
.sites li.shown:has(> .site) { padding-bottom: 0.35rem; border-color: var(--border); background: #ffffff08; }

.site { display: flex; align-items: center; gap: 0.55rem; width: 100%; padding: 0.4rem 0.6rem; }
.average { margin-left: auto; text-align: right; }

.rank {
  display: grid;
  flex: none;
  place-items: center;
  width: 1.5rem;
  height: 1.5rem;
  border: 1.5px solid var(--open);
  border-radius: 50%;
  color: var(--open);
  font-size: 0.8rem;
  font-weight: 700;
}

.ranks-first .rank { background: var(--open); color: #06201a; }

.choice { padding: 0 0.45rem; border-radius: 1rem; background: var(--open); color: #06201a; font-size: 0.72rem; font-weight: 700; line-height: 1.3; }

/* The mark sits on the row's border, since a row can be too full to hold it. */
.sites li.chosen:has(> .site) { position: relative; border-color: var(--open); }
.chosen .choice { position: absolute; top: -0.5rem; left: 2.65rem; pointer-events: none; }
.ruled-out .choice { margin-right: auto; background: var(--closed); }

.stage-here { display: flex; min-height: 1.6rem; margin: 0.1rem 0 0 2.65rem; padding-block: 0; border: 1px solid var(--muted-foreground); }

.trip { margin: 0 0.6rem 0 2.65rem; padding: 0; border: 0; font-size: 0.9rem; }
.trip summary { display: flex; gap: 0.5rem; min-height: 0; padding: 0.18rem 0; color: var(--crew); font-weight: 500; }
.arrival { flex: 1; text-align: right; color: var(--muted-foreground); font-weight: 400; }

.trip .legs { margin: 0.1rem 0 0.4rem; padding-left: 0.7rem; border-left: 2px solid var(--crew); }
.legs li { display: flex; gap: 0.6rem; }
time { flex: none; width: 4.8rem; color: var(--muted-foreground); }

.ruled-out li { display: flex; flex-wrap: wrap; justify-content: space-between; align-items: baseline; gap: 0 0.6rem; padding: 0.15rem 0; }
.ruled-out b { color: var(--closed); font-weight: 500; }

@media (max-width: 480px) {
  .targets li { grid-template-columns: 3.6rem 1fr; row-gap: 0; }
  .targets small { grid-column: 2; text-align: left; }
}
