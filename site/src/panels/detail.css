.detail {
  margin-top: 0.8rem;
  padding: 0.5rem 0.8rem 0.7rem;
  background: #ffffff08;
  border: 1px solid var(--border);
  border-radius: 9px;
}

header { display: flex; align-items: center; justify-content: space-between; }
h2 { margin: 0; font-size: 1.05rem; }
.summary { margin: 0 0 0.5rem; font-size: 0.88rem; }

svg { display: block; width: 100%; }
text { fill: var(--muted-foreground); font-size: 15px; }
path { fill: none; }
.closed { fill: #fb718522; }
.day { stroke: var(--border); }
.any-track { stroke: var(--closing); stroke-width: 2; }
.wind { stroke: #ffffff50; stroke-width: 1.3; }
.wind.shown { stroke: var(--primary); stroke-width: 3; }
.limit { stroke: var(--closed); stroke-width: 1.5; stroke-dasharray: 6 5; }
.limit-label { fill: var(--closed); }
.now { stroke: #fff; }

.key { margin: 0.2rem 0 0; color: var(--closing); font-size: 0.8rem; }
.key::before { display: inline-block; width: 1rem; margin-right: 0.4rem; border-top: 2px solid; vertical-align: middle; content: ""; }

dl { display: block; margin: 0.4rem 0 0; font-size: 0.84rem; }
dl div { display: flex; justify-content: space-between; color: var(--muted-foreground); }
dl div.shown { color: var(--primary); }
dt, dd { margin: 0; color: inherit; font: inherit; }
