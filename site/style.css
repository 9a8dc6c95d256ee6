@import "stet/look";

@palette { color: #3d4fb8; gray: cool }

.top { align-items: start }
.small-form { max-width: 28rem }
.account { height: auto; text-align: start; line-height: 1.2 }
.account small { display: block; font-weight: 400 }
.badge.count {
  justify-content: center;
  min-width: 1.6em;
  padding: 0 0.4em;
  border-radius: 1em;
  background: var(--destructive);
  color: var(--background);
  font-weight: 600;
}
.people li { gap: 0.75rem; align-items: center }
.empty h1 { font-size: 1.25rem }

.aside { color: var(--muted-foreground); font-size: 0.85em; font-weight: 400 }
@media (width >= 44rem) { .pictures td, .contacts td, .recent td { padding-block: 0.5rem } }
.day-picker { --gap: 0.25rem; flex-wrap: nowrap }
.day-picker input { width: auto }

/* Each desk has one color, everywhere. They differ in lightness too, for readers who can't tell hues apart. */
.desk-farming { --desk: light-dark(#4aa367, #55b878) }
.desk-mapping { --desk: light-dark(#eab146, #e9b552) }
.desk-flood { --desk: light-dark(#3573d4, #5590ee) }
.desk::before {
  content: "";
  display: inline-block;
  width: 0.7em;
  height: 0.7em;
  margin-inline-end: 0.5em;
  border-radius: 2px;
  background: var(--desk);
}

.load-bar {
  display: flex;
  width: 13rem;
  max-width: 100%;
  height: 0.9rem;
  overflow: hidden;
  border-radius: 3px;
  background: color-mix(in oklab, var(--foreground) 8%, transparent);
}
.load-bar span { background: var(--desk) }
.load-bar span + span { border-inline-start: 1px solid var(--background) }
.activity li { align-items: start }
.activity p { max-width: none }

.pass-list textarea { min-height: 14rem; font-family: ui-monospace, monospace }

/* A form with its forecast beside it */
.planner {
  --plot-height: 12rem;
  display: grid;
  max-width: none;
  grid-template-columns: 20rem minmax(0, 1fr);
  gap: 1.5rem 2.5rem;
  align-items: start;
}
.planner > .form-error { grid-column: -2 }
.forecast[aria-busy=true] { opacity: 0.6; transition: opacity 0.2s 0.3s }
.forecast .empty {
  min-height: 16rem;
  align-content: center;
  border: 1px dashed var(--border);
  border-radius: var(--radius);
}
.forecast .alert { max-width: none }
.verdict h2 { margin-bottom: 0.25rem; font-size: 1.25rem }
.broken {
  --gap: 0.5rem;
  padding: 1rem 1.25rem;
  border: 1px solid color-mix(in oklab, var(--destructive) 35%, transparent);
  border-radius: var(--radius);
  background: color-mix(in oklab, var(--destructive) 4%, transparent);
}
.delays .change { text-align: end; font-variant-numeric: tabular-nums }

@media (width < 56rem) {
  .planner { grid-template-columns: minmax(0, 1fr) }
}

/* A pasted row needs a wider field than the other forms have. */
.pass-list { grid-template-columns: 27rem minmax(0, 1fr) }
@media (width < 72rem) {
  .pass-list { grid-template-columns: minmax(0, 1fr) }
}

/* Signing in */
.sign-in hgroup svg {
  width: 2.5rem;
  height: 2.5rem;
  margin-bottom: 0.75rem;
  color: var(--primary-text);
}
.sign-in { width: 100%; max-width: 24rem; margin: 12vh auto 0 }
.signed-out { visibility: hidden }
.sign-in-again { width: 26rem; border: 0; background: none; box-shadow: none }
.sign-in-again .sign-in { margin-top: 0 }
.sign-in-again[open] { display: grid; gap: 1rem }
.sign-in-again > .row { order: -1 }
.sign-in-again::backdrop { background: var(--background) }
fieldset[name=code] { display: contents }
