@import "stet/look";

/* Slate and stone, so that green, amber and red are left to say how a driver stands. */
@palette { color: #2f5d7c; gray: warm }

:root { --font-size: 16px }

.shell > header { border-bottom: 3px solid #f2b01e }
/* A manager's tabs leave a tablet, or a phone on its side, no room for icons or names. */
@media (48rem < width < 78rem) {
  .shell > header.manager :is(.brand span, nav svg, .me .wide-only) { display: none }
  .shell > header.manager nav a { padding-inline: .5rem }
}
.me { display: flex; align-items: center; gap: .5rem; color: inherit; text-decoration: none }
.badge.count { background: #f2b01e; color: #1c1917; font-weight: 700 }
.stats { grid-template-columns: repeat(3, minmax(0, 1fr)) }
.stats .status { white-space: normal }
.stats > div { display: grid; align-content: space-between }
.short-form { max-width: 28rem }

/* Signing in */
.welcome { display: grid; min-height: 100dvh; grid-template-rows: auto 1fr }
.welcome > header {
  display: grid; place-content: center; justify-items: center; gap: .5rem; padding: 2.5rem 1.5rem;
  background: var(--background); color: var(--foreground); text-align: center;
  border-bottom: 10px solid;
  border-image: repeating-linear-gradient(-45deg, #f2b01e 0 14px, #1c1917 14px 28px) 10;
}
.welcome > header > * { margin: 0 }
.welcome > header svg { width: 3.5rem; height: 3.5rem; color: #f2b01e }
.welcome .name { font-size: 2rem; font-weight: 700; line-height: 1.1 }
.welcome > main { width: min(100%, 26rem); margin: 0 auto auto; padding: 2.5rem 1rem }
.welcome h1 { font-size: 1.5rem }
.sign-in { width: 100%; max-width: 24rem; margin-inline: auto }
.signed-out { visibility: hidden }
.sign-in-again { width: 26rem; border: 0; background: none; box-shadow: none }
.sign-in-again[open] { display: grid; gap: 1rem }
.sign-in-again > .row { order: -1 }
.sign-in-again::backdrop { background: var(--background) }

/* The site's rules */
.plain-words { display: grid; gap: .5rem; margin: 0; padding-inline-start: 1.25rem; list-style: disc }
.columns > .card { align-self: start }
.rules-form { max-width: 38rem }
.fault-fields { display: grid; grid-template-columns: 1fr 5.5rem auto; gap: .5rem; align-items: start }
.fault-fields input { width: 100% }
.limits { display: grid; grid-template-columns: 1fr 1fr; gap: 1rem; align-items: end }

/* A driver's standing. The banner has the colors of site signs, which read the same in the dark. */
:root { --go: #17703f; --caution: #f7bd2f; --stop: #b3261e }

.two-columns { display: grid; grid-template-columns: repeat(auto-fit, minmax(min(100%, 24rem), 1fr)); gap: 2rem; align-items: start; margin-top: 1.75rem }
.two-columns > .stack { --gap: 2rem }
.two-columns section.stack { --gap: .75rem; margin: 0; padding: 0; border: 0 }
@media (width >= 60rem) { .two-columns.uneven { grid-template-columns: 3fr 2fr; gap: 3rem } }
.driver p { display: flex; flex-wrap: wrap; align-items: center; gap: .6rem; margin-top: .4rem }
.plate {
  padding: .05em .45em; border: 1.5px solid #292524; border-radius: 4px; background: #fffbeb; color: #1c1917;
  font: 700 .85em/1.5 ui-monospace, monospace; letter-spacing: .04em; white-space: nowrap;
}

.banner {
  display: grid; grid-template-columns: auto 1fr auto; align-items: center; gap: 1.25rem;
  padding: 1.5rem; border: 0; border-radius: calc(var(--radius) * 1.5); print-color-adjust: exact;
}
.banner > *, .mark > * { margin: 0 }
.banner-normal { background: var(--go); color: white }
.banner-warning { background: var(--caution); color: #231a00 }
.banner-supervised { background: var(--stop); color: white }
.banner > svg { width: 3.5rem; height: 3.5rem }
.banner h2 { margin-bottom: .25rem; color: inherit; font-size: 1.9rem; font-weight: 700; line-height: 1.15 }
.banner .points { display: grid; justify-items: center; line-height: 1.1 }
.banner .points strong { font-size: 2.75rem }
@media (width < 40rem) {
  .banner { grid-template-columns: 1fr auto; gap: .75rem; padding: 1.1rem }
  .banner > svg { width: 2.5rem; height: 2.5rem }
  .banner > div { grid-area: 2 / 1 / 3 / 3 }
  .banner h2 { font-size: 1.5rem }
  .banner .points { display: block }
  .banner .points strong { font-size: 2rem }
}

.strip ol { display: flex; flex-wrap: wrap; gap: 4px; margin: 0; padding: 0; list-style: none }
.strip li {
  display: grid; place-items: center; width: 1.9rem; height: 1.9rem; margin: 0; border-radius: 6px;
  background: var(--success-soft); color: var(--success); font-weight: 700;
}
.strip li.marked { background: var(--stop); color: white }
.strip li.repeat { display: flex; gap: .3rem; width: auto; padding-inline: .55rem }
.strip li small { color: inherit }
.strip figcaption { margin-top: .4rem; color: var(--muted-foreground); font-size: .85rem }

/* Marks */
.mark { display: grid; gap: .75rem }
.mark, .decided, .driver, .fault-buttons button, dialog { overflow-wrap: anywhere }  /* A name may be one long word. */
.mark > header { display: grid; grid-template-columns: 1fr auto; align-items: start; gap: 1rem }
.mark hgroup p { font-size: .85rem }
.remaining .mark { border-inline-start: 4px solid var(--stop) }
.past .mark { background: none; box-shadow: none }
.canceled :is(h3, .worth) { text-decoration: line-through }
.written { white-space: pre-line; overflow-wrap: anywhere }
.fate { color: var(--muted-foreground); font-size: .9rem }
.progress { display: flex; flex-wrap: wrap; align-items: center; gap: .4rem .75rem }
.pips { display: flex; gap: 4px }
.pips > span {
  display: grid; place-items: center; width: 1.6rem; height: 1.6rem;
  border: 1.5px dashed var(--input); border-radius: 50%; color: transparent;
}
.pips > .done { border: 0; background: var(--go); color: white }

.history :is(td, th) { padding-inline: .4rem }
.history td { padding-block: .45rem }
.history td small { display: block; color: var(--muted-foreground) }

/* The scale. Its controls are large, for a clerk who's looking out of the window. */
.finder input { width: 100%; height: 3.5rem; padding-inline: 1rem; font-size: 1.3rem }
.finder [role=listbox] { max-height: none }
.finder [role=option] { display: flex; flex-wrap: wrap; align-items: center; gap: .25rem 1rem; padding: .6rem .75rem; cursor: pointer }
.finder .plate { min-width: 6.5rem; text-align: center }
@media (width < 40rem) {
  .finder [role=option] { display: grid; grid-template-columns: 1fr auto; justify-items: start; padding-block: .75rem }
  .finder .who { grid-area: 1 / 1 / 3 }
  .finder :is(.plate, .badge) { justify-self: end }
}
.who { display: grid; flex: 1; min-width: 8rem }
.who small { color: var(--muted-foreground) }
.just-rated > li { padding: .5rem 1rem; border: 1px solid var(--border); border-radius: var(--radius); overflow-wrap: anywhere }
.just-rated:not(:has(button)) { display: none }  /* Its ten minutes are up. */

.rating .clean { width: 100%; height: 4.5rem; border: 2px solid var(--success); background: var(--success-soft); color: var(--success); font-size: 1.35rem; font-weight: 700 }
.rating .clean:hover { border-color: var(--go); background: var(--go); color: white }
.fault-buttons { display: grid; grid-template-columns: repeat(auto-fit, minmax(14rem, 1fr)); gap: .5rem }
.fault-buttons button { justify-content: space-between; height: auto; min-height: 3.5rem; text-align: start; white-space: normal }
.fault-buttons .badge { flex: none }

.rating .close { justify-self: start; align-self: start }

/* Arrivals */
.booking { display: flex; flex-flow: row wrap; align-items: start; gap: .75rem 1.5rem; max-width: none }
.booking > div { flex: 0 1 16rem }
.booking :is(input:not([type=checkbox]), button, label:has([type=checkbox])) { min-height: 3rem; font-size: 1.15rem }
.booking label:has([type=checkbox]) { align-items: center }
.booking > button { flex: 0 1 16rem; margin-inline-start: auto; font-weight: 700 }
.booking > .form-error { flex-basis: 100% }
@media (width < 40rem) { .booking > :is(div, button) { flex-grow: 1 } }
@media (width >= 40rem) { .booking > :is(button, div:has([type=checkbox])) { margin-top: 1.9rem } }
.on-site-now { display: grid; gap: .5rem; overflow-wrap: anywhere }
.on-site-now > * { margin: 0 }
.arrival, .missed { margin: .25rem 0 0; color: var(--muted-foreground); font-size: .85rem; overflow-wrap: anywhere }
.closings .card { display: grid; gap: .4rem; background: none; box-shadow: none }
.closings .card > * { margin: 0 }
.closings .closed { font-weight: 600 }
.on-site li { position: relative; display: grid; gap: .35rem; justify-content: stretch; overflow-wrap: anywhere }
.on-site li:hover { background: var(--secondary) }
.on-site li > p { --gap: .25rem .6rem; margin: 0 }
.on-site a { font-weight: 600 }
.on-site a::after { content: ""; position: absolute; inset: 0 }
.on-site :is(small, .time) { color: var(--muted-foreground) }
.on-site .overdue .time { color: inherit; font-weight: 700 }
.log :is(.start, .ending) { display: grid; gap: .15rem; overflow-wrap: anywhere }
.log td { padding-block: .5rem }
.log td small { color: var(--muted-foreground) }
.log .exception { font-weight: 600 }
@media (width < 40rem) { .log td { flex-basis: 100%; padding-block: 0 } }

/* Contests */
.mark > button { justify-self: start }
.thread { display: grid; gap: .5rem; padding-top: .75rem; border-top: 1px solid var(--border) }
.thread > * { margin: 0 }
.thread .status, .decided small { white-space: normal }
.said { margin: 0; padding: .6rem .8rem; border: 0; border-radius: var(--radius); background: var(--secondary); color: inherit }
.said small { color: var(--muted-foreground) }
.case form { max-width: none }
/* They stack where there isn't room for the widest badge in each. */
.outcomes { display: grid; grid-template-columns: repeat(auto-fit, minmax(min(100%, 12rem), 1fr)); gap: .75rem }
dialog .outcomes { grid-template-columns: repeat(auto-fit, minmax(11.5rem, 1fr)) }
.outcome { display: grid; align-content: start; gap: .25rem; padding: .6rem .8rem; border: 1px solid var(--border); border-radius: var(--radius) }
.outcome > * { margin: 0 }
.outcome small { color: var(--muted-foreground) }
.outcomes button { height: 2.75rem }
.holder { display: grid; gap: .25rem }
.holder > p { margin: 0; font-size: .9rem }
