@import "stet/look";

/* Slate and stone, so that green, amber and red are left to say how a driver stands. */
@palette { color: #2f5d7c; gray: warm }

:root { --font-size: 16px }

.shell > header { border-bottom: 3px solid #f2b01e }
.me { display: flex; align-items: center; gap: .5rem; color: inherit; text-decoration: none }
.short-form { max-width: 28rem }

/* Signing in */
.welcome { display: grid; min-height: 100dvh; grid-template-rows: auto 1fr }
.welcome > header {
  display: grid; place-content: center; justify-items: center; gap: .5rem; padding: 2.5rem 1.5rem;
  background: var(--background); color: var(--foreground); text-align: center;
  border-bottom: 10px solid;
  border-image: repeating-linear-gradient(-45deg, #f2b01e 0 14px, #1c1917 14px 28px) 10;
}
.welcome > header svg { width: 3.5rem; height: 3.5rem; color: #f2b01e }
.welcome .name { font-size: 2rem; font-weight: 700; line-height: 1.1 }
.welcome > main { width: min(100%, 26rem); margin: 0 auto auto; padding: 2.5rem 1rem }
.sign-in { width: 100%; max-width: 24rem; margin-inline: auto }
.signed-out { visibility: hidden }
.sign-in-again { width: 26rem; border: 0; background: none; box-shadow: none }
.sign-in-again[open] { display: grid; gap: 1rem }
.sign-in-again > .row { order: -1 }
.sign-in-again::backdrop { background: var(--background) }

/* The site's rules */
.plain-words { display: grid; gap: .5rem; margin: 0; padding-inline-start: 1.25rem; list-style: disc }
.rules-form { max-width: 38rem }
.fault-fields { display: grid; grid-template-columns: 1fr 5.5rem auto; gap: .5rem; align-items: start }
.fault-fields input { width: 100% }
.limits { display: grid; grid-template-columns: 1fr 1fr; gap: 1rem; align-items: end }
