@import "stet/look";

@palette { color: #15703f; gray: warm }

:root { --radius: 0.75rem }

/* Signing in */
.doorway { display: grid; min-height: 100dvh; grid-template-rows: auto 1fr }
.doorway > aside { display: grid; gap: 1rem; align-content: center; padding: 2rem 1.5rem; background: #0d3b23; color: #f4f1e6 }
.doorway > aside > svg { width: 3rem; height: 3rem; color: #f2b84b }
.doorway > aside strong { font-size: clamp(1.75rem, 4vw, 3.25rem); line-height: 1.1; letter-spacing: -0.02em }
.doorway > aside p { max-width: 28rem; font-size: 1.1rem; opacity: 0.85 }
.doorway > main { display: grid; gap: 1rem; align-content: center; width: 100%; max-width: 27rem; margin-inline: auto; padding: 1.5rem }
@media (min-width: 52rem) {
  .doorway { grid-template: 1fr / 1fr 1fr }
  .doorway > aside { padding: 4rem }
}
.sign-in { width: 100%; max-width: 24rem; margin-inline: auto }
.signed-out { visibility: hidden }
.sign-in-again { width: 26rem; border: 0; background: none; box-shadow: none }
.sign-in-again[open] { display: grid; gap: 1rem }
.sign-in-again > .row { order: -1 }
.sign-in-again::backdrop { background: var(--background) }

/* The frame */
.account, .account > a { flex-wrap: nowrap; min-width: 0; color: inherit; text-decoration: none }
.account .wide-only { overflow: hidden; text-overflow: ellipsis; white-space: nowrap }

/* Small parts */
main { overflow-wrap: break-word }
.typed { white-space: pre-line }
.cards { display: grid; grid-template-columns: repeat(auto-fill, minmax(min(100%, 26rem), 1fr)); gap: 1rem }
.pair { display: grid; grid-template-columns: 1fr 1fr; gap: 1rem }
.two-lines { display: grid; min-width: 0 }
.two-lines > :first-child { font-weight: 600 }
.two-lines > small { color: var(--muted-foreground); font-weight: 400; white-space: normal }

/* Errands */
.errand { display: flex; flex-direction: column; gap: 0.75rem }
.errand > footer { margin-top: auto }
.errand-form { max-width: 40rem }
.checklist-row { display: grid; grid-template-columns: 1fr auto; gap: 0.5rem; width: 100% }
.checklist-row input { width: 100% }
