@import "stet/look";

@palette { color: #15703f; gray: warm }

:root { --radius: 0.75rem; --forest: #0d3b23; --cream: #f4f1e6; --sun: #f2b84b }

/* Signing in */
.doorway { display: grid; min-height: 100dvh; grid-template-rows: auto 1fr }
.doorway > aside { display: grid; gap: 1rem; align-content: center; padding: 2rem 1.5rem; background: var(--forest); color: var(--cream) }
.doorway > aside > svg { width: 3rem; height: 3rem; color: var(--sun) }
.doorway > aside strong { font-size: clamp(1.75rem, 4vw, 3.25rem); line-height: 1.1; letter-spacing: -0.02em }
.doorway > aside p { max-width: 28rem; font-size: 1.1rem; opacity: 0.85 }
.doorway > main { display: grid; gap: 1rem; align-content: center; width: 100%; max-width: 27rem; margin-inline: auto; padding: 1.5rem }
@media (min-width: 52rem) {
  .doorway { grid-template: 1fr / 1fr 1fr }
  .doorway > aside { padding: 4rem }
}
.sign-in { width: 100%; max-width: 24rem; margin-inline: auto }
.signed-out { visibility: hidden }
.sign-in-again { width: 26rem; border: 0; background: none; box-shadow: none }
.sign-in-again[open] { display: grid; gap: 1rem }
.sign-in-again > .row { order: -1 }
.sign-in-again::backdrop { background: var(--background) }

/* The frame */
.account, .account > a { flex-wrap: nowrap; min-width: 0; color: inherit; text-decoration: none }
.account .wide-only { overflow: hidden; text-overflow: ellipsis; white-space: nowrap }

/* Small parts */
main { overflow-wrap: break-word }
main.narrow { max-width: 40rem }
dialog { text-align: start }
.typed { white-space: pre-line }
.cards { display: grid; grid-template-columns: repeat(auto-fill, minmax(min(100%, 26rem), 1fr)); gap: 1rem }
.person { display: flex; align-items: center; gap: 0.75rem }
.halves { --column-width: 22rem }
.pasted { min-height: 8rem; max-height: 40vh }
.pair { display: grid; grid-template-columns: 1fr 1fr; gap: 1rem }
.two-lines { display: grid; min-width: 0 }
.two-lines > :first-child { font-weight: 600 }
.two-lines > small { color: var(--muted-foreground); font-weight: 400; white-space: normal }

/* Errands */
.errand { display: flex; flex-direction: column; gap: 0.75rem }
.card.errand > footer { margin-top: auto }
.errand .badge { flex: none }
.errand-form { max-width: 40rem }
.checklist-row { display: grid; grid-template-columns: 1fr auto; gap: 0.5rem; width: 100% }
.checklist-row input { width: 100% }

/* A tester's assignment */
.ticket { display: grid; gap: 0.5rem; padding: 1.5rem; border-radius: 1.25rem; background: var(--forest); color: var(--cream); overflow-wrap: anywhere }
:is(.ticket, .brief, .two-lines, .errand) > * { margin: 0 }
.ticket h1 { color: inherit }
.ticket svg, .ticket .eyebrow { color: var(--sun) }
.ticket dl { display: flex; flex-wrap: wrap; gap: 0.5rem 2.5rem; margin-top: 0.5rem; padding-top: 1rem; border-top: 1px dashed #fff5 }
.ticket dt { font-size: 0.8rem; color: inherit; opacity: 0.8 }
.ticket dd { margin: 0; font-size: 1.15rem; font-weight: 600 }
.ticket.centered { justify-items: center; gap: 0.75rem; padding-block: 2.5rem; text-align: center }
.ticket.centered > svg { width: 2.5rem; height: 2.5rem }
.place { display: flex; gap: 0.5rem }
.place svg { flex: none; margin-top: 0.2em }
.sunny { min-height: 3rem; margin-top: 0.5rem; padding-inline: 2rem; border: 0; background: var(--sun); color: var(--forest); font-size: 1rem; font-weight: 700 }
.eyebrow { color: var(--muted-foreground); font-size: 0.75rem; font-weight: 700; letter-spacing: 0.08em; text-transform: uppercase }
.tips small { white-space: normal }
.hand-back { width: 100% }
.brief { display: grid; gap: 0.35rem; margin-block: 1.5rem; font-size: 1rem }

/* Questions and answers */
.verdict-yes { --verdict: light-dark(#15703f, #6fd49a) }
.verdict-no { --verdict: light-dark(#b3261e, #ff9a90) }
.verdict-unsure { --verdict: var(--muted-foreground) }
.questionnaire { gap: 1.25rem; max-width: none }
.questionnaire legend { font-size: 1rem; font-weight: 600 }
.questionnaire > button { width: 100%; min-height: 3rem; font-size: 1rem }
.questionnaire > small { margin-top: -0.75rem; text-align: center }
.verdicts { display: grid; grid-template-columns: 1fr 1fr 1.5fr; gap: 0.5rem; width: 100% }
.verdicts label { display: flex; align-items: center; justify-content: center; min-height: 2.9rem; border: 1px solid var(--input); border-radius: var(--radius); background: var(--card); cursor: pointer }
.verdicts input { margin: 0 }
.verdicts input:checked { border-color: var(--verdict); background-color: var(--verdict) }
.verdicts label:has(:checked) { border-color: var(--verdict); box-shadow: 0 0 0 1px var(--verdict); background: color-mix(in srgb, var(--verdict) 10%, var(--card)); color: var(--verdict); font-weight: 600 }
:is(.visit, .problem) > header { display: flex; align-items: start; flex-wrap: nowrap; justify-content: space-between; gap: 1rem; margin: 0 }
.visit blockquote { padding-inline-start: 0.75rem; border-inline-start: 3px solid var(--border) }
:is(.visit, .problem) .badge { flex: none }
.answers { display: grid; gap: 0.4rem; margin: 0; padding: 0 }
.answers li { display: grid; grid-template-columns: auto 1fr auto; gap: 0.6rem; margin: 0 }
.answers svg { margin-top: 0.2em }
.answers :is(svg, b) { color: var(--verdict) }

/* Problems */
.stages { flex-wrap: wrap; row-gap: 0.25rem }
@media (max-width: 40rem) {
  .stages { display: grid; grid-template-columns: 1fr 1fr; gap: 0.5rem; border: 0; box-shadow: none }
  .stages > [role=tab] { justify-content: center; min-height: 2.75rem; margin: 0; padding: 0.25rem 0.5rem; border: 1px solid var(--input); border-radius: var(--radius); box-shadow: none; white-space: normal }
  .stages > [aria-selected=true] { border-color: var(--primary); background: var(--primary); color: var(--primary-foreground) }
}
.witnesses { display: grid; grid-template-columns: repeat(auto-fit, minmax(min(100%, 18rem), 1fr)); gap: 0.75rem; margin: 0; padding: 0 }
.witnesses li { display: grid; gap: 0.35rem; align-content: start; margin: 0; padding: 0.75rem 1rem; border-radius: var(--radius); background: color-mix(in srgb, var(--verdict) 7%, var(--card)); overflow-wrap: anywhere }
.witnesses svg { color: var(--verdict) }
.witnesses .awaited { place-content: center; border: 1px dashed var(--input); color: var(--muted-foreground); text-align: center }
.came-back { display: grid; gap: 0.5rem; overflow-wrap: anywhere }
.came-back > *, .problem > :is(p, .follow-up) { margin: 0 }

/* The overview */
.stats a { text-decoration: none }
.stats a:not(.danger), .two-lines > a { color: inherit }
.two-lines > a:not(:hover) { text-decoration: none }
.band-week { --band: light-dark(#15703f, #4cbb7f) }
.band-month { --band: light-dark(#8cc7a1, #2c6b47) }
.band-older { --band: var(--sun) }
.band-unchecked { --band: light-dark(#cfcac0, #5c584f) }
.bar { display: flex; gap: 3px; height: 1.5rem; overflow: hidden; border-radius: 0.5rem }
.bar > div { background: var(--band) }
.legend { display: flex; flex-wrap: wrap; gap: 0.4rem 1.75rem; padding: 0; list-style: none }
.legend li { margin: 0 }
.legend li::before { content: ""; display: inline-block; width: 0.7rem; height: 0.7rem; margin-inline-end: 0.5rem; border-radius: 3px; background: var(--band) }
.place-in-line { width: 1.5rem; color: var(--muted-foreground); font-size: 1.15rem; font-weight: 600; text-align: center }
:is(#open-visits, #often-shut, #came-back) .list { max-height: 22rem; overflow-y: auto }
#open-visits li > .row { justify-content: end }
