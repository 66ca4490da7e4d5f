@import "stet/look";

@palette { color: #4a6b2a; gray: warm }

:root { --font-heading: "Iowan Old Style", "Palatino Linotype", Charter, Georgia, serif }

.brand { font-family: var(--font-heading); line-height: 1.15; white-space: normal }
.account { flex-wrap: nowrap; color: inherit; text-decoration: none; line-height: 1.25 }
.account small { display: block; color: var(--muted-foreground) }
.columns { align-items: start }

.signed-out { visibility: hidden }
.sign-in-again { width: 26rem; border: 0; background: none; box-shadow: none }
.sign-in-again[open] { display: grid; gap: 1rem }
.sign-in-again > .row { order: -1 }
.sign-in-again::backdrop { background: var(--background) }

/* Forms */
.interview { max-width: 52rem }
.interview blockquote { font-family: var(--font-heading); font-size: 1.1em }
.plot { --gap: .6rem; padding-top: .75rem; border-top: 1px solid var(--border) }
.field-grid { display: grid; gap: 1rem; grid-template-columns: repeat(auto-fit, minmax(14rem, 1fr)) }
.pair { display: grid; gap: .5rem; grid-template-columns: 1fr 9.5rem; align-items: start }
.pair input { width: 100%; min-width: 0 }

/* Each box has one color, wherever it's shown. */
.cell-few_small { --cell: light-dark(#a8321c, #f59a85) }
.cell-few_large { --cell: light-dark(#8a5a00, #eec16a) }
.cell-many_small { --cell: light-dark(#2b6387, #8fc4e6) }
.cell-many_large { --cell: light-dark(#3f6a26, #a5d185) }
[class*="cell-"] { --cell-tint: color-mix(in oklab, var(--cell) 10%, var(--card)) }
.cell-badge { color: var(--cell); background: var(--cell-tint); border: 1px solid color-mix(in oklab, var(--cell) 30%, transparent) }

/* Linking names */
.scrolling { max-height: 19rem; overflow-y: auto }
.link-dialog { width: 42rem }
.summary { display: grid; gap: .3rem; align-content: start; padding: .9rem 1rem; border-radius: var(--radius); background: var(--cell-tint) }
