@import "stet/look";

@palette { color: #4a6b2a; gray: warm }

:root { --font-heading: "Iowan Old Style", "Palatino Linotype", Charter, Georgia, serif }

.brand { font-family: var(--font-heading); line-height: 1.15; white-space: normal }
.account { flex-wrap: nowrap; color: inherit; text-decoration: none; line-height: 1.25 }
.account small { display: block; color: var(--muted-foreground) }
.stats { margin-bottom: .75rem }
.list small { white-space: normal }
.one-line { flex-wrap: nowrap }
.one-line input { flex: 1; min-width: 0 }
.person { min-width: 13rem }
.leaver { flex: 1 100%; flex-wrap: wrap; min-width: 0; justify-content: end }
.steps { display: grid; gap: .6rem }
.stops { display: grid; gap: 1rem; align-items: start; grid-template-columns: repeat(auto-fill, minmax(min(100%, 22rem), 1fr)) }
.columns { align-items: start }
.crop-name { font-size: 1.5rem; overflow-wrap: anywhere }

.signed-out { visibility: hidden }
.sign-in-again { width: 26rem; border: 0; background: none; box-shadow: none }
.sign-in-again[open] { display: grid; gap: 1rem }
.sign-in-again > .row { order: -1 }
.sign-in-again::backdrop { background: var(--background) }

/* Forms */
.interview { max-width: 52rem }
.interview blockquote { font-family: var(--font-heading); font-size: 1.1em }
.plot { --gap: .6rem; padding-top: .75rem; border-top: 1px solid var(--border) }
.field-grid { display: grid; gap: 1rem; grid-template-columns: repeat(auto-fit, minmax(14rem, 1fr)) }
.pair { display: grid; gap: .5rem; grid-template-columns: 1fr 9.5rem; align-items: start }
.pair input { width: 100%; min-width: 0 }

/* Each box has one color, wherever it's shown. */
.cell-few_small { --cell: light-dark(#a8321c, #f59a85) }
.cell-few_large { --cell: light-dark(#8a5a00, #eec16a) }
.cell-many_small { --cell: light-dark(#2b6387, #8fc4e6) }
.cell-many_large { --cell: light-dark(#3f6a26, #a5d185) }
.cell-no_longer_grown { --cell: var(--muted-foreground) }
[class*="cell-"] { --cell-tint: color-mix(in oklab, var(--cell) 10%, var(--card)) }
.cell-badge { color: var(--cell); background: var(--cell-tint); border: 1px solid color-mix(in oklab, var(--cell) 30%, transparent) }
.badges { display: inline-flex; flex-wrap: wrap; gap: .3rem }

/* Linking names */
.scrolling { max-height: 19rem; overflow-y: auto }
.link-dialog { width: 42rem }
.summary { display: grid; gap: .3rem; align-content: start; padding: .9rem 1rem; border-radius: var(--radius); background: var(--cell-tint) }
.summary p, .axis { margin: 0 }

/* The four boxes */
.boxes { display: grid; grid-template-columns: auto 1fr 1fr; gap: .6rem }
.axis { color: var(--muted-foreground); font-size: .85rem; font-weight: 500; text-align: center }
.axis.first { grid-column: 2 }
.axis.down { writing-mode: vertical-rl; rotate: 180deg }
.box { min-height: 14rem; min-width: 0; padding: 1rem 1.25rem; border-radius: var(--radius); border-top: 4px solid var(--cell); background: var(--cell-tint) }
.box header { display: flex; justify-content: space-between; margin-bottom: .6rem }
.box h2, .box-count { color: var(--cell) }
.box-count { font: 600 2rem/1 var(--font-heading) }
.box .list, .box li { border-color: color-mix(in oklab, var(--cell) 18%, transparent) }
.figures { display: grid; justify-items: end; gap: .25rem; white-space: nowrap }
.dots { display: flex; align-items: center; gap: 2px; height: .5rem; color: var(--cell) }
.dots i { width: 7px; height: 7px; border-radius: 50%; background: currentColor }
.variety-name a { color: inherit; font-weight: 600; text-decoration-color: var(--muted-foreground) }
.variety-name small { display: block; color: var(--muted-foreground); font-weight: 400 }

@media (max-width: 50rem) {
  .boxes { grid-template-columns: 1fr }
  .axis.across { display: none }
  .axis.down { writing-mode: horizontal-tb; rotate: none }
  .box { min-height: 0 }
}

/* The visitor's screen */
.welcome { display: grid; gap: 2rem 5rem; grid-template-columns: repeat(auto-fit, minmax(min(100%, 20rem), 1fr)); align-items: center; align-content: center; max-width: 66rem; min-height: 100dvh; margin-inline: auto; padding: 1.5rem }
.welcome h1 { font-size: clamp(1.9rem, 4vw, 2.6rem) }
.emblem { width: 3rem; height: 3rem; color: var(--primary-text) }
.legend { display: grid; grid-template-columns: 1fr 1fr; gap: .5rem }
.legend .box { min-height: 0; padding: .8rem 1rem }

@media (max-width: 50rem) {
  .legend { display: none }
}
