<style>
:root { color-scheme: light dark; --faint: light-dark(#6b665e, #a5a097); --line: light-dark(#ddd6ca, #45413b) }
body { font: 17px/1.45 system-ui, sans-serif; max-width: 46rem; margin: 2rem auto; padding: 0 1rem; background: light-dark(#fcfaf6, #1d1b18) }
h1, h2 { font-family: Georgia, serif; font-weight: normal; margin-bottom: .3rem }
h3 { font-size: .9rem; color: var(--faint); border-bottom: 1px solid var(--line); margin: 1.4rem 0 .5rem }
nav a { margin-right: .5rem }
article { content-visibility: auto; contain-intrinsic-size: auto 30rem }
article p { margin: .3rem 0 .3rem 3.2rem; white-space: pre-wrap; overflow-wrap: anywhere }
time { float: left; margin: .2rem 0 0 -3.2rem; font-size: .8rem; color: var(--faint) }
b { color: light-dark(hsl(var(--hue) 65% 32%), hsl(var(--hue) 65% 72%)) }
.c0 { --hue: 210 } .c1 { --hue: 10 } .c2 { --hue: 140 } .c3 { --hue: 285 }
.c4 { --hue: 40 } .c5 { --hue: 180 } .c6 { --hue: 330 } .c7 { --hue: 85 }
i, .about { color: var(--faint); font-size: .9rem }
.about { margin: .2rem 0 }
aside { margin: 2.5rem 0; padding: .8rem 1rem; border: 2px dashed #c58b1f; border-radius: .5rem; background: #c58b1f1a }
img { display: block; max-width: min(100%, 24rem); max-height: 24rem; margin: .3rem 0; border-radius: .5rem }
</style>
