# Notes

## Open questions about the spec
- **Is "a touch" where the finger lands, or where it lifts?** We take where it lands, since a quick thumb skids as it lifts. So a finger can't slide from one letter to another.
- **How large is a key's central area?** We take the middle half of its width and of its height.
- **When does an overlapped tap come out?** We type it as the next finger lands, so a resting thumb never holds up the other. The cost is that a touch which the system cancels after that has already been typed.
- **Which layer does a second finger meet during a slide from a layer key?** We take the one that's drawn, which is the symbols. The earlier layer comes back when the sliding finger lifts.

## Rules that must always hold
1. If I tap the middle of a key, I get that key, however unlikely the letter.
2. My taps come out once each, in the order that my fingers landed, whichever lifts first.
3. If I slide from a layer key to a symbol, I get the symbol once, and I'm back on the layer that I left.
4. Guessing only ever swaps a letter for a likelier one beside my finger. It never gives me a wrong digit, a backspace or an enter.
5. One tap on shift gives me one capital, and locked shift stays on until I turn it off.
6. Sliding along the space bar moves the caret and never changes my text.
7. I only get an accent if I move to it, and every accent is on the screen where I can reach it.
