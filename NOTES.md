# Notes

## Rules that must always hold
1. If I tap the middle of a key, I get that key, however unlikely the letter, and even when it's dimmed. So I can type something that isn't on the list.
2. My taps and slides come out once each, in the order that my fingers landed, whichever lifts first.
3. Guessing only ever swaps a letter for a likelier one beside my finger. It never gives me a wrong digit, a backspace or an enter.
4. While I'm typing an entry, its next letter is never dimmed, and a touch anywhere on that letter's key is never given to another.
5. One tap on shift gives me one capital, or turns off one that's waiting, and locked shift stays on until I turn it off. Whatever I type while I hold shift is shifted, on any layer that has a shift key.
6. An automatic capital never overrules what I did with shift, and never turns my digit into a symbol.
7. I only get an accent if I move to it, and every accent is on the screen where I can reach it.
8. Sliding along the space bar moves the caret and never changes my text.
9. If I slide from a layer key to a symbol, I get the symbol once, even if a palm brushes a character, space or command key on the way. When I let go of a layer key that I held or slid from, and no other finger is down, I'm back on the layer that I left. If my touch overlapped an earlier hold that has lifted since, that's the layer that the earlier hold left.
10. In a field that asks to go back after a space, once I've tapped 123, a digit and the space bar, I have one space and I'm on the home layer, which is the one that the field started on. In any other field, only my touches on layer keys ever change the layer.
11. If only a palm kept my space from going back, its cancel takes me back. But if its landing typed the space, and it then stayed still with nothing typed under it, its cancel doesn't undo my later tap on a layer key.

## Other rules that a user would notice

### Touches
- A touch that's out of every key's reach is ignored, and doesn't end another finger's press.
- A finger that lands on a key ends the earlier finger's gesture as a lift would: it types the selected accent, and stops a caret slide or a repeat.
- A finger that lands while it's already down is taken to have lifted first, and meets the layer that its lift would have left. So if a slide's lift was lost, that finger's tap on the 1 that's still drawn types q.
- Popups take no touches. A finger that lands on one gets the key beneath it.
- An accent strip runs to the right of its key, and then to the left when it meets the screen's edge. Its selection follows the finger once that's outside the key's central area, and has moved sideways or up by more than a quarter of the key's shorter side.
- Turning back on the space bar takes a whole step, and the first step is twice as long as the rest. So a slide that returns to where it began leaves the caret one character the other way.
- A late tick repeats a key only once, and the next repeat counts from that tick. So ticks every 50 ms give a repeat every 100 ms, where ticks at `next_deadline` keep time.
- `Key.row` makes a key for each code point, so an emoji of several, such as 👍🏽, needs a `Key` of its own.

### Guesses
- No letter is favored after a caret move or a custom command, until `set_context` is called or more is typed. An empty field, any whitespace and enter all count as a space.
- Pair counts ignore case. Only a key that types a single letter takes part in guessing. While a key is shifted, it keeps its drawn edges if it gives anything but that letter or its capital, as when é gives 2, ß gives SS or ტ gives თ. So letters that only shift gives are never guessed at.

### Shift
- Any text uses up one-time shift, even a space, or that of a key whose command is `:insert`, which is never shifted. Backspace, enter, caret moves and layer keys don't.
- Shift does nothing on a layer that has no shift key, and is still there afterward.
- A touch on shift is a hold once text has been typed under it, on any layer, or an accent strip has opened, even if the tick for that strip is late. Unless shift is locked, a hold that only opened a strip leaves one-time shift. The accent uses that up, or the next text does if the accent is canceled.
- Text is shifted until the last finger leaves shift. A key that's still down then stays shifted after a hold or a cancel. After a tap it follows the tap, and so do its popup and its accents.
- While a finger is on shift, the view's `shift` is what its tap would leave. Once it's a hold, that's one-time shift, or locked.
- A touch on shift only makes a double tap with the one that landed just before it, and not if another key came between them or the first one unlocked shift. The second may be held, and a third finger that rests on shift doesn't matter.
- A canceled touch on shift leaves shift as if it had never landed, whatever other fingers did, unless text was typed meanwhile.

### Layer keys
- A touch on a layer key is a hold once its finger has slid, or another has made an edit, even by a slide. Otherwise it's a tap, and its switch lasts, even if it overlaps other taps on layer keys or a key that's still down.
- A hold goes back to the layer from before it landed, so a slide from a second layer key goes back to the layer that the first finger is holding. If the first finger leaves while the second is still on its layer key or sliding, the second's layer keeps showing. Unless the second ends as a tap, it then brings back the layer that the first would have left.
- A cancel undoes its finger's change of layer, unless that was only a tap and another finger has tapped a layer key since.

### Slides from a layer key
- A slide starts once the finger has left the key, has moved more than a quarter of its shorter side, and is over a character or the space bar. If it then lifts anywhere else, even on enter, it types nothing and the layer is restored.
- A second finger that lands during a slide gets its key by the layer that's drawn and the text so far, without the slide's symbol. But to keep rule 4, a dimmed letter keeps the touch if it would go on with an entry after that symbol.
- Until the slide ends, both keys are drawn as pressed, each with its usual popup, the slide's first. Both popups show one-time shift. If the slide then uses that up, the second key, its popup and its accents lose it, unless a finger is still on shift. It doesn't get it back if the slide's symbol makes a capital due.
- A slide that another finger has ended types the symbol that it was on, if any, and from then on its finger only holds the layer.
- A strip that's due ends a slide even if its tick is late, so the next touch returns the symbol, even a cancel. If the key then loses one-time shift, and only its capital has accents, no strip opens.

### Going back after a space
- A finger whose landing types a space gets that key's shift, like the key itself, by the layer that was drawn. That holds for the space's own finger too, if its lift was lost.
- A finger whose landing on a layer key types a space keeps it from going back, as one that was already there does.
- Each space counts its own fingers on layer keys. If they're all canceled, the last one's way back is to the home layer, even if more was typed meanwhile. A later finger on a layer key takes that way over, as it does any other.
- A slide from a layer key to the space bar isn't a tap on the bar, so it ends on the layer that it left.

### Capitals and entries
- A line break is LF, CR, VT, FF, U+0085, U+2028 or U+2029. A hyphen is -, U+2010 or U+2011, and not a dash.
- A capital letter is one in Unicode's category Lu or Lt, so Ⅴ and Ⓐ aren't. An automatic capital does shift a digit whose shifted text is such a letter.
- A backspace in an empty text doesn't change it, and nor does an empty insert, so neither brings back an automatic capital.
- A tap on shift turns off an automatic capital as it lands. If the text then changes with the finger still there, as it does under a hold, a capital that's due is on when the finger lifts.
- Only entries that are exactly the same are repeats, so Bern and BERN are two. A refused entry's position counts from 0, with repeats.
- Entries are compared a code point at a time, and a one-character accent is one code point. Accents ignore case too, so those that are listed for U count for u. Those that are listed for a text of several characters don't count.
- Dimming and matches go by the text so far, without a key that's still down.
