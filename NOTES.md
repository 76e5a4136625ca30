# Notes

## Open questions about the spec
- A palm's landing on a layer key types a space, the palm stays still, and I tap another layer key before it's canceled. Should the cancel still go back? Such a cancel has never brought back any layer, so there's none for the starting layer to replace, and my tap's layer stays. Going back would follow rule 16 to the letter, but undo my tap.

## Rules that must always hold
1. If I tap the middle of a key, I get that key, however unlikely the letter.
2. My taps and slides come out once each, in the order that my fingers landed, whichever lifts first.
3. If I slide from a layer key to a symbol, I get the symbol once, and I'm back on the layer that I left, as rule 9 says. That holds even if a palm brushes a character, space or command key on the way.
4. Guessing only ever swaps a letter for a likelier one beside my finger. It never gives me a wrong digit, a backspace or an enter.
5. One tap on shift gives me one capital, or turns off one that's waiting, and locked shift stays on until I turn it off.
6. Sliding along the space bar moves the caret and never changes my text.
7. I only get an accent if I move to it, and every accent is on the screen where I can reach it.
8. Whatever I type while I hold shift is shifted, on any layer that has a shift key.
9. When I let go of a layer key that I held or slid from, and no other finger is down, I'm back on the layer that I left. If my touch overlapped an earlier hold that has lifted since, that's the layer that the earlier hold left.
10. If I tap the middle of a key, I get that key even when it's dimmed, so I can type something that isn't on the list.
11. While I'm typing an entry, its next letter is never dimmed, and a touch anywhere on that letter's key is never given to another.
12. An automatic capital never overrules what I did with shift.
13. In a field that asks to go back after a space, once I've tapped 123, a digit and the space bar, I have one space and I'm on the layer that the field started on.
14. In a field that doesn't ask, only my touches on layer keys ever change the layer.
15. An automatic capital never turns my digit into a symbol.
16. If only a palm kept my space from going back, its cancel takes me back.

## Other rules that a user would notice
- A key is chosen where the finger lands, since a quick thumb skids as it lifts. So a finger can't slide from one letter to another.
- A key's central area is the middle half of its width and of its height.
- An overlapped tap is typed as the next finger lands, so a resting thumb never holds up the other. A touch that the system cancels after that has already been typed.
- A touch that's out of every key's reach is ignored, and doesn't end another finger's press.
- A finger that lands while it's already down is taken to have lifted first, and meets the layer that its lift would have left. So if a slide's lift was lost, that finger's tap on the 1 that's still drawn types q.
- A finger that lands on a key ends the earlier finger's gesture as a lift would: it types the selected accent, and stops a caret slide or a repeat.
- Popups take no touches. A finger that lands on one gets the key beneath it.
- A canceled touch types nothing, and undoes its change of layer, unless it was only a tap and another finger has tapped a layer key since. A canceled touch on shift leaves shift as if it had never landed, whatever other fingers did, unless text was typed meanwhile. A key that's down when shift is canceled stays shifted.
- No letter is favored just after a backspace, whatever `set_context` says, so a wrong guess isn't made twice. None is after a caret move or a custom command either, until `set_context` is called. An empty field, any whitespace and enter all count as a space.
- Pair counts ignore case. Only a key that types a single letter takes part in guessing. While a key is shifted, it keeps its drawn edges if it gives anything but that letter or its capital, as when é gives 2, ß gives SS or ტ gives თ. So letters that only shift gives are never guessed at.
- Any text uses up one-time shift, even a space. Backspace, enter, caret moves and layer keys don't.
- Shift does nothing on a layer that has no shift key, and is still there afterward. But text on such a layer still makes a touch on shift a hold, so that touch neither turns on one-time shift nor unlocks shift.
- A touch on shift is a hold once text has been typed under it or an accent strip has opened, even if the tick for that strip is late. A key that's down when a hold lifts stays shifted. One that's down when a tap lifts follows the tap, and so do its popup and its accents.
- A hold on shift that only opened a strip leaves one-time shift, unless shift is locked. The accent uses it up, or the next text does if the accent is canceled.
- A double tap locks shift even if the second tap is held. A touch on shift only pairs with the one that landed just before it, and a third finger that rests on shift doesn't matter.
- With several fingers on shift, text is shifted until the last one lifts.
- While a finger is on shift, the view's `shift` is what its tap would leave. Once it's a hold, that's one-time shift, or locked.
- Two taps on shift don't lock it if another key comes between them, or if the first one unlocked it.
- A slide from a layer key starts once the finger has left the key, has moved more than a quarter of its shorter side, and is over a character or the space bar. If it then lifts anywhere else, even on enter, it types nothing and the layer is restored.
- A second finger that lands during a slide from a layer key gets its key by the layer that's drawn and the text so far, without the slide's symbol. But for rule 11, a dimmed letter keeps the touch if it would go on with an entry after that symbol. If the finger is canceled before it ends the slide, it's as if it had never landed.
- Until the slide ends, both keys are drawn as pressed, each with its usual popup, the slide's first. Both popups show one-time shift. If the slide then uses that up, the second key, its popup and its accents lose it, unless a finger is still on shift. It doesn't get it back if the slide's symbol makes a capital due.
- A slide that another finger has ended types the symbol that it was on, if any, and from then on its finger only holds the layer.
- A strip that's due ends a slide even if its tick is late, so the next touch returns the symbol, even a cancel. If the key then loses one-time shift, and only its capital has accents, no strip opens.
- A layer key that lifts without sliding while the next finger is still down was a tap, and its switch lasts. If another finger has already typed, by a tap or a slide, it was a hold.
- When a finger that held a layer key or slid from it lifts, the layer from before it landed comes back, whatever layer keys other fingers used meanwhile. So a slide from a second layer key goes back to the layer that the first finger is holding.
- If the first finger lifts while the second is still on its layer key or sliding, the second's layer keeps showing. If the second ends as a tap, its switch lasts. Otherwise its lift brings back the layer that the first finger's lift would have left.
- Taps on layer keys with nothing typed between them switch for good, however they overlap.
- A finger whose landing types a space gets its key, and that key's shift, by the layer that was drawn, and then the field goes back. That holds for the space's own finger too, if its lift was lost.
- A space doesn't go back if a finger is on a layer key as it's typed, even one whose landing types it. The held layer keeps showing, and that finger's tap, hold or slide ends as in any field if it lifts.
- Each space counts its own fingers on layer keys. If they're all canceled, the last one's way back is to the starting layer, even if more was typed meanwhile. If a later finger is still on a layer key, that finger's layer keeps showing, and it takes over the way back.
- A slide from a layer key to the space bar isn't a tap on the bar, so it ends on the layer that it left.
- An accent strip runs to the right of its key, and then to the left when it meets the screen's edge. Its selection follows the finger once that's outside the key's central area, and has moved sideways or up by more than a quarter of the key's shorter side.
- Turning back on the space bar takes a whole step, and the first step is twice as long as the rest. So a slide that returns to where it began leaves the caret one character the other way.
- A late tick repeats a key only once, and the next repeat counts from that tick. So ticks every 50 ms give a repeat every 100 ms, where ticks at `next_deadline` keep time.
- A key whose command is `:insert` types its text unshifted, and uses up one-time shift.
- `Key.row` makes a key for each code point, so an emoji of several, such as 👍🏽, needs a `Key` of its own.
- A line break is LF, CR, VT, FF, U+0085, U+2028 or U+2029. A hyphen is -, U+2010 or U+2011, and not a dash.
- A capital letter is one in Unicode's category Lu or Lt, so Ⅴ and Ⓐ aren't. An automatic capital does shift a digit whose shifted text is such a letter.
- A backspace in an empty text doesn't change it, and nor does an empty insert, so neither brings back an automatic capital.
- A tap on shift turns off an automatic capital as it lands. If the text then changes with the finger still there, as it does under a hold, a capital that's due is on when the finger lifts. A key that's down when a tap lifts still follows the tap.
- Only entries that are exactly the same are repeats, so Bern and BERN are two. A refused entry's position counts from 0, with repeats.
- Entries are compared a code point at a time, and a one-character accent is one code point. Accents ignore case too, so those that are listed for U count for u. Those that are listed for a text of several characters don't count.
- Dimming and matches go by the text so far, without a key that's still down.
