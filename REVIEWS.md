# Reviews

## 2027-01-07, at f883c4f
**I found no bug.**

### What I tried
- Going back after a space, with rolls, slides, held layer keys and canceled palms.
- 4,000 random sessions of three fingers, 300 calls each, in every kind of field. Reporting the text after each edit changed no edit, view or match. With all fingers up, nothing stayed pressed or due, a central tap gave the character that was drawn, and a space went back just in a field that asks.
- Entries and capitals with Greek, accents, emoji, repeats, CR LF, U+2028 and a no-break space. Extreme times, settings and coordinates.
- Speed. With 50,000 entries of 20 characters, the slowest touch took 1.2 ms, also with Chinese entries, a shared prefix, or 100,000 lines before the caret. It took 13 ms with entries of 200 characters, and 26 ms with a million entries.
- The demo, that its picture is well-formed, and README.md's example in a fresh project.

### For the owner to decide
Each of these follows README.md, NOTES.md or a ticket, but could hurt a user. I saw each on the demo's layout. The worst is first. In 1 to 3, the field goes back after a space and has capitals for words.

1. **A roll out of the space bar still gives symbols.** Tap 123, 1 and 2, and land on m's place before the space bar lifts. Then tap a, i and n. The text is "12 ?ain". This is NOTES.md's open question, and two fast thumbs will meet it often. In a field without capitals, a roll into shift's place is worse: it presses =/<, the field stays on the third layer, and the text is "12 …£×™".
2. **A canceled palm on a layer key loses the way back.** Tap 123, 1 and 2. A palm lands on ABC or =/<, the space bar is tapped, and the palm is canceled. The symbols show, and "main" gives the ticket's "12 ?@8!", though rule 13 promises the letters. So it does if the palm lands on ABC while the bar is down, and drifts 60 pixels to the right before it's canceled. If that palm stays still, the text is "12 Main".
3. **So does a space that overlaps a slide.** Tap 123 and 5, slide from =/< to €, and tap the space bar just before the slide lifts. "main" then gives "5€ ?@8!".
4. **A palm types if another finger lands before it's canceled.** A palm lands on enter, a is tapped, and the palm is canceled. The edits are enter and a, which could submit a form. Two palms, on ) and (, during a slide from 123 over $ to 5 give "$)" and no 5. A palm in the first 20 pixels of a slide along the bar types a space, and the caret doesn't move, though rule 6 says that such a slide never changes the text.
5. **An automatic capital shifts digits too.** On a layout whose 5 gives % under shift, with capitals for words and the entry 5 Ash Road, every character key starts dimmed, and a tap on 5 types %. Likewise, with a Turkish i that gives İ and the entries izmir and ordu, a tap 20 pixels to the right of the middle of i types O. Both fall short of rule 11.
6. **Shift out of habit gives a small letter.** With capitals for words, land on shift and then j, and lift shift first. Tap o. The text is "jo".
7. **A caret move that goes nowhere brings back a capital that was turned off.** In an empty field with capitals for words, tap shift, and slide 32 pixels to the left along the bar. The caller reports "", as it has to. Tap d and e. The text is "De". The keyboard's text was unknown in between, but the user's never changed, and rule 12 would suggest "de".
8. **A lost lift on shift can't be cleared from the keyboard** if the driver doesn't reuse that finger's number. Taps on a, b, shift and c then give "ABC", until the caller resets.
9. **Entries with combining accents stop matching.** With Zürich spelled as u and U+0308, r is dimmed after "zu", and no key continues the entry.

README.md also doesn't tell callers that the keyboard takes a backspace to remove a whole visible character, such as 👍🏽. A caller that removes one code point has to report the text afterward.
