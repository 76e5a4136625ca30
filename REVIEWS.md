# Reviews

## 2027-01-07, at f883c4f
**I found no bug.**

### What I tried
- Going back after a space, with rolls, slides, held layer keys and canceled palms.
- 4,000 random sessions of three fingers, 300 calls each, in every kind of field. Reporting the text after each edit changed no edit, view or match. With all fingers up, nothing stayed pressed or due, a central tap gave the character that was drawn, and a space went back just in a field that asks.
- Entries and capitals with Greek, accents, emoji, repeats, CR LF, U+2028 and a no-break space. Extreme times, settings and coordinates.
- Speed. With 50,000 entries of 20 characters, the slowest touch took 1.2 ms, also with Chinese entries, a shared prefix, or 100,000 lines before the caret. It took 13 ms with entries of 200 characters, and 26 ms with a million entries.
- The demo, that its picture is well-formed, and README.md's example in a fresh project.

### For the owner to decide
Each of these follows README.md, NOTES.md or a ticket, but could hurt a user. I saw each on the demo's layout. The worst is first. In 1 to 3, the field goes back after a space and has capitals for words.

1. **A roll out of the space bar still gives symbols.** Tap 123, 1 and 2, and land on m's place before the space bar lifts. Then tap a, i and n. The text is "12 ?ain". This is NOTES.md's open question, and two fast thumbs will meet it often. In a field without capitals, a roll into shift's place is worse: it presses =/<, the field stays on the third layer, and the text is "12 …£×™".
2. **A canceled palm on a layer key loses the way back.** Tap 123, 1 and 2. A palm lands on ABC or =/<, the space bar is tapped, and the palm is canceled. The symbols show, and "main" gives the ticket's "12 ?@8!", though rule 13 promises the letters. So it does if the palm lands on ABC while the bar is down, and drifts 60 pixels to the right before it's canceled. If that palm stays still, the text is "12 Main".
3. **So does a space that overlaps a slide.** Tap 123 and 5, slide from =/< to €, and tap the space bar just before the slide lifts. "main" then gives "5€ ?@8!".
4. **A palm types if another finger lands before it's canceled.** A palm lands on enter, a is tapped, and the palm is canceled. The edits are enter and a, which could submit a form. Two palms, on ) and (, during a slide from 123 over $ to 5 give "$)" and no 5. A palm in the first 20 pixels of a slide along the bar types a space, and the caret doesn't move, though rule 6 says that such a slide never changes the text.
5. **An automatic capital shifts digits too.** On a layout whose 5 gives % under shift, with capitals for words and the entry 5 Ash Road, every character key starts dimmed, and a tap on 5 types %. Likewise, with a Turkish i that gives İ and the entries izmir and ordu, a tap 20 pixels to the right of the middle of i types O. Both fall short of rule 11.
6. **Shift out of habit gives a small letter.** With capitals for words, land on shift and then j, and lift shift first. Tap o. The text is "jo".
7. **A caret move that goes nowhere brings back a capital that was turned off.** In an empty field with capitals for words, tap shift, and slide 32 pixels to the left along the bar. The caller reports "", as it has to. Tap d and e. The text is "De". The keyboard's text was unknown in between, but the user's never changed, and rule 12 would suggest "de".
8. **A lost lift on shift can't be cleared from the keyboard** if the driver doesn't reuse that finger's number. Taps on a, b, shift and c then give "ABC", until the caller resets.
9. **Entries with combining accents stop matching.** With Zürich spelled as u and U+0308, r is dimmed after "zu", and no key continues the entry.

README.md also doesn't tell callers that the keyboard takes a backspace to remove a whole visible character, such as 👍🏽. A caller that removes one code point has to report the text afterward.

## 2027-01-07, at 7a518bf
**I found one small bug.**

### Two fingers that hold shift leave it locked
- **Input.** On the demo's layout, in a plain field with shift off, touches are 40 ms apart. Finger 1 lands on shift, and then finger 2 does. Finger 3 taps a. Fingers 1 and 2 lift. Tap b and c.
- **Right answer.** "Abc", with shift off. NOTES.md says that a touch on shift is a hold once text has been typed under it, and that with several fingers on shift, text is shifted until the last one lifts. It lets the second tap of a double tap be held, but here neither touch was a tap.
- **What it did.** "ABC", and shift is locked. It does the same if finger 2 lifts first and then taps a, which is one hold and one tap. Both give "ABC" if the two landings are 340 ms apart, and "Abc" if they're 360 ms apart.

### What I tried
The first review mostly used the demo's layout, so I mostly used others.
- 3,200 random layouts, with uneven keys, gaps, several shift keys, keys of several code points and other `Settings`, and 200 touches of up to three fingers on each. Matches and dimming agreed with a model of my own. Moving the layout, the clock and the fingers' numbers changed nothing else. A tick did something at `next_deadline`, and nothing before it.
- Every pixel of three layouts, with pair counts and with entries. Each guess kept rule 4, and each dimmed letter gave way to the right one.
- Every cell of strips of 3 to 30 accents, from four spots on each key, with and without room above the keyboard. All could be reached.
- Backspace over flags, joined emoji, Hangul, Devanagari and Thai. A layer of 4,000 keys, and `stet release`.
- Speed with 50,000 entries. The slowest touch took 2 ms in Vietnamese, and 3 ms with 20,000 different first characters.

### For the owner to decide
These follow README.md, NOTES.md or a ticket, or aren't covered by them, but could hurt a user. The worst is first. They're on the demo's layout unless they say otherwise.

1. **A palm on backspace deletes text.** One that rests there for a second before it's canceled makes 11 backspaces. One that drifts 32 pixels along the space bar moves the caret. NOTES.md says that a canceled touch types nothing, and README.md's limits give neither case.
2. **A list makes names that aren't on it harder to type.** With the entries Bern and Basel, tap b, then 16 pixels to the left of the middle of r, which is well on that key, and then i and g. The text is "beig", and not "brig".
3. **Sliding off a key doesn't call it off.** Land on enter, slide off the keyboard and lift. Enter is typed.
4. **An automatic capital doesn't suit every layout.** With capitals for words, a key for ch and then a give "CHa". Georgian ა and ს give "Ას", though Georgian doesn't start words with capitals.
5. **Some entries dim every key.** After l, with the entry L’Isle, the ' key is dimmed, even on a layout that lists ’ as its accent. An entry that starts with a byte-order mark, as a file's first line can, is accepted, and typing its letters doesn't find it.
6. **A tick that comes ahead of queued touches can give an accent.** A finger lands 20 pixels to the right of the middle of e, and lifts 40 ms later and 16 pixels further right. If a stalled caller ticks at 450 ms before it passes on that lift, the text is "é". README.md says to tick on each frame, and not that waiting touches have to come first.
7. **A slide along the bar can't be taken back by returning.** Going 32 pixels to the left and back moves the caret by -1 and then 2.
8. **A canceled palm spoils a double tap.** Tap shift, let a palm land on the space bar and be canceled, and tap shift again within 350 ms. Shift is off, and not locked.
9. **A crowded strip can put an accent where it can't be picked directly.** With no room above the top row, and 12 accents on a q that's 58 pixels wide on a screen of 640, the middle of the last cell is in q's central area. Lifting there types q, unless the finger first goes out and comes back.
10. **The times depend on the layout.** With 26 keys of two letters that all start with a, and 50,000 entries that start with 15 a's, a touch took 8 ms, and the limit is 5. On a line of 10,000 a's, where README.md gives 0.4 ms, a touch took 4 ms if a has Vietnamese accents, and 50 ms if it has an emoji as an accent.
