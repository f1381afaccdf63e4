# Reviews

## 2027-01-08, of 81332ef

Two bugs, both on the page. I found no breach of the brief's three rules, and no panic.

### Bugs

1. **The news sometimes never tells how your lie turned out, and gives another bird's haul in its place.**
   - Input: open the page, and press C after two seconds. In a page test, that's `wait(2020ms); tab.press("c")`. A shrike calls, its Lies go from 0 to 1, and it snatches 18 insects.
   - Right answer: four seconds later, "A shrike cried eagle, and stole 18 insects." The ticket says that "the news tells how it turned out". README.md lets the next lie cut that short, but here it never shows at all.
   - What it did: at that moment it said "A drongo cried eagle, and stole 22 insects", and it named no shrike in the ten seconds after the press. Pressed at 24 seconds (`wait(24020ms)`), your shrike gets 2 insects, and the news says "A shrike cried eagle, and stole 23 insects", which reads as a wrong count for the theft that you just watched.
   - How often: I tried a press at each of the first 120 seconds, each on a fresh copy of the forest, with no eagle. Of the 103 that raised a lie, 9 were never told of.
2. **On a small phone held sideways, the last buttons are cut off.**
   - Input: a touch screen of 568 by 320, as on the first iPhone SE, or of 592 by 336.
   - Right answer: all six buttons show. The ticket says that the new one "has to fit with the others on a phone", and README.md spoke of a phone held either way.
   - What it did: the row ends at 294 pixels, and the forest at 228 or 252. At 568, over a third of Pause is cut off, and "Hear the calls" is wholly hidden, with no way to scroll to it. At 592, two pixels of that button show. All six fit at 640 by 360, and upright at 320 by 568.

### For the owner to decide

- **Should your own lie's news stay long enough to read?** README.md says that the next lie to end replaces it, wherever that is. Of the 103 above, 44 showed for under a second, counting the 9 that never did.
- **Should a tit cry eagle when it's asked?** The ticket has the nearest *sentinel* call, and tits are sentinels. They're passed over, since only drongos and shrikes may lie. So C beside a tit that "is keeping watch" makes some other bird call.
- **Should a liar answer from too far off for your bird to hear it?** A liar's call carries 56 units. After two minutes alone, the nearest liar that could call was farther than that for 37 of the birds, and 99 units off at worst. That follows the ticket's rule, but it isn't "from close up".

### What I tried

- **The proved rules, as the page runs them.** The audit's model matched the page's forest at every tick of five minutes, with raids, a held eagle, mimics switched on and off, 416 asked lies, 25 catches and 18 newcomers.
- **Long and repeated use.** After sixteen minutes on the page with both switches on, the birds and the insects added up, and the figures still fit. Asking for a lie at every tick for two minutes broke nothing. All of 8,400 raids, from every flock over twenty minutes, ended within eight seconds.
- **Input, in Chromium.** C, Enter and Space held down, a double click, Caps Lock, C with the focus on a switch or the table, a drag off the forest, two mouse buttons at once, Space with the mouse, and 60 random steps.
- **The picture,** on the software GPU, of a lie from close up and of a raid, and the buttons at ten sizes of screen. I had no real GPU, and didn't hear the sound.
- **What's called proved.** In a scratch copy I made three slips at once, and all 214 claims were still proved: no shrike can be asked to lie, an answered request gives every other thief an extra tick, and the eagle takes nothing for its first nine hours. README.md now says that those parts of rules 5 and 8 are only tested.
