# Reviews

## 2027-01-08, of 81332ef

Two bugs, both on the page. I found no breach of the brief's three rules, and no panic.

### Bugs

1. **The news sometimes never tells how your lie turned out, and gives another bird's haul in its place.**
   - Input: open the page, and press C after two seconds. In a page test, that's `wait(2020ms); tab.press("c")`. A shrike calls, its Lies go from 0 to 1, and it snatches 18 insects.
   - Right answer: four seconds later, "A shrike cried eagle, and stole 18 insects." The ticket says that "the news tells how it turned out". README.md lets the next lie cut that short, but here it never shows at all.
   - What it did: at that moment it said "A drongo cried eagle, and stole 22 insects", and it named no shrike in the ten seconds after the press. Pressed at 24 seconds (`wait(24020ms)`), your shrike gets 2 insects, and the news says "A shrike cried eagle, and stole 23 insects", which reads as a wrong count for the theft that you just watched.
   - How often: I tried a press at each of the first 120 seconds, each on a fresh copy of the forest, with no eagle. Of the 103 that raised a lie, 9 were never told of.
2. **On a small phone held sideways, the last buttons are cut off.**
   - Input: a touch screen of 568 by 320, as on the first iPhone SE, or of 592 by 336.
   - Right answer: all six buttons show. The ticket says that the new one "has to fit with the others on a phone", and README.md spoke of a phone held either way.
   - What it did: the row ends at 294 pixels, and the forest at 228 or 252. At 568, over a third of Pause is cut off, and "Hear the calls" is wholly hidden, with no way to scroll to it. At 592, two pixels of that button show. All six fit at 640 by 360, and upright at 320 by 568.

### For the owner to decide

- **Should your own lie's news stay long enough to read?** README.md says that the next lie to end replaces it, wherever that is. Of the 103 above, 44 showed for under a second, counting the 9 that never did.
- **Should a tit cry eagle when it's asked?** The ticket has the nearest *sentinel* call, and tits are sentinels. They're passed over, since only drongos and shrikes may lie. So C beside a tit that "is keeping watch" makes some other bird call.
- **Should a liar answer from too far off for your bird to hear it?** A liar's call carries 56 units. After two minutes alone, the nearest liar that could call was farther than that for 37 of the birds, and 99 units off at worst. That follows the ticket's rule, but it isn't "from close up".

### What I tried

- **The proved rules, as the page runs them.** The audit's model matched the page's forest at every tick of five minutes, with raids, a held eagle, mimics switched on and off, 416 asked lies, 25 catches and 18 newcomers.
- **Long and repeated use.** After sixteen minutes on the page with both switches on, the birds and the insects added up, and the figures still fit. Asking for a lie at every tick for two minutes broke nothing. All of 8,400 raids, from every flock over twenty minutes, ended within eight seconds.
- **Input, in Chromium.** C, Enter and Space held down, a double click, Caps Lock, C with the focus on a switch or the table, a drag off the forest, two mouse buttons at once, Space with the mouse, and 60 random steps.
- **The picture,** on the software GPU, of a lie from close up and of a raid, and the buttons at ten sizes of screen. I had no real GPU, and didn't hear the sound.
- **What's called proved.** In a scratch copy I made three slips at once, and all 214 claims were still proved: no shrike can be asked to lie, an answered request gives every other thief an extra tick, and the eagle takes nothing for its first nine hours. README.md now says that those parts of rules 5 and 8 are only tested.

## 2027-01-08, a second look, of 2120d43

Two more bugs, both on the page, and neither grave. I found no breach of the brief's three rules, and no panic. The code hasn't changed since the review above, so its bugs and questions still stand.

### Bugs

1. **A bird's panel sometimes shows it diving at calls that never reach its doubt.**
   - Input: open the page, touch nothing, and watch the panel of Babbler 2646 for 37 seconds. In a page test, that's `wait(36300ms)`.
   - Right answer: when the bird hides on the word of others, "Calls weigh" passes the mark. The panel itself says "It dives when calls pass the mark, its doubt of 31%", and this is the one place where a viewer can see the brief's first rule at work.
   - What it did: at 36 seconds the bird "is hiding, on the word of others", while "Calls weigh" goes 0%, 23%, 6%, 0%. At 10 seconds (`wait(10300ms)`), the same bird "is ignoring an alarm" that weighs 27%. So it's shown ignoring the heavier alarm and diving at the lighter. At 14 seconds it dives too, with 30% at most.
   - How often: in the forest's first minute alone, 738 of 11,463 dives would show like that, or one in sixteen, and by up to 16 points.
2. **If you leave the page while holding the eagle, it's still held when you come back.**
   - Input: in Chromium, come to the page from another. Hold the mouse on the forest, or tab to it and hold Space. Go Back, let go, and go Forward. Alt and the left arrow is Back, so a slip can do this while you fly with the keys.
   - Right answer: the eagle leaves, since nothing is held. README.md has it fly "while you hold" the space bar, and a viewer who means to stay away can't.
   - What it did: with no button down, the eagle stayed for the 30 seconds that I moved the mouse about. It took 2 more birds, and trust in drongos rose from 75% to 86%. A click on the forest ended that. After Space, a click didn't, but pressing Space again did.
   - I sent the input through Chromium's debugger, and not from a real mouse or keyboard. It only happens when the browser has kept the page, and doesn't load it afresh.

### For the owner to decide

- **Should a drongo that's still believed take up another voice?** The switch and README.md say that *ignored* drongos mimic. In fact any drongo does after a lie that wins it fewer than four insects, whatever the reason. In ten minutes with a raid every 50 seconds, drongos gave up their own voice 12 times. At 4 of those first borrowed calls, 197 or more of the flock's 200 still believed drongos. With no eagle and no cries of mine, that was at most 26.
- **Should a narrow screen be able to show the whole forest?** The picture is cropped to fill its space, and can't be zoomed out. Upright at 390 by 780, it shows 1,731 of the 2,800 birds. On a tablet of 768 by 1024 it shows 828, and the eagle's center is out of the picture for 99 of the first raid's 160 ticks.

### What I tried

- **The built site, in Chromium, for a long time.** After 106 minutes of the forest's time with both switches on, the birds and the insects added up, and the figures fit. Memory stayed level there, and over five real minutes on the software GPU with the draw calls skipped, running and paused.
- **The sound,** by measuring what reaches the output. It plays for a lie and a raid, peaked at 0.15 of full scale in a hurried raid, and is silent when paused or off. I still haven't heard it.
- **Touch and keys.** A pinch during a raid, a two-finger tap, a long press, turning the phone while holding, and a click that slips. Also the shortcuts with Ctrl, Alt and Meta, the order of Tab, and picking a voice by the keyboard.
- **The layout,** at 17 sizes as the news changes length, with a larger font, and in high contrast, where the bars and the doubt's mark vanish but the figures stay. I looked closely at a bird at the front of the forest on three sizes of phone.
- **The forest.** An eagle held at each of 2,347 places kept circling, and never stuck on a trunk. In ten minutes alone, every hidden bird was under a bush whenever I looked, which was each second. Of 177 catches, none was put down to ignoring an alarm that the bird had only heard in cover.
