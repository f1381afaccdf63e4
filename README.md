# Who Cried Eagle

2,800 birds feed on a forest floor, in fourteen mixed flocks. Alarms spread through them as colored rings, and every bird keeps its own score of how far to believe each species. Tits are honest, and babblers repeat what they hear. Drongos and shrikes warn of real danger too, but they also cry eagle at an empty sky, and snatch the insects that are dropped in the panic. Their lies are the broken rings.

- **Hold and drag** to fly the eagle's shadow between the trunks, or press E to send it on a raid. Real attacks build trust, which makes lying pay.
- **Stay away** for a few minutes, and the liars wear theirs out. F hurries time, and P pauses it.
- **Tap a bird** to see its scores, and the calls that it's weighing against its doubt. Z follows it closely, and the wheel or a pinch zooms.
- **Pick a voice** in the table to see which birds still believe it.
- Switches let ignored drongos mimic other voices, and let the eagle hunt by itself. S turns on the sound.

It needs a browser that has WebGPU.

    stet run      # serves it at http://127.0.0.1:8080
    stet prove
    stet test     # takes a few minutes, as it draws on a software GPU

## Its rules

These are proved, of the whole-number state in site/src/rules.

1. **A bird dives only when it sees the eagle, or the calls that it hears outweigh its doubt,** and it always does then, unless it's already frightened. A call weighs its loudness times the bird's trust in that voice. So silence never frightens a bird, and nor do species that it doesn't trust at all.
2. **Trust changes only through what that bird witnessed.** It rises only when the bird has both heard that voice's alarm and seen the eagle. It falls only when the bird heard the alarm and saw no eagle, or saw that species steal.
3. **Each dropped insect ends up in one beak or on the ground.** Those dropped always equal those falling, snatched and landed. None can be snatched twice or after it lands, and none falls for more than three seconds.

The proofs cover what a bird does with what it's told, and the insects' account. The rest is only tested:

- **What each bird is told,** which depends on distance, on where it's looking and on trunks, and that a frightened bird really drops its insect and flies to a bush. forest/audit.tests watches every bird through 25 seconds of lies and an attack, and checks that each dive and change of trust had a cause.
- **The story:** that liars wear out their trust, that an attack restores it, and that mimics spoil the tits' name.
- **The picture and the page.** Tests look in the picture for the floor, trunks, bushes, each species, hiding birds, whole and broken rings, insects, the shadow and the arrow. They read the page's figures, and try the mouse, touch, keys and a lost GPU.

It has only been seen on a software GPU. The sound has been run, but nobody has listened to it.

## Where the brief was silent

- Trust starts at 70%, and doesn't heal with time. A true alarm earns a quarter of what's missing. A false one costs a seventh of what's left, and being robbed costs a third.
- A bird gives the eagle three seconds to appear. If it doesn't see it, it counts the alarm as false, even if it was true.
- Feeding birds see very little, sentinels see far, and frightened birds see farthest. A thief doesn't listen to the uproar that it has started.
- A mimic's false alarm is blamed on the voice, and its theft on the thief.
- The eagle is only a shadow, and catches nothing.

## The code

In site/src, rules/ has what's proved, forest/ moves the birds and the eagle, picture/ has the shaders, and page/ has the controls and figures. Start with rules/mind.stet and forest/forest.stet.

The page uses Stet's look, data_table, gestures, icons, shortcuts and tooltips. It leaves out extra/zoomable, which would enlarge the canvas's pixels and take over the drag that flies the eagle. It also leaves out toasts, since the news changes every second or two and would pile up.
