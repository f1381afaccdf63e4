# Who Cried Eagle

This is a web page on which you can watch trust being earned, abused and lost. 2,800 birds feed on a forest floor in fourteen mixed flocks, and alarms spread through them as colored rings. Every bird keeps its own score of how far to believe each species. Tits are honest, and babblers repeat what they hear. Drongos and shrikes warn of real danger too, but they also cry eagle at an empty sky, and snatch the insects that are dropped in the panic. You fly the eagle. Real attacks build trust, which makes lying pay, and if you stay away the liars wear theirs out.

## Run it

You need Stet, and a browser that has WebGPU. Run this in the project's folder, and open http://127.0.0.1:8080.

    stet run

1. The page follows Babbler 2646, which has a white arrow over it. Click "Start over", and press C straight away. A broken red ring spreads from a shrike, and the birds around it dive for the bushes. Broken rings are lies, and thin amber ones are the babblers' rumors.
2. Wait four seconds. The news below the forest begins "At your word, a shrike cried eagle", and says how many insects it stole.
3. Press F to hurry time, and wait two minutes. The table then shows that the forest trusts drongos less than 5%, and still trusts tits 70%.
4. Press F again, and then E to send the eagle. The news says "This time it's real", and afterward tells how many birds were taken, and how many of them had ignored an alarm.

## Controls

- **Hold and drag** to fly the eagle's shadow, or press E to send it on a raid. Letting go calls off a raid, even one that you sent while holding. Leaving the page or hiding its tab lets go, however the eagle was held, but a raid goes on if you weren't holding it.
- **Tap a bird** to follow it and read its mind. One that's too deep in a bush to be drawn can't be picked.
- **Press C** to cry eagle beside that bird, and Z to look at it closely. F hurries time, P pauses it, and S turns on the sound.
- **Use the wheel or a pinch** to zoom. Any screen can show the whole forest, between plain bands, where a tap or a hold counts as at the picture's nearest edge.
- **With just a keyboard,** tab to the forest. The arrows pick a bird, or fly the eagle while you hold the space bar, and + and - zoom.
- **Pick a voice** in the table to see which birds still believe it.
- **Two switches** let ignored drongos mimic other voices, and let the eagle hunt by itself.

## The forest's rules

The forest moves in ticks, 30 to a second. Every time here is the forest's, so a pause holds it up and hurrying shortens it. The first three rules are the brief's, in SPEC.md.

1. **A bird dives just when it sees the eagle, or the calls that it hears outweigh its doubt.**
   - A call weighs its loudness times the bird's trust in that voice, so neither silence nor a voice that it doesn't trust at all frightens it.
   - It hears each ring that reaches it once, except its own. A lie carries as far as a true alarm, and sounds just like one.
   - A thief hears nothing for the four seconds after its lie, unless the sight of the eagle scares it off.
   - Feeding birds see very little, sentinels see far, and frightened birds see farthest.
   - It darts to the nearest bush. One that's frightened again when it's about to come out dives afresh.
2. **Trust changes only through what that bird witnessed.** It starts at 70%, and doesn't heal with time.
   - An alarm that the bird heard is true if it sees the eagle within three seconds before or after, even if it was a lie. That earns the voice a quarter of the trust that's missing.
   - Otherwise it's false, even if the eagle was there, and costs a seventh of what's left. Another call in that voice starts the wait again, so a run of them costs just once.
   - A bird that sees its own insect snatched loses a third of its trust in the thief's species. So a mimic's false alarm is blamed on the voice, and its theft on the thief.
3. **Each dropped insect ends up in one beak or on the ground.** A diving or taken bird drops what it holds, and those dropped always equal those falling, snatched and landed. None can be snatched twice or after it lands, and none falls for more than three seconds. A thief's loot is just what went into its own beak.
4. **Only drongos and shrikes lie or steal,** and only drongos mimic. Any other alarm comes from a bird that sees the eagle, or from a babbler that believes the calls that it hears. A mimic changes its voice after any lie that wins it fewer than four insects, even if its flock believes it.
5. **The eagle takes the nearest bird that it can get at, and then none for half a second.**
   - It has to be low enough to be seen, whoever flies it. The bird has to be within 4 units of its shadow's center, not under a bush, and not behind a trunk. A tie goes to the lower number.
   - It strikes as soon as it can, as a tick begins, before the birds listen, look or move.
   - Each catch has one reason. The bird was *too slow* if calls had sent it diving before it saw the eagle. It *ignored an alarm* if it was staying out, with an alarm from an earlier tick still unjudged, when it saw the eagle or was taken. Any other was *unwarned*. A bird that has come out of cover starts afresh.
6. **A taken bird is gone.** Nothing about it changes again, and it never hears, calls or steals. It isn't drawn, picked or taken again, and the forest's trust is the mean of the living. Its rings spread on, and its loot stays counted as stolen.
7. **Sixty seconds after each catch, a newcomer of that species joins that flock.** So the living always number 2,800, less those taken, plus the newcomers. It comes from the bush that's nearest to the flock's middle, with the starting trust, nothing heard, its own doubt, and a number that no bird has had, from 2801 up. A new drongo or shrike lies as the others do.
8. **Crying eagle raises one lie at most,** not counting those of birds that were already slipping in among the feeders to tell one.
   - The request changes nothing until the next tick. Then, once the birds have moved, the nearest liar of your bird's flock calls from where it stands. That may be your bird itself, or one too far off for it to hear. A tie goes to the lower number.
   - A liar is passed over if it has been taken, is in cover or making for it, or is still after the insects of its last lie. One that's slipping in can be asked, and tells its lie early. Tits keep watch too, but are never asked.
   - While none can lie, the button is dimmed and C does nothing. A request that can't be met in its tick lapses.
   - From there on it's a lie like any other, in a mimic's voice if the caller has one. The caller then waits as usual before it lies unasked, but can be asked again at once.
   - While the forest is paused, the request waits, and several presses count as one. It's for the bird that you were following at the last of them, even if you pick another. "Start over" forgets it.

## What the page shows

The figures are beside the forest, or below it on an upright screen, and are exact whenever it's paused. Everything fits in 1280 by 720, and an upright tablet opens with most of the birds in view. On any touch screen from 568 by 320 up, held either way, the news and all six buttons show, and each button is at least 44 pixels both ways.

- **A bird's panel** shows its scores, and the calls that it's weighing against its doubt. While it "is hiding, on the word of others", those are the calls at their heaviest since it dived, and the panel says so. Every bird keeps that, whether or not you're following it. At other times they're the calls that still ring in its ears. The bar ends where the figure says, up to 100%.
- **A catch** is marked by a burst of feathers in that species' color. If it's the bird that you're following, its panel says why, and keeps its last scores until you pick another. The arrow goes, the camera stays, and E, C and the other keys work from where it was taken.
- **The news puts the eagle first.** A visit lasts for as long as the eagle is low enough to be seen. The news gives its toll so far, and counts as in cover only the hiding birds that are under a bush. For ten seconds afterward, it gives the toll and how many had ignored an alarm.
- **Otherwise the news tells of the last lie to end.** Yours begins "At your word", and for five seconds after it ends only a later lie of yours replaces it. Those seconds run on behind the eagle's news. A lie whose teller is taken has no outcome to tell.
- **The chart** follows the forest's trust, shades the eagle's visits, and has a dot for each catch.

## What's proved, and what's only tested

    stet prove
    stet test --scripts    # needs Python and Chromium, and takes about a quarter of an hour

These are proved of every tick, whatever you do, with or without mimics, and of newcomers too.

| Rule | Proved | Only tested |
|-|-|-|
| 1 | When a living bird dives, what a call weighs, who hears it, and that a lie sounds like a true alarm | That a ring is heard just once, that a thief listens again after four seconds, and how birds move |
| 2 | What alarms earn and cost, and that trust otherwise only falls, in a species that the bird saw steal | That a theft costs a third, and only of its victim's trust |
| 3 | All of it | |
| 4 | Who lies, steals and mimics, and why other alarms are raised | When a mimic changes its voice |
| 5 | Which birds can be taken, the half second's wait, and that the next catch comes as soon as it can | That the first does too, that the nearest bird is taken, and its reason |
| 6 | That it never changes, calls or steals, and that its rings and loot remain | That the picture, picking and the forest's trust leave it out |
| 7 | When it comes, its species, flock, mind and number, and the count of the living | Its bush, and that a new liar lies |
| 8 | One lie at most, only in the next tick, and that the flock has a lie if one of its liars can lie | The rest, such as which can lie, that the nearest answers, and that no request lengthens a thief's four seconds |

The controls and what the page shows are only tested, apart from two things that are proved of what it works out, before that's drawn:

- A panel never has a bird hiding on the word of others with calls below its doubt, or one of the forest's birds ignoring an alarm with calls above it. The two may round to the same percentage, and the panel's wording is only tested.
- The news never says that every alarm is false if, as it's written, the eagle is there or a true alarm's ring is still spreading.

The proofs take the code's word for the geometry: whether a ring reaches a bird, how loud it is there and when it fades, how far a bird sees or a beak reaches, how far apart things are, whether a trunk is in the way, and whether the eagle is low enough to see. They also take its word for the starting trust, the most that calls can add up to, and the three-second limits. All of those are only tested. The proofs don't rule out a crash, or a forest in which no bird ever calls unasked, steals or comes out of cover.

The tests are of three kinds:

- **A plain model,** in forest/audit.tests, works out each bird's trust, fear and heaviest calls, each catch, who lies, and which lie the news tells of. The forest has to match it at every tick, through lies, raids, mimicry, cries of eagle and random play.
- **Long runs** check the example above, that an attack restores worn trust, that mimics spoil the tits' name, and that a forest which believes less loses more birds.
- **Page tests** look for each thing in the picture, read the figures, and try the mouse, touch, keys, zooming out, a hidden tab, Back and Forward, and a lost GPU. They check the layout at 1280 by 720, on upright tablets, and on 176 sizes of touch screen.

The page has only been seen on a software GPU. The sound has been run, but nobody has listened to it.

## The code

In site/src, rules/ has one bird's mind and the insects' account, forest/ moves the birds and the eagle, picture/ has the shaders, and page/ has the controls and figures. Start with rules/mind.stet, and then `Forest.tick` in forest/forest.stet. Its claims go by the numbers of the rules above, and forest/witness.stet defines their words. A bird has a `number`, which the page shows, and a `slot` in the forest's list, which its newcomer takes over. The page's tests share driving.tests, and the end of site/style.css says what each screen gets.

The page uses Stet's look, data_table, gestures, icons, shortcuts and tooltips. It leaves out extra/zoomable, which would enlarge the canvas's pixels and take over the drag that flies the eagle. It also leaves out toasts, since the news changes every second or two and would pile up.
