# Who Cried Eagle

2,800 birds feed on a forest floor, in fourteen mixed flocks. Alarms spread through them as colored rings, and every bird keeps its own score of how far to believe each species. Tits are honest, and babblers repeat what they hear. Drongos and shrikes warn of real danger too, but they also cry eagle at an empty sky, and snatch the insects that are dropped in the panic. Their lies are the broken rings, and the babblers' rumors are the thin amber ones.

- **Hold and drag** to fly the eagle's shadow between the trunks, or press E to send it on a raid. It takes the birds that it finds in the open. Real attacks build trust, which makes lying pay.
- **Stay away** for a few minutes, and the liars wear theirs out. Then send the eagle, and see how many ignore the alarm. F hurries time, and P pauses it.
- **Tap a bird** to see its scores, and the calls that it's weighing against its doubt. Z follows it closely, and the wheel or a pinch zooms. A bird that's too deep in a bush to be drawn can't be picked.
- **Zoom out** to see the whole forest on any screen, between plain bands. A tap or a hold in a band counts as at the picture's nearest edge. On an upright screen, the forest is above the figures.
- **Cry eagle,** or press C, to have the drongo or shrike that's nearest to that bird lie at once, and watch the panic and the theft from close up.
- **With just a keyboard,** tab to the forest. The arrows pick a bird, or fly the eagle while you hold the space bar, and + and - zoom.
- **Pick a voice** in the table to see which birds still believe it.
- Switches let ignored drongos mimic other voices, and let the eagle hunt by itself. S turns on the sound.

It needs a browser that has WebGPU.

    stet run               # serves it at http://127.0.0.1:8080
    stet prove
    stet test --scripts    # takes some minutes, as it draws on a software GPU

## One bird's mind

While a bird "is hiding, on the word of others", "Calls weigh" shows the calls at the heaviest that it has weighed them since it dived, and the panel says so. Every bird keeps that, whether or not you're following it. One that's frightened again when it's about to come out dives afresh. At other times, the panel shows the calls that still ring in its ears. The bar always ends where the figure says, up to 100%.

## When the eagle strikes

All of these times are the forest's, so a pause holds them up and hurrying shortens them.

- **The strike.** While the eagle is low enough to be seen, whoever flies it, it takes the nearest bird that's within 4 units of its shadow's center, not under a bush, and not behind a trunk. A tie goes to the lower number, as the page shows it. It then takes none for half a second. It strikes as a tick begins, before the birds listen, look or move. A burst of feathers in that species' color marks the place.
- **A taken bird is gone.** It isn't drawn or picked, and never again hears, calls, steals or changes its trust. The forest's trust is the mean of the living. Its rings spread on, its loot stays counted as stolen, and any insect that it still holds is dropped.
- **Each has one reason.** It was *too slow* if calls had sent it diving before it saw the eagle. It *ignored an alarm* if it was staying out, with an alarm from an earlier tick still unjudged, when it saw the eagle or was taken. Any other was *unwarned*. A bird that has come out of cover starts afresh.
- **Newcomers.** Sixty seconds after each catch, a bird of the same species joins that flock, from the bush that's nearest to the flock's middle. It trusts every voice 70%, has heard nothing, and has its own doubt and its own number, from 2801 up. A new drongo or shrike lies as the others do.
- **The news** gives a visit's toll so far, and counts as in cover only the hiding birds that are under a bush. A visit lasts for as long as the eagle is low enough to be seen. For ten seconds after it, the news gives the toll and how many had ignored an alarm, and tells of no lie.
- **The chart** shades the eagle's visits, and has a dot for each catch.
- **If the bird that you're following is taken,** its panel says why, and keeps its last scores until you pick another. The arrow goes, the camera stays, and E and the keys work from where it was taken.

## When you cry eagle

- **Who calls.** In the next tick, once the birds have moved, the sentinel of your bird's flock that's nearest to it raises a false alarm from where it stands. That may be your bird itself. The nearest liar answers even if your bird is too far off to hear it. A tie goes to the lower number, as the page shows it.
- **Who is passed over.** One that has been taken, is in cover or making for it, or is still after the insects of its last lie. So is every tit, although tits keep watch too, since only drongos and shrikes ever lie. One that's already slipping in among the feeders can be asked, and then tells its lie early.
- **While none can,** the button is dimmed and C does nothing. A request that can't be met in its tick lapses.
- **From there on it's a lie like any other,** in a mimic's voice if the caller has one. The caller then waits as usual before it lies unasked, but can be asked again at once.
- **The news** tells how it turned out, beginning "At your word", for five seconds of the forest's time after it ends, and then until another lie ends. A later lie of yours replaces it on ending. The eagle's news comes first, and the five seconds run on behind it. A lie whose teller is taken has no outcome to tell.
- **While the forest is paused,** the request waits, and several presses count as one. It's for the bird that you were following at the last of them, even if you pick another. Start over forgets it.
- **If your bird has been taken,** the caller is the one of its flock that's nearest to where that happened.

## Its rules

The forest moves in ticks, 30 to a second. These rules are proved of every tick, except for the parts that say otherwise. They hold wherever the eagle flies, whenever you cry eagle, with or without mimics, and of newcomers too. The first two are about living birds.

1. **A bird dives only when it sees the eagle, or the calls that it hears outweigh its doubt,** and it always dives then. A call weighs its loudness times the bird's trust in that voice, so silence never frightens a bird, and nor does a voice that it doesn't trust at all. It hears every ring that reaches it, except its own, and a thief hears none while it's after insects. A lie carries as far as a true alarm and sounds just like one, whether or not you asked for it.
2. **Trust changes only through what that bird witnessed.** It rises only when the bird has both heard that voice's alarm and seen the eagle. It falls only when the bird heard the alarm and saw no eagle, or saw one of that species snatch an insect. A true alarm earns a quarter of the trust that's missing, and a false one costs a seventh of what's left.
3. **Each dropped insect ends up in one beak or on the ground.** A diving or taken bird drops what it holds, and those dropped always equal those falling, snatched and landed. None can be snatched twice or after it lands, and none falls for more than three seconds. A thief's loot is just what went into its own beak.
4. **Only drongos and shrikes lie or steal,** and only drongos mimic. Any other alarm comes from a bird that sees the eagle, or from a babbler that believes the calls that it hears.
5. **A bird is taken only by an eagle that's there and within 4 units,** and never under a bush or behind a trunk. After a catch, the eagle takes none for half a second, and then takes one as soon as it can. That it makes its first catch as soon as it can is only tested.
6. **No bird is taken twice.** Once it's taken, nothing about it changes, it doesn't call or steal, and its loot stays counted. Sixty seconds later, a bird of its species and flock replaces it, with the starting trust, nothing heard, and a number that no bird has had.
7. **The living always number 2,800, less those taken, plus the newcomers.**
8. **A request to cry eagle raises one lie at most,** not counting those of birds that were already slipping in to tell one. It changes nothing until the next tick, and is gone after that. If one of that flock's liars can lie in that tick, the flock has a lie. Two parts are only tested: that a drongo or shrike can lie whenever it's alive, not hiding and done with its last lie, and that no request gives a thief more than its four seconds.

Two things are proved of what the page works out, though only tests check that it's then shown:

- A panel never has a bird hiding on the word of others with calls below its doubt, or one of the forest's birds ignoring an alarm with calls above it. The two may round to the same percentage.
- The news never says that every alarm is false if, as it's written, the eagle is there or a true alarm's ring is still spreading.

The proofs take the code's word for the geometry: whether a ring reaches a bird, how loud it is there and when it fades, how far a bird sees or a beak reaches, how far apart things are, whether a trunk is in the way, and whether the eagle is low enough to see. They also take its word for the starting trust, the most that calls can add up to, and the three-second limits. They don't rule out a crash, or a forest in which no bird ever calls unasked, steals or comes out of cover.

These are only tested:

- **That geometry, those figures, and the birds' movements.** That includes that a ring is heard just once, that a frightened bird darts to the nearest bush, that a thief listens again after four seconds, and that a theft costs a third of its victim's trust and nobody else's. A plain model, in forest/audit.tests, works out each bird's trust, fear and heaviest calls, each catch, who lies, and which lie the news tells of, and the forest has to match it exactly at every tick. It follows the page's forest through lies and an attack, and smaller ones through mimicry, raids, cries of eagle and random play.
- **That the nearest bird is the one taken, and the reason that it's given.** Also that a newcomer comes from the nearest bush, that a new liar lies, and that the forest's trust leaves out the taken.
- **That the nearest liar is the one that answers your request,** and that a press of the button or the key makes just one request. Also that a forest in which you never cry eagle runs as it did before you could: ten minutes alone end with the same figures.
- **The story:** that liars wear out their trust, that an attack restores it, that mimics spoil the tits' name, and that a forest which believes less loses more birds. One raid from each of the page's fourteen flocks takes 46 birds at the start, 71 after ten minutes alone, and 107 after ten with mimics. Of those, 0, 24 and 65 had ignored an alarm.
- **The picture and the page.** Tests look in the picture for the floor, trunks, bushes, each species, hiding birds, whole and broken rings, insects, the shadow, feathers and the arrow. They read the page's figures, which have to be exact whenever it's paused, try the mouse, touch, keys, a hidden tab and a lost GPU, and check that the figures and switches fit in 1280 by 720. They zoom out on a tablet, a phone and a wide window, and check that an upright tablet opens with most of the birds in view. They check that the six buttons and the news fit in 1280 by 720 too, and on 176 sizes of touch screen from 568 by 320 up, held either way, where each button is at least 44 pixels both ways.
- **Going Back and Forward** with the eagle held, which test/back_and_forward.py tries on the built site. It needs Python and Chromium.

It has only been seen on a software GPU. The sound has been run, but nobody has listened to it.

## Where the brief was silent

- Trust starts at 70%, and doesn't heal with time. A true alarm earns a quarter of what's missing. A false one costs a seventh of what's left, and being robbed costs a third.
- A bird gives the eagle three seconds to appear. If it doesn't see it, it counts the alarm as false, so a true alarm can cost trust. Another call in that voice starts the wait again, so a run of them costs just once. An alarm that comes within three seconds after it saw the eagle counts as true, even if it was a lie.
- Feeding birds see very little, sentinels see far, and frightened birds see farthest. A thief is deaf to alarms for the four seconds after its lie, unless the sight of the eagle scares it off.
- A mimic changes its voice after any lie that wins it fewer than four insects, even if its flock believes it.
- A mimic's false alarm is blamed on the voice, and its theft on the thief. Only the bird that dropped the insect resents a theft.
- Letting go of the eagle calls off a raid, even one that was sent while you held it. Leaving the page, or hiding its tab, lets go of it, however it was held. A raid goes on if you weren't holding it.

## The code

In site/src, rules/ has one bird's mind and the insects' account, forest/ moves the birds and the eagle, picture/ has the shaders, and page/ has the controls and figures. Start with rules/mind.stet, and then `Forest.tick` in forest/forest.stet, whose claims use the words that forest/witness.stet defines. A bird has a `number`, which the page shows and no other bird ever has, and a `slot` in the forest's list, which its newcomer takes over.

The page uses Stet's look, data_table, gestures, icons, shortcuts and tooltips. It leaves out extra/zoomable, which would enlarge the canvas's pixels and take over the drag that flies the eagle. It also leaves out toasts, since the news changes every second or two and would pile up.
