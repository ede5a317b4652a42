# Reviews

## 2027-01-06, at 4ac7b8e
I called the released C library from callers that aren't committed. These found nothing wrong:
- 20,000 random zones against a flat map, for side, nearest boundary and arrival, in Sápmi, on the date line, at the equator and at both poles.
- 20,000 guarded rests and 5,000 walks through corridors, with stills and up to one wild fix.
- No zones, 5,000 zones, 20,000 corners, and the first and last times that are allowed.

I also tried one walk at many paces of fixes, with the demo firmware too, stills against repeated fixes, second pastures, and the limits below.

Unless it says otherwise, a case has the ticket's corridor, from 0 to 60 m east, for 9 km north and south. A position is in meters east, and an error is 10 m. An animal that *lies down* gives -400 at 0, 600 and 1,200 s.

### Bugs
**1. With frequent fixes, an animal that walks steadily to the railway is `resting`, and gets no warning.**
- Input: guard the corridor `keep_out`, with 1,800 s of notice. The animal walks east at 0.3 m/s, so its fix at t seconds is 0.3t - 2160. Give one every 30 s from 0 to 7,800 s, each with an error of 25 m.
- Right: an `arrival`, and `approaching` before it gets there at 7,200 s. It walks over 2 km in a straight line, which no error of 25 m explains, and the track isn't sparse. It covers 540 m within the notice, and marks need only be 130 m apart, so README.md's limit on slow walks doesn't apply. Given only every other fix, the watch does forecast an `arrival`, and gives `approaching` at 6,420 s.
- Seen: every forecast from 60 s until it gets there is `resting`, and no warning comes. The first news is `passed_through`, at 7,680 s. The same happens with a fix every 1 or 10 s, and at 0.15 m/s with errors of 10 m, 0.5 m/s with 50 m, or 1 m/s with 100 m. 30 s is the pace that README.md asks for while `is_checking`.

**2. Two pastures of the same size are refused as `no_inside`, if the second is drawn the other way round.**
- Input: one outline, in degrees north and east: (69, 23), (69, 23.1), (69, 23.2), (69.1, 23.2), (69.1, 23.3), (69, 23.3), (69, 23.2), (69, 23.1), (69.1, 23.1), (69.1, 23).
- Right: it's accepted, with both pastures inside. NOTES.md lets a seam lead to a second pasture, and asks only holes to run a certain way. `no_inside` is for less than a square meter, and each of these is about 44 km². With 23.31 in place of 23.3, or with the second pasture reversed, it's accepted and both are inside.
- Seen: `collar_Watch_new` fails with `no_inside`, so there's no watch.

### Gaps for the owner to decide
Each follows a rule that README.md or NOTES.md gives, and each could hurt a herder.
1. **One vague fix and then stills hide a crossing, and nothing asks for a fix.** It lies down, gives 200 at 1,800 s with an error of 100 m, and then stills for eight hours. Nothing is reported, and `is_checking` is off. If that fix is clear, `is_checking` is on, which is the open question in NOTES.md.
2. **Stills can lose a passage for good,** since they don't join the bank. With a corridor of 1.5 km each way, the fixes are -5800, -4000, -2200 and -400, 1,800 s apart from 0 s. Stills follow every 1,800 s until 34,200 s, and then fixes of 200 every 30 s from 34,800 s. Nothing is reported, and `is_checking` is off. With fixes of -400 in place of the stills, which is how the ticket takes them, `passed_through` comes at 34,860 s. README.md's limits on stills don't mention this.
3. **An animal that lies on the railway is never reported.** It lies down, and then gives 30 every five minutes for eight hours. It stays `outside`, with `is_checking` off. No fix is clear within a zone that's 70 m wide or less.
4. **Stills of a jump call off the warning for an animal on the railway.** After the six fixes of the ticket's case 2, it gives 30 at 3,600 s, a jump to -5000 at 3,630 s, and stills every 600 s from 4,200 s. `called_off` comes at 6,600 s. Firmware that takes a real fix when those stills say `is_checking` avoids it.
5. **A passage a kilometer from a corridor's end goes untold.** The animal walks over at 1 m/s from -1350, with a fix every five minutes. It's told 7.8 km north of the middle, and not 8 km.
6. **Two wild fixes, hours apart, make a false passage.** It lies down, follows the corridor at -10 to 7 km north at 1 m/s, and rests there, with a fix every ten minutes until 30,000 s. Those at 12,000 and 24,000 s are wild, at 200. Three fixes of -100 from 30,600 s, 30 s apart, give `passed_through`. It never crossed.
7. **A wild fix can complete a crossing.** With a zone from 0 to 5,000 m, it lies down, gives 60 at 1,800 and 1,830 s, and steps back out. A wild 500 at 1,890 s gives `entered`.
8. **Firmware that ignores `is_checking` can miss a passage.** It lies down, and then gives 200 every five minutes for eight hours, every other time with an error of 100 m. Nothing is reported.
9. **A guard whose `kind` is neither of the two aborts the firmware,** as a `kind` of 2 did. That's the C caller's duty, but a guard may come by radio, and a bad zone or notice is only refused.

The owner has already settled the wild third mark, so it isn't listed.

## 2027-01-06, a second look, at bb762b0
The code hasn't changed since the review above, so its bugs and gaps stand. I called the released C library from callers that aren't committed, and looked where that review didn't. These found nothing wrong:
- 3,000 runs of 300 calls on three nested zones and a corridor, mixing fixes, stills, wild dates, forgetting and both kinds of guard. The animal was never in an inner zone alone, and each zone's status was the same as in a watch of its own.
- 4,000 noisy walks over winding corridors, 5 to 400 m wide, at 0.2 to 10 m/s, with the demo firmware's sleeps and up to one wild fix. Each was told just once.
- 60,000 exact walks along or away from a guarded corridor, each with one wild fix. None was warned of.
- 18,000 seams to a hole, with other corners on the way back, up to 0.4 mm off. At 0.9 mm off, one of 6,000 was refused as `overlaps_itself`, which I don't count.
- A boundary that touches itself at 5,000 corners, which loads in 8 s.
- Eight threads with 32 KB stacks, each making 50,000 watches, and as many with bad, empty and no outlines. They agreed, and nothing leaked.

I also tried walks right along a seam's meridian, noisy walks toward and beside a corridor, and the gaps below. Cases use the corridor and the words of the review above. A pair in meters is east and north.

### Bugs
**1. A walk straight at the spot where a seam meets the boundary can miss that boundary, and get no warning.** It was seen only where the seam's longitude is written two ways, as 180 and -180 or as 0 and 360, and the fixes are exactly on it. So it would be rare in the field, but it's the first walk that a simulated receiver might try.
- Input: a zone round the pole, as a map tool draws it, in degrees north and east: (80, 0), (80, 90), (80, 180), (80, 270), (80, 360), (90, 360), (90, 0). Guard it `keep_out`, with 1,800 s of notice. Fix i, from 0 to 11, is at 300i s, 79.97 + 0.0025i degrees north and 0 east.
- Right: an `arrival` in 3,000 s at the third fix, falling to 300 s at the last, and `approaching` at 2,700 s. The animal walks straight into the zone, and SPEC.md and rule 6 in NOTES.md say that such a zone works like any other. Those are the answers with the last two corners left out, or with the fixes at 0.0000001 east, which is 2 mm away.
- Seen: all ten forecasts are `nothing_ahead`, the last of them 278 m short of the boundary, and no warning comes.
- On the date line, away from the pole: the zone is (69, 179.9), (69, 180), (69.1, 180), (69.1, -180), (69, -180), (69, -179.9), (69.1, -179.9), (69.1, 179.9), with the same guard. The fixes are at 68.97 + 0.0025i north and 180 east. Four of the ten arrivals are for the zone's far edge, such as 12,604 s at 3,000 s, where 600 s is right. No warning comes. At 179.9999999 east, all is right.

### Gaps for the owner to decide
Each follows a rule that README.md or NOTES.md gives, and each could send a herder out for nothing, or keep one at home.
1. **An animal that walks beside the railway, and never toward it, is warned of.** Guard the corridor `keep_out`, with 1,800 s of notice. The animal walks north at 1 m/s, with a fix every 30 s from 0 s. Its fixes repeat -200, -195, -200, -205, so they're well within their error. `approaching` comes at 390 s. With random errors of 10 m and the demo firmware's sleeps, all of 200 two-hour walks at -100 were warned of, and none at -200. With a fix every 30 s, all were even at -400. README.md says only that a warned animal may turn away.
2. **A receiver that's stuck on one wild position for 90 s makes a crossing, however far off that is.** Some receivers give (0, 0) when they have no lock. In a range 10 km square in Sápmi, the animal lies down. Four fixes at 0 north and 0 east follow, 30 s apart from 1,800 s. The last gives `left`, nearly 8,000 km away. Honest fixes from 1,920 s then give `entered`. It's the rule for a truck: the fix after a jump is never one.
3. **A narrow inlet turns a walk round a compact zone into a passage.** The zone is (0, 0), (200, 0), (200, -3000), (250, -3000), (250, 0), (5000, 0), (5000, -5000), (0, -5000), in meters. The animal is at (-100, -600) at 0, 600 and 1,200 s. It walks round the corner, and is at (1100, 100) at 3,300, 3,330 and 3,360 s. The last gives `passed_through`, since the way round goes down the inlet and back. Without the inlet, nothing is reported. A zone that leaves out a river or a road has this shape.
4. **A wild date on every second or third fix hides a crossing for as long as it goes on.** With a zone from 0 to 5,000 m, it lies down, and then gives 500 every five minutes for eight hours. Every third of those is dated three years ahead. No fix is refused, so the firmware has no sign that the clock is wrong, and nothing is reported. With every fourth, `entered` comes at 2,400 s.
5. **A seam that runs over a real edge is refused as `crosses_itself`,** although NOTES.md calls a seam no boundary. In meters: (0, 0), (0, 1000), (1000, 1000), (1000, 0), (0, 0), (2000, 500), (2000, 1500), (3000, 1500), (3000, 500), (2000, 500). That's two pastures joined at their first corners, which is the simplest way to make one outline of two. README.md doesn't say that a seam has to keep clear of the edges.
