# Reviews

## 2027-01-06, at 4ac7b8e
I called the released C library from callers that aren't committed. These found nothing wrong:
- 20,000 random zones against a flat map, for side, nearest boundary and arrival, in Sápmi, on the date line, at the equator and at both poles.
- 20,000 guarded rests and 5,000 walks through corridors, with stills and up to one wild fix.
- No zones, 5,000 zones, 20,000 corners, and the first and last times that are allowed.

I also tried one walk at many paces of fixes, with the demo firmware too, stills against repeated fixes, second pastures, and the limits below.

Unless it says otherwise, a case has the ticket's corridor, from 0 to 60 m east, for 9 km north and south. A position is in meters east, and an error is 10 m. An animal that *lies down* gives -400 at 0, 600 and 1,200 s.

### Bugs
**1. With frequent fixes, an animal that walks steadily to the railway is `resting`, and gets no warning.**
- Input: guard the corridor `keep_out`, with 1,800 s of notice. The animal walks east at 0.3 m/s, so its fix at t seconds is 0.3t - 2160. Give one every 30 s from 0 to 7,800 s, each with an error of 25 m.
- Right: an `arrival`, and `approaching` before it gets there at 7,200 s. It walks over 2 km in a straight line, which no error of 25 m explains, and the track isn't sparse. It covers 540 m within the notice, and marks need only be 130 m apart, so README.md's limit on slow walks doesn't apply. Given only every other fix, the watch does forecast an `arrival`, and gives `approaching` at 6,420 s.
- Seen: every forecast from 60 s until it gets there is `resting`, and no warning comes. The first news is `passed_through`, at 7,680 s. The same happens with a fix every 1 or 10 s, and at 0.15 m/s with errors of 10 m, 0.5 m/s with 50 m, or 1 m/s with 100 m. 30 s is the pace that README.md asks for while `is_checking`.

**2. Two pastures of the same size are refused as `no_inside`, if the second is drawn the other way round.**
- Input: one outline, in degrees north and east: (69, 23), (69, 23.1), (69, 23.2), (69.1, 23.2), (69.1, 23.3), (69, 23.3), (69, 23.2), (69, 23.1), (69.1, 23.1), (69.1, 23).
- Right: it's accepted, with both pastures inside. NOTES.md lets a seam lead to a second pasture, and asks only holes to run a certain way. `no_inside` is for less than a square meter, and each of these is about 44 km². With 23.31 in place of 23.3, or with the second pasture reversed, it's accepted and both are inside.
- Seen: `collar_Watch_new` fails with `no_inside`, so there's no watch.

### Gaps for the owner to decide
Each follows a rule that README.md or NOTES.md gives, and each could hurt a herder.
1. **One vague fix and then stills hide a crossing, and nothing asks for a fix.** It lies down, gives 200 at 1,800 s with an error of 100 m, and then stills for eight hours. Nothing is reported, and `is_checking` is off. If that fix is clear, `is_checking` is on, which is the open question in NOTES.md.
2. **Stills can lose a passage for good,** since they don't join the bank. With a corridor of 1.5 km each way, the fixes are -5800, -4000, -2200 and -400, 1,800 s apart from 0 s. Stills follow every 1,800 s until 34,200 s, and then fixes of 200 every 30 s from 34,800 s. Nothing is reported, and `is_checking` is off. With fixes of -400 in place of the stills, which is how the ticket takes them, `passed_through` comes at 34,860 s. README.md's limits on stills don't mention this.
3. **An animal that lies on the railway is never reported.** It lies down, and then gives 30 every five minutes for eight hours. It stays `outside`, with `is_checking` off. No fix is clear within a zone that's 70 m wide or less.
4. **Stills of a jump call off the warning for an animal on the railway.** After the six fixes of the ticket's case 2, it gives 30 at 3,600 s, a jump to -5000 at 3,630 s, and stills every 600 s from 4,200 s. `called_off` comes at 6,600 s. Firmware that takes a real fix when those stills say `is_checking` avoids it.
5. **A passage a kilometer from a corridor's end goes untold.** The animal walks over at 1 m/s from -1350, with a fix every five minutes. It's told 7.8 km north of the middle, and not 8 km.
6. **Two wild fixes, hours apart, make a false passage.** It lies down, follows the corridor at -10 to 7 km north at 1 m/s, and rests there, with a fix every ten minutes until 30,000 s. Those at 12,000 and 24,000 s are wild, at 200. Three fixes of -100 from 30,600 s, 30 s apart, give `passed_through`. It never crossed.
7. **A wild fix can complete a crossing.** With a zone from 0 to 5,000 m, it lies down, gives 60 at 1,800 and 1,830 s, and steps back out. A wild 500 at 1,890 s gives `entered`.
8. **Firmware that ignores `is_checking` can miss a passage.** It lies down, and then gives 200 every five minutes for eight hours, every other time with an error of 100 m. Nothing is reported.
9. **A guard whose `kind` is neither of the two aborts the firmware,** as a `kind` of 2 did. That's the C caller's duty, but a guard may come by radio, and a bad zone or notice is only refused.

The owner has already settled the wild third mark, so it isn't listed.
