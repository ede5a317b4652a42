# Notes

## Rules that must always hold
1. Nobody is sent out for an animal that is dozing beside a boundary. Dozing beside or within a corridor makes no passage.
2. Nobody is sent out for one wild fix. It makes no crossing, and no passage.
3. A real crossing is reported promptly, and so is a trip right through a corridor.
4. Each is reported only once. Such a trip is told as a passage, or as entered and left, never both.
5. An animal in a zone is also in every zone that surrounds that one.
6. The same ground gets the same answers anywhere on the globe, even across the date line or around a pole, and with or without a seam that's allowed.
7. A track that is too sparse gets no prediction, and the library says so.
8. Frequent fixes don't hide a steady walk.
9. An animal that stays put for the whole notice gets no warning, even with one wild fix.
10. No second warning comes for a zone while its first stands.
11. A guard never changes which crossings and passages the same fixes give.
12. A refused still changes nothing.
13. A still never counts toward a crossing or a passage.
14. A collar that takes a real fix whenever it's asked never sleeps on a vague fix that could hide a crossing, or on one that the fix before doesn't bear out.

## Other rules
README.md defines the terms.

### Fixes and crossings
- A fix dated the same as the last one, or no later than the one before that, is refused as stale.
- A fix dated between the last two is taken, since the last one's date was probably wild. It's never a jump. Unconfirmed evidence is then dropped.
- An animal on a fast truck is reported only if its fixes come at least once a minute.
- Unclear fixes on the new side start the count for a crossing over, if they part two clear ones by over two minutes. So a collar that ignores `is_checking`, and takes a fix every five minutes, reports nothing for as long as every other fix is unclear.
- A wild fix may be the last of the three that confirm a crossing or a passage, if no silence came before it. So an animal that really crossed, and stepped back before the next fix, can be reported as having crossed.
- A fix's distance to a boundary is rounded to the millimeter, and a fix right on the boundary counts as outside.

### Outlines
- A seam may come back up to a millimeter off the way that it went.
- An outline that goes twice round some ground, or twice the same way along an edge, is refused.
- A zone is refused as having no inside if it's less than a square meter in all, or within a square kilometer of half the globe. Its pastures add up toward that square meter, whichever way round each runs.

### Passages
- A line between two spots is a great circle, and meets the boundary wherever it comes within a millimeter of it. One that only touches corners or follows edges doesn't run through the zone.
- The way round takes the shorter way along the boundary, and may go through a corner where that touches itself. So there's no way round from a hole, unless it touches the outer edge. Lengths are compared to the millimeter.
- A bank never grows old, counts even if its own fixes are on both sides, and is kept when the clock goes back or fixes are forgotten.

### Forecasts
- A forecast runs from the latest fix along a great circle, to the boundary itself, which it meets at any corner that it passes within a millimeter. The crossing is confirmed later than that. If that fix is vaguer than those before it, it's first moved toward their line, by up to the difference in their margins.
- A slow walk is measured from the sharpest of the last eight fixes back to an older one, by the mean of their margins. It has to cover over three margins, or three for each half hour if a long wait makes it span more, up to three hours. Four in five of the fixes since have to be within their margins of a steady walk between the two. It's over once the fixes have kept to one spot for as long as it would take to cover two margins.
- Stills count as fixes toward a slow walk. So only a collar whose fixes and stills are all five minutes or more apart is sure to be judged by its last eight alone.
- A forecast trusts a lone fix after a long wait. So a resting animal's wild fix, after a wait that's twice the one before or more, can read as a walk and give an arrival.
- A zone's own arrival, like its change, is that of the last fix that wasn't refused. It stays until the next one, even if the fixes are forgotten or the guard is changed.

### Warnings
- Setting the same guard again changes nothing. Any other guard, or none, silently drops the zone's marks and warning.
- A guard that's set on an animal's way counts from the next fix, which may be closing by the track from before.
- The fix that confirms a side isn't safe yet. A crossing or a passage drops the marks, and ends a warning with no `called_off`.
- A warning drops the marks, and none are made while it stands.
- When the clock goes back or fixes are forgotten, the marks and the count toward `called_off` are dropped. A warning still stands, and its wait runs from the fix that went back, or the first after forgetting.
- The demo firmware wakes for a guarded zone's own arrival on either side of the boundary, and whether or not a warning stands. It sleeps at least a minute unless it's checking.

### Stills
- A still's time is judged as a fix's is, before `no_fix` is, and whatever comes next is judged against that time.
- A clear still starts or keeps up the check for a crossing or a passage, though it never completes one. Its time counts toward the minute, and a silence is measured from it. An unclear still is like any unclear fix.
- A still after a jump repeats the jump's position, and isn't a jump itself.
- Jumps, and fixes from before the clock went back, can bear a fix out. Refused and forgotten ones can't.
