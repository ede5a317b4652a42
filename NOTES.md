# Notes

## Rules that must always hold
1. An animal that dozes beside a boundary, or within a corridor, sends nobody out for a crossing or a passage that it didn't make.
2. Nobody is sent out for one wild fix. It makes no crossing, and no passage.
3. A real crossing is reported promptly, and so is a trip right through a corridor.
4. Each is reported only once. Such a trip is told as a passage, or as entered and left, never both.
5. An animal in a zone is also in every zone that surrounds that one.
6. The same ground gets the same answers anywhere on the globe, even across the date line or around a pole, and with or without a seam that's allowed.
7. A track that is too sparse gets no prediction, and the library says so.
8. Frequent fixes don't hide a steady walk.
9. An animal that stays put for the whole notice gets no warning, even with one wild fix.
10. No second warning comes for a zone while its first stands.
11. A guard never changes which crossings and passages the same fixes give.
12. A refused still changes nothing.
13. A still never counts toward a crossing or a passage.
14. A collar that takes a real fix whenever it's asked never sleeps on a vague fix that could hide a crossing, or on one that the fix before doesn't bear out.

## Other rules
- A fix dated the same as the last one, or no later than the one before that, is refused as stale.
- A fix dated between the last two is taken, since the last one's date was probably wild. Unconfirmed evidence is then dropped.
- A jump is a fix that would take more than 25 m/s to reach, after allowing both margins. A fix that's dated before the last is never one. Nor is the fix after a jump, so an animal on a truck is still reported, if its fixes come at least once a minute.
- Any fix back on the old side starts the count for a crossing over, even a vague or a wild one. Unclear fixes on the new side do too, if they part two clear ones by over two minutes. So a collar that ignores `is_checking`, and takes a fix every five minutes, reports nothing for as long as every other fix is vague or it's on a fast truck.
- A wild fix may be the last of the three that confirm a crossing or a passage, if no silence came before it. So an animal that really crossed, and stepped back before the next fix, can be reported as across.
- A fix's distance to a boundary is rounded to the millimeter, and a fix right on the boundary counts as outside.
- A stretch that an outline runs along and back, to within a millimeter, is no boundary. So such a seam may lead to a pole, a hole or a second pasture.
- An outline that goes twice round some ground, or twice the same way along an edge, is refused. So a hole has to run the other way round from its zone.
- A line between two spots meets the boundary wherever it comes within a millimeter of it. One that only touches corners or follows edges doesn't run through the zone. Lengths are compared to the millimeter, so a way round of just twice the line plus 1 km isn't longer.
- A zone of less than a square meter in all is refused as having no inside. Its pastures add up, whichever way round each runs.
- A forecast runs from the latest fix along a great circle, to the boundary itself, which it meets at any corner that it passes within a millimeter. The crossing is confirmed later than that. If that fix is vaguer than those before it, it's first moved toward their line, by up to the difference in their margins.
- A slow walk is measured from the sharpest of the last eight fixes back to an older one, by the mean of their margins. Four in five of the fixes since have to be within their margins of a steady walk between the two. It's over once the fixes have kept to one spot for as long as it would take to cover two margins.
- Stills count as fixes toward a slow walk. So only a collar whose fixes and stills are all five minutes or more apart is sure to be judged by its last eight alone.
- A forecast trusts a lone fix after a long wait. So a resting animal's wild fix, after a wait that's twice the one before or more, can read as a walk and give an arrival.
- A zone's own arrival, like its change, is that of the last fix that wasn't refused. It stays until the next one, even if the fixes are forgotten or the guard is changed.
- A guard that's set on an animal's way counts from the next fix, which may be closing by the track from before.
- A still is taken as the last fix that wasn't refused, at a new time. But it isn't one of the three clear fixes for a first side, a crossing or a passage, never completes them, and doesn't join the bank.
- A clear still starts or keeps up the check for a crossing or a passage. Its time counts toward the minute, and a silence is measured from it. An unclear still is like any unclear fix.
- A still after a jump repeats the jump's position, and isn't a jump itself.
- The demo firmware wakes for a guarded zone's own arrival on either side of the boundary, and whether or not a warning stands.
