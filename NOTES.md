# Notes

## Open questions
- **Should a bank count if its own fixes are on both sides?** Today it does, by the ticket's rule. If two of the three fixes that confirm `left` or `found_outside` are on one side of a corridor, and the animal stays on the other, a passage follows. That's right if it backed out and then crossed, though the herder hears of `entered`, `left` and a passage on one trip. It's false if both fixes were wild, as happened five times in 30,000 simulated days. Waiting for a bank that agrees would stop those, and would lose the real ones.
- **May the way round go through a corner where a boundary touches itself?** Today it may, as the way round is the shortest one along the boundary. So a hole that touches the outer edge is joined to it there. If a corridor is drawn as two strips that meet only at a corner, a passage near that corner goes untold, as one near an end does.

## Rules that must always hold
1. Nobody is sent out for an animal that is dozing beside a boundary.
2. Nobody is sent out for one wild fix.
3. A real crossing is reported promptly.
4. A crossing is reported only once.
5. An animal in a zone is also in every zone that surrounds that one.
6. A zone works the same anywhere on the globe, even across the date line or around a pole.
7. A track that is too sparse gets no prediction, and the library says so.
8. An animal that goes right through a corridor is reported promptly, and once: as a passage, or as entered and left, never both.
9. Neither dozing beside or within a corridor, nor one wild fix, makes a passage.
10. Passages work the same anywhere on the globe.

## Other rules
- A fix dated the same as the last one, or no later than the one before that, is refused as stale.
- A fix dated between the last two is taken, since the last one's date was probably wild. Unconfirmed evidence is then dropped.
- A jump is a fix that would take more than 25 m/s to reach, after allowing both margins. A fix that's dated before the last is never one. Nor is the fix after a jump, so an animal on a truck is still reported, if its fixes come at least once a minute.
- Any fix back on the old side starts the count for a crossing over, even a vague or a wild one. Unclear fixes on the new side do too, if they part two clear ones by over two minutes. So a collar that ignores `is_checking`, and takes a fix every five minutes, reports nothing for as long as every other fix is vague or it's on a fast truck.
- A wild fix may be the last of the three that confirm a crossing or a passage, if no silence came before it. So an animal that really crossed, and stepped back before the next fix, can be reported as across.
- A fix's distance to a boundary is rounded to the millimeter, and a fix right on the boundary counts as outside.
- A stretch that an outline runs along and back, to within a millimeter, is no boundary. So such a seam may lead to a pole, a hole or a second pasture.
- An outline that goes twice round some ground, or twice the same way along an edge, is refused. So a hole has to run the other way round from its zone.
- A line between two spots meets the boundary wherever it comes within a millimeter of it. One that only touches corners or follows edges doesn't run through the zone. Lengths are compared to the millimeter, so a way round of just twice the line plus 1 km isn't longer.
- A zone of less than a square meter is refused as having no inside.
- A forecast runs from the latest fix along a great circle, to the boundary itself. The crossing is confirmed later than that. If that fix is vaguer than those before it, it's first moved toward their line, by up to the difference in their margins.
- A forecast trusts a lone fix after a long wait. So a resting animal's wild fix, after a wait that's twice the one before or more, can read as a walk and give an arrival.
