# Notes

## Open questions
- **Should a dash through a narrow zone be reported?** Today a zone is entered only when fixes show the animal inside it for a minute. One that runs across a railway corridor between fixes enters and leaves nothing, as about one in a hundred does on the demo's 400 m corridor. With errors of 10 m, a zone that's under 70 m wide is accepted but can never be entered, even by an animal that rests there for hours. The watch could refuse such a zone, or report a passage. Until then, draw it a few hundred meters wide, and wake by the forecast.
- **May a wild fix be the last of the three that confirm a crossing?** Today it may, but only after two honest clear fixes on that side, and with no silence since (see README.md). If those were 30 s apart, it has to come within 150 s. If they were six hours apart, it may come six hours later. So an animal that really crossed, and stepped back before the next fix, can be reported as across. Asking for more would delay every real crossing on a collar with a slow pace.
- **Should a vague fix hold up a crossing?** Today one that lands on the old side starts the count over, however vague it is. With half of the fixes 500 m vague, the demo firmware tells of an animal 200 m off the range in about ten minutes, but takes an hour once in a hundred times. A collar that ignores `is_checking`, and takes a fix every five minutes, reports nothing for as long as every other fix is vague or it's on a truck at over 25 m/s. Passing over such fixes would be quicker, and would let more wild ones count.
- **Should a crossing wait for a fourth fix after a silence?** Rules 2 and 3 disagree there, since nothing tells an honest third fix from a wild one. Today it waits, which costs 30 s if the firmware heeds `is_checking`.
- **Should the watch recover by itself from two wild dates in a row?** Today the firmware has to call `forget_fixes`, as the demo firmware does. The watch can't tell the honest fixes from old ones given again, so if it recovered by itself, a replayed log would report its crossings twice.
- **Should a forecast trust a lone fix after a long wait?** Today it does. A resting animal's wild fix, after a wait that's twice the one before or more, can read as a walk and give an arrival. It looks just like an animal that got up and left, so calling it `erratic` would cost those their first forecast. Crossings don't depend on it, but the firmware's next sleep does.
- **Should an edge between two corners at one latitude follow that parallel?** Today it's a great circle, which bows about 300 m north over two degrees of longitude in Sápmi. So a calving ground that's drawn along the range's southern parallel, without shared corners, sticks out of the range, and an animal can be in it alone.
- **Should a collar remember its zones across a restart?** Today it doesn't. It finds the animal anew, and reports where it was found, not a crossing.

## Rules that must always hold
1. Nobody is sent out for an animal that is dozing beside a boundary.
2. Nobody is sent out for one wild fix.
3. A real crossing is reported promptly.
4. A crossing is reported only once.
5. An animal in a zone is also in every zone that surrounds that one.
6. A zone works the same anywhere on the globe, even across the date line or around a pole.
7. A track that is too sparse gets no prediction, and the library says so.

## Other rules
- A fix dated the same as the last one, or no later than the one before that, is refused as stale.
- A fix dated between the last two is taken, since the last one's date was probably wild. Unconfirmed evidence is then dropped.
- A jump is a fix that would take more than 25 m/s to reach, after allowing both margins. A fix that's dated before the last is never one. Nor is the fix after a jump, so an animal on a truck is still reported, if its fixes come at least once a minute.
- Any fix back on the old side starts the count for a crossing over, even a vague or a wild one. Unclear fixes on the new side do too, if they part two clear ones by over two minutes.
- A fix's distance to a boundary is rounded to the millimeter, and a fix right on the boundary counts as outside.
- A stretch that an outline runs along and back, to within a millimeter, is no boundary. So such a seam may lead to a pole, a hole or a second pasture.
- An outline that goes twice round some ground, or twice the same way along an edge, is refused. So a hole has to run the other way round from its zone.
- A zone of less than a square meter is refused as having no inside.
- A forecast runs from the latest fix along a great circle, to the boundary itself. The crossing is confirmed later than that. If that fix is vaguer than those before it, it's first moved toward their line, by up to the difference in their margins.
