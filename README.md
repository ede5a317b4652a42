# Reindeer Collar Boundary Watch

A library for a tracking collar's C firmware. Give it the grazing zones once, and then every position fix. It says which zones the animal is in, what it has entered, left or passed through, and roughly how soon it will reach a boundary. It can also warn before the animal gets to one. Zones may nest, overlap, span the date line or surround a pole.

## Build it, and run the demo

    stet release collar.stet --lib c -o dist/c
    cc -O2 -iquote dist/c hosts/c/herd.c hosts/c/firmware.c dist/c/libcollar.a -pthread -lm -o dist/herd
    dist/herd

That tells the day of five invented reindeer, as their collars radio it. They're kept out of two corridors and in their range, with 30 minutes' notice. `dist/herd 500` follows 500 random ones. hosts/c/firmware.c is the small caller to start from, and dist/c/collar.h describes every type and call.

## Call it

```c
#include "collar.h"
#include <stdio.h>

int main(void) {
  collar_Corner range[] = {{69.0, 23.0}, {69.0, 23.2}, {69.1, 23.2}, {69.1, 23.0}};
  collar_Outline zones[] = {{.corners = {range, 4}}};
  collar_WatchOrBadZone made = collar_Watch_new((collar_OutlineSlice){zones, 1});
  if (made.kind != collar_WatchOrBadZone_ok) return 1;  // made.failed says which zone, and why.
  collar_Watch *watch = &made.ok;

  for (int64_t minute = 0; minute <= 60; minute += 10) {
    collar_Fix fix = {.time_ms = minute * 60000, .latitude = 69.083 + minute * 0.0005,
                      .longitude = 23.1, .error = 10};
    collar_ReportOrBadFix report = collar_Watch_observe(watch, &fix);
    if (report.kind != collar_ReportOrBadFix_ok) continue;  // report.failed says why.

    collar_Change change = collar_Watch_status(watch, 0).value.change;
    if (change == collar_Change_found_inside) puts("on the range");
    if (change == collar_Change_found_outside) puts("off the range");
    if (change == collar_Change_entered) puts("entered the range");
    if (change == collar_Change_left) puts("left the range");
    if (report.ok.forecast.kind == collar_Forecast_arrival) {
      printf("a boundary in %.0f minutes\n", report.ok.forecast.arrival.seconds / 60);
    }
  }

  collar_drop_Watch(watch);
}
```

It prints `on the range`, `a boundary in 14 minutes`, `a boundary in 4 minutes` and `left the range`.

- **Crossings.** A fix is *clear* if it's farther from the boundary than twice its error plus 15 m. A crossing takes three clear fixes on the new side, over a minute or more. While the report says `is_checking`, take another fix in 30 s.
- **After a silence,** it takes one more clear fix. A *silence* is a wait that's over two minutes longer than the clear fixes before it spanned, so fixes at a steady pace have none, however slow.
- **The first side** to be confirmed is reported as found, and not as a crossing. Until then the animal's presence is `unknown`.
- **Passages.** An animal that goes right through a zone, and is never confirmed inside, gets `passed_through`. The next section has the rule and its limits.
- **Warnings.** A zone with a guard gives `approaching` and `called_off`. The section on warnings has the rule and its limits.
- **Stills.** A collar that knows the animal hasn't moved can say so, and leave its receiver off until it's asked for a fix. The section on stills has the call and its limits.
- **Forecasts** take three fixes from the last three hours that span a minute. Otherwise the forecast is `too_sparse`. It may also be `resting`, `erratic` or `nothing_ahead`. The distance to the nearest boundary comes with every report.
- **Slow walks.** A straight, steady walk that has covered four margins within the last half hour isn't `resting`, however often its fixes come. A margin is twice the error plus 15 m, so that's 140 m with errors of 10 m. A slower walk may read as `resting` and get no warning, and with a fix every 30 s, one of under three margins does. A wild fix's own forecast may be `resting` too. After a slow walk, a halt can take up to half an hour to read as `resting`.
- **Own arrivals.** The forecast names only the first boundary. Each zone's status has the `arrival` that it would have given if that were the only zone, or none.
- **Holes and poles.** An outline may run in to a hole or a pole and back the same way, as map tools draw them. That seam is no boundary. A hole has to run the other way round from its zone. A seam may also lead to another pasture, of any size and either way round.
- **Edges are great circles,** so a long one bows toward the pole, by about 300 m over two degrees of longitude in Sápmi. Add corners to follow a parallel. Where an inner zone shares a stretch of the outer one's edge, give both the same corners along it, or the inner one may stick out.
- **If fresh fixes keep being refused as `stale`,** call `collar_Watch_forget_fixes`, or the watch may never take another. That happens when the clock is set back, or was ahead for two fixes or more. The watch can't tell honest fixes from old ones given again, so recovery is up to the firmware. The demo firmware calls it after three in a row.
- **Nothing is kept across a restart.** The collar finds the animal anew, and reports where it was found, not a crossing.
- **Cost.** Only `collar_Watch_new` allocates, and it keeps 88 bytes for each corner. On a desktop processor, a zone of 20,000 corners loads in about two seconds. A fix then takes about half a millisecond, or three if it's across. Loading grows with the square of a zone's corners. A boundary that touches itself at n corners, other than along a seam, keeps 8n² bytes more, which is 80 KB for a hundred and 200 MB for 5,000.

## Passages

`passed_through` counts in the report's `changes`, and the presence stays `outside`. Nobody knows the path between two fixes, so each zone keeps to this rule:

- Two spots outside the zone are *opposite* if the great-circle line between them runs through it, and the way round is longer than twice that line plus 1 km. The way round follows the line to where it first meets the boundary, then the boundary, the shorter way, to where the line last leaves it, and then the line again. If the boundary doesn't join those points, as from a hole, the spots are opposite.
- A fix is *across* if the presence was already `outside`, and the fix is outside the zone and opposite at least two of the bank's three fixes.
- The *bank* is the last three clear fixes outside the zone that weren't across. When a passage is reported, its last three clear fixes become the bank. The bank never grows old, and is kept when the clock goes back or fixes are forgotten.
- A passage is confirmed just as a crossing is, with across as the new side and everything else as the old.

It has these limits:

- A passage near a corridor's end, or through a compact zone, goes untold. The farther apart the fixes are, the farther from the end that reaches.
- An animal that went round may be told as through.
- One that rests within a narrow zone, where no fix is clear, isn't told until it's over.
- A bank counts even if its own fixes are on both sides. So two wild fixes in it can make a false passage, or hide a real one. An animal that backs out of a corridor and then crosses it may get `entered`, `left` and a passage on one trip.
- The way round may go through a corner where a boundary touches itself. So a hole that touches the outer edge is joined to it there, and a passage goes untold near a corner where two strips of a corridor meet, as it does near an end.

## Warnings

```c
collar_GuardOrNone guard = {true, {collar_GuardKind_keep_out, .notice_seconds = 1800}};
collar_NothingOrBadGuard outcome = collar_Watch_set_guard(watch, zone, guard);
if (outcome.kind != collar_NothingOrBadGuard_ok) return 1;  // outcome.failed says why.
```

A guard is `keep_out`, whose *safe side* is outside, or `keep_in`, whose safe side is inside. Its *notice* is from 60 to 86,400 s. Zones start with none, and `(collar_GuardOrNone){.is_some = false}` removes one. A refused guard changes nothing, and nor does setting the same one again. Any other change silently drops the zone's marks and warning. The zone's status gives its `guard`, and says `is_warned` while a warning stands.

`approaching` and `called_off` count in the report's `changes`. Each guarded zone keeps to this rule:

- A fix is *safe* if the presence was already the safe side, and the fix is on that side and isn't across. It's *closing* if it's also clear, and the zone's own arrival is no longer than the notice.
- While no warning stands, a closing fix becomes a *mark* if it's farther from every mark that's held than their two margins together. A margin is twice the error plus 15 m. A mark is dropped once it's older than the notice.
- The third mark gives `approaching`. The marks are then dropped, and the warning stands. A closing fix that leaves no warning standing turns `is_checking` on.
- While a warning stands, a safe fix is *calm* if it isn't closing, and comes more than the notice after the last that was. `called_off` is confirmed just as a crossing is, with calm as the new side and everything else as the old.
- A crossing or a passage drops the marks and ends the warning, with no `called_off`.
- When the clock goes back or fixes are forgotten, marks and calm fixes are dropped. A warning still stands, and its wait for calm runs from the fix that went back, or the first after forgetting.

The demo firmware wakes by the time that a guarded zone's own arrival would come within the notice, but sleeps at least a minute unless it's checking.

It has these limits:

- A warning takes three fixes within the notice, so slow fixes or a start near the boundary can mean none. So can a walk that's too slow to put three clear marks apart in that time, which takes over five margins. One that does come gives less than the full notice.
- A warned animal may turn away.
- `called_off` doesn't mean that it's far off. It may be resting just short of the boundary. If it rests so close that no fix is clear, the warning stands until it moves.
- An animal that has made two marks and stopped can be warned of by one wild fix, until the first mark is older than the notice. A warning doesn't wait for a fourth mark, so only an animal that stays put for the whole notice is safe from that. Two wild fixes within the notice can give a warning about one that stayed put.

## Stills

```c
collar_ReportOrBadFix report = collar_Watch_observe_still(watch, time_ms);
if (report.kind != collar_ReportOrBadFix_ok) return 1;  // report.failed says why.
bool needs_receiver = report.ok.is_checking;
```

A *still* says that the animal hasn't moved since the last fix that wasn't refused. The watch takes it as that fix, with its position and error, at the new time, and brings every zone's status up to date. So the forecast doesn't go `too_sparse` while they come often enough, and a warning can be called off. Any number may come in a row, for any length of time.

Its time is judged as a fix's is, so it may be refused as `bad_time` or `stale`, and whatever comes next is judged against that time. If its time is good, but no fix has been taken since the watch began or its fixes were forgotten, it's refused as `no_fix`. A refused still changes nothing. The demo collar has no motion sensor, and gives none.

**While a report says `is_checking`, take real fixes, even if the animal hasn't moved.** The fix that a still repeats may have been wild. So a still isn't one of the three clear fixes for a first side, a crossing or a passage, never completes them, and doesn't join the bank. A clear still keeps their count going, and its time counts toward the minute and against a silence. Everywhere else, a still counts as a fix.

A still also says `is_checking` in either of these cases, which change nothing else in its report:

- The fix is *vague*, with an error over 15 m, and is no farther than its margin from some zone's boundary, on either side.
- The fix isn't *borne out*: the last two real fixes are farther apart than their margins together, or there's been just one since the watch began or its fixes were forgotten. Refused fixes don't count here. Jumps do, and so do fixes from before the clock went back.

It has these limits:

- An animal that crosses and lies down before it's confirmed isn't reported while the collar gives only stills. `is_checking` stays on, if the last fix was clear, or for either reason above.
- A sharp fix close to a boundary is taken as dozing. Its stills ask for nothing, though the animal may be just over.
- A receiver that's always vague is spared little near a boundary, since every still there asks for a fix.
- A fix that isn't clear can bear out the next, though it doesn't join the bank. If a walk ends on those two, a passage near a corridor's end may still go untold after the rest.
- Stills of a wild fix, even a jump, give its nearest boundary and a forecast from there, until the next real fix. They can also call a warning off.
- The watch believes the motion sensor. If that misses a walk, the next fix may be a jump.

## What's proved

The proofs are about what the watch does with what it has measured. The measuring is only tested: how deep a fix lies in a zone, how far apart two fixes are, which spots are opposite, and the animal's course and speed. So it isn't proved that a dozing animal's fixes are unclear, or that an approaching animal's are closing.

A jump is never clear. The rules about several fixes assume that the clock doesn't go back among them, and that they aren't forgotten. Those rules are in proved.stet, for one zone at a time. The claims on `Watch.consider` tie them to the whole watch.

**Crossings**

- Fixes that aren't clear never report a change, however many there are.
- After a fix on one side, one or two clear fixes on the other never make a crossing. Nor do more, if they and any clear stills there span less than a minute.
- A fix after a silence can't complete such a count. Any other wild fix can, if two clear fixes came before it.
- The fix that confirms a crossing comes right after a clear fix or still on that side, or within two minutes of one.
- Three clear fixes in a row on one side, spanning a minute, always put the animal there. If a silence came before the third, a fourth does.
- Each change of side is reported by the fix that confirms it, and more fixes on that side don't report it again.
- If every fix is at least as deep in an outer zone as in an inner one, the animal is never in the inner one alone.

**Passages**

- Fixes that aren't clear never make a passage, or change the bank.
- After a passage, or a fix that isn't across, one or two clear fixes that are across never make one.
- Three clear fixes in a row that are across, spanning a minute, always make a passage. If a silence came before the third, a fourth does.
- A passage is told only by a clear fix outside the zone, of an animal whose presence was `outside` and still is.
- Fixes from before a confirmed stay inside aren't among the three for a later passage. That a whole trip is told just once is only tested.
- If the bank's three fixes agree about a spot, one wild fix that joins them doesn't change whether that spot is across.

**Warnings**

- Marks, `approaching` and `called_off` follow the rule in the section on warnings, fix by fix.
- Three closing fixes in a row within the notice always leave a warning standing, if they're apart from each other and from any marks that were held. Two fixes are *apart* if the distance between them is more than their margins together.
- If no two fixes are apart, leaving out one wild fix and its stills, no warning comes. That holds from when the guard is set, or from when any earlier marks have grown too old.
- `approaching` never comes while the zone's warning stands, and `called_off` comes only while it does. No fix ends a warning without reporting a change.
- A guard never changes the presences, crossings, passages or forecasts that the same fixes give.
- A guard is refused just if its zone is unknown or its notice is out of range. Setting one changes only that zone's guard, marks and warning, and nothing if it's refused or the same.

**Fixes and stills**

- A fix whose numbers are in range is refused only if it's stale, and the same fix can't count twice in a row.
- A still is refused just for the three reasons in the section on stills. Otherwise every zone is given the last fix at the new time.
- A refused fix or still changes nothing.
- After one fix with a wild date, the honest ones are still taken, unless one has that very date.
- A fix is a jump just as NOTES.md says. Two fixes in a row are never both jumps.
- A still never changes a presence or a bank, and is never one of the three fixes for a crossing or a passage. The only changes that it can give are `approaching` and `called_off`.

**Reports**

- A fix's report says `is_checking` in just three cases. The fix is a jump, or it's closing and leaves no warning standing, or a zone has begun to count toward a side, a passage or `called_off`. One clear fix or still begins that count.
- A still's report says it in those cases, and otherwise just if its fix is vague and has a boundary within its margin, or isn't borne out by the real fix before it.
- No boundary is closer than the one that's called nearest.
- A jump's forecast is `erratic`. Any other is `too_sparse` just if there aren't three fixes from the last three hours that span a minute. Stills count toward those, and jumps don't.
- Once the animal has a course, the forecast is the soonest arrival within a day, or `nothing_ahead` if there's none. A zone has an own arrival just if that course meets it within a day, and its seconds are that time. Whether the animal has a course, or is `resting` or `erratic`, is only tested.

**Loading and running**

- A zone is accepted only after each of its edges has been tried against all the others. Telling whether two edges cross is only tested.
- Taking a fix or a still, or setting a guard, never allocates. Running out of memory while loading zones aborts the program.
- No call panics, if its arguments are as collar.h describes. A guard whose `kind` is neither `keep_out` nor `keep_in` isn't refused, and aborts the program, so check one that comes from outside.
- It isn't proved that loading zones, or taking a fix or a still, always finishes.

## What's only tested

- The geometry, and so that a zone works the same anywhere. It's compared with a flat map laid on the date line, both poles and elsewhere.
- Which spots are opposite. That's compared with a flat grid that has holes, seams and corners that touch, laid in the same places.
- That a whole walk through a corridor is told promptly and once, as a passage or as entered and left, and that dozing at one makes no passage. The walks are drawn at random, with up to one wild fix.
- That a steady walk from afar is warned of in good time, and that the fixes of an animal that stays put are never too far apart. The walks and the rests are drawn at random. The walks are at 0.5 m/s or more, with errors of 10 m. A slower walk, or one with vaguer fixes, may get no warning.
- That a slow walk shows at any pace of fixes, and that a halt after it does too. Those are drawn at random, with errors of up to 100 m. Their warnings are tried on four speeds, with a fix every 1, 10 and 30 s.
- That once a stay is confirmed, a still gets the very answers that its fix would if it were given again, but for checking a vague fix. The walks and the rests are drawn at random.
- That a collar which takes a real fix only when it's asked tells of a crossing that came with vague fixes, and of a passage after a walk and a rest with sharp ones. Those are drawn at random.
- That bad zones are refused, good ones accepted, and seams left out of their boundaries. A walk straight at a seam's end still meets the boundary there.
- That a fix is at least as deep in a zone as in one that it surrounds, with zones that share edges and corners. Depths are rounded to the millimeter so that such zones agree. They could still disagree about a fix that's within nanometers of halfway between two millimeters.
- The forecast's starting point, course, speed and distances, and whether the animal is `resting` or `erratic`.
- The C interface, the firmware's sleeps, and that it still tells of a crossing when the receiver's clock goes wrong or most of its fixes are vague.
- The firmware on a simulated herd with one wild fix in fifty. The herd meets corridors of 400 m and 60 m, and its score fails on an untold passage or a false one. It also fails on a warning about an animal that didn't move during the notice, on a warning or `called_off` that isn't radioed just once, and on a run with no warnings. In 30,000 simulated days it reported 210,005 crossings, 22,134 passages and 189,210 warnings, and the longest wait was 29 minutes. A warning stood for 89% of the crossings and passages that left a safe side. Five reports were wrong, so a run that long fails the score. They were three passages, a warning and a first side, each after two or more wild fixes. No real receiver's data has been tried, and real errors are less independent than the simulated ones.
