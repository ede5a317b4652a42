# Reindeer Collar Boundary Watch

This is a library for the C firmware of a reindeer's tracking collar. The firmware gives it the herder's *zones* once, such as a range, a calving ground and a railway corridor. It then gives it each *fix*, which is a position from the receiver, with its time and its estimated error.

The library says which zones the animal is in, what it has entered, left or passed through, and roughly how soon it will reach a boundary. It can also warn before the animal gets there. It waits for evidence, so that nobody is sent out for an animal that dozes beside a boundary, or for one *wild* fix, which is much farther off than its error admits.

## Build it and run it

These commands build the library, and run a demo that tells the day of five invented reindeer. `dist/herd 500` follows 500 random ones.

    stet release collar.stet --lib c -o dist/c
    cc -O2 -iquote dist/c hosts/c/herd.c hosts/c/firmware.c dist/c/libcollar.a -pthread -lm -o dist/herd
    dist/herd

A *watch* follows one animal. This program makes one, and walks an animal north off its range.

```c
#include "collar.h"
#include <stdio.h>

int main(void) {
  collar_Corner range[] = {{69.0, 23.0}, {69.0, 23.2}, {69.1, 23.2}, {69.1, 23.0}};
  collar_Outline zones[] = {{.corners = {range, 4}}};
  collar_WatchOrBadZone made = collar_Watch_new((collar_OutlineSlice){zones, 1});
  if (made.kind != collar_WatchOrBadZone_ok) return 1;  // made.failed says which zone, and why.
  collar_Watch *watch = &made.ok;

  for (int64_t minute = 0; minute <= 60; minute += 10) {
    collar_Fix fix = {.time_ms = minute * 60000, .latitude = 69.083 + minute * 0.0005,
                      .longitude = 23.1, .error = 10};
    collar_ReportOrBadFix report = collar_Watch_observe(watch, &fix);
    if (report.kind != collar_ReportOrBadFix_ok) continue;  // report.failed says why.

    collar_Change change = collar_Watch_status(watch, 0).value.change;
    if (change == collar_Change_found_inside) puts("on the range");
    if (change == collar_Change_found_outside) puts("off the range");
    if (change == collar_Change_entered) puts("entered the range");
    if (change == collar_Change_left) puts("left the range");
    if (report.ok.forecast.kind == collar_Forecast_arrival) {
      printf("a boundary in %.0f minutes\n", report.ok.forecast.arrival.seconds / 60);
    }
  }

  collar_drop_Watch(watch);
}
```

Save it as example.c, and run it:

    cc -iquote dist/c example.c dist/c/libcollar.a -pthread -lm -o dist/example
    dist/example

```text
on the range
a boundary in 14 minutes
a boundary in 4 minutes
left the range
```

## What your firmware has to do

Start from hosts/c/firmware.c, which is the demo's firmware. dist/c/collar.h describes every type and call.

1. **Make a watch with `collar_Watch_new`.** Nothing is kept across a restart, so the animal is then found anew.
2. **Give each fix to `collar_Watch_observe`.** Its *report* has the distance to the nearest boundary, and counts the zones that the fix changed.
3. **Read each zone's `collar_Watch_status` before the next fix.** Its `change` is the news to radio. Its *presence* is `inside` or `outside`, or `unknown` until the animal is first found.
4. **While the report says `is_checking`, take another fix in 30 s.** The watch has seen something that it can't confirm yet. Otherwise, how long to sleep is up to you.
5. **If fresh fixes keep being refused as `stale`, call `collar_Watch_forget_fixes`,** or the watch may never take another. A fix is stale if its time has been covered already, as when the clock is set back, or was ahead for two fixes or more. The demo makes the call after three in a row.

Only `collar_Watch_new` allocates, and it keeps 88 bytes for each corner. Its time grows with the square of a zone's corners. On a desktop processor, 20,000 corners load in about two seconds, and a fix then takes from half a millisecond to three. A boundary that touches itself at n corners keeps 8n² bytes more, which is 80 KB for a hundred.

## Drawing zones

Give each zone's corners in order, either way round. Zones may nest, overlap, span the date line or surround a pole.

Edges are great circles, so a long one bows toward the pole, by about 300 m over two degrees of longitude in Sápmi. Add corners to follow a parallel. Where an inner zone shares a stretch of the outer one's edge, give both the same corners along it, or the inner one may stick out.

An outline may run out to a pole, a hole or another pasture, and back the same way, as map tools draw them. That stretch is a *seam*, and is no boundary. A hole has to run the other way round from its zone, but a pasture may run either way. A seam mustn't cross an edge, or the zone is refused as `crosses_itself`.

## Crossings

A fix's *margin* is twice its error plus 15 m. A fix is a *jump* if it would take more than 25 m/s to get there from the last one, after allowing both margins. Any other fix is *clear* of a boundary that's beyond its margin.

A crossing is *confirmed* by three clear fixes on the new side, over a minute or more, and is reported as `entered` or `left`. Any fix on the old side starts the count over. It takes a fourth if the third came after a *silence*, which is a wait that's over two minutes longer than the clear fixes before it spanned. The first side to be confirmed is reported as `found_inside` or `found_outside`.

Crossings have these limits:

- The fix after a jump is never one, so that an animal on a truck is still reported. A receiver that's stuck on one wild position for 90 s therefore makes a crossing, however far off that is.
- A wild date on every second or third fix hides a crossing, since the count starts over each time that the clock goes back. None of those fixes is refused.

## Forecasts

Each report has a forecast. It's an `arrival` at the first boundary on the animal's course, or `nothing_ahead` if there's none within a day. An animal with no course is `resting` or `erratic`. Without three fixes from the last three hours that span a minute, the forecast is `too_sparse`. Each zone's status also has its *own arrival*, which is what the forecast would have given if that were the only zone.

A straight, steady walk that has covered four margins within half an hour isn't `resting`, however often its fixes come. That's 140 m with errors of 10 m. A slower walk may read as `resting`, and so may a wild fix. After a slow walk, a halt can take half an hour to show.

## Passages

An animal can go right through a narrow zone without being confirmed inside. That's a *passage*, which is reported as `passed_through` while the presence stays `outside`. Nobody knows the path between two fixes, so the watch asks whether the animal could easily have gone round.

The *way round* from one spot to another follows the line between them, but goes along the boundary from where the line first meets it to where it last leaves it. Two spots outside the zone are *opposite* if that line runs through it, and the way round is longer than twice the line plus 1 km, or there is none.

The zone's *bank* is three clear fixes that mark the side that the animal was on. While the presence is `outside`, a fix outside the zone is *across* if it's opposite at least two of them. Any other clear fix out there replaces the oldest. A passage is confirmed as a crossing is, by fixes that are across, and the last three become the bank.

Passages have these limits:

- A passage goes untold through a compact zone, near a corridor's end, or near a corner where the boundary touches itself. The farther apart the fixes are, the farther that reaches.
- An animal that went round may be told as through. A narrow inlet, such as a river that the zone leaves out, lengthens the way round, and can turn a walk round the zone into a passage.
- An animal that rests within a narrow zone, where no fix is clear, isn't told of until it's over.
- Two wild fixes in the bank can make a false passage, or hide a real one. An animal that backs out of a corridor and then crosses it may get `entered`, `left` and a passage on one trip.

## Warnings

A *guard* asks for a warning before the animal leaves a zone's *safe side*, which is outside for `keep_out` and inside for `keep_in`. Its *notice* says how long before, from 60 to 86,400 s. Zones start with no guard, and `(collar_GuardOrNone){.is_some = false}` removes one.

```c
collar_GuardOrNone guard = {true, {collar_GuardKind_keep_out, .notice_seconds = 1800}};
collar_NothingOrBadGuard outcome = collar_Watch_set_guard(watch, zone, guard);
if (outcome.kind != collar_NothingOrBadGuard_ok) return 1;  // outcome.failed says why.
```

Wake by the time that the zone's own arrival would come within the notice, as the demo does.

A fix is *safe* if it's on the safe side, where the presence already was, and isn't across. A safe fix is *closing* if it's clear, and the zone's own arrival is within the notice. Two fixes are *apart* if the distance between them is more than their margins together. While no warning stands, a closing fix becomes a *mark* if it's apart from the marks made within the notice, and the third mark gives `approaching`.

The warning then stands, and the status says `is_warned`, until a crossing, a passage or `called_off`. Calling off is confirmed as a crossing is, by safe fixes that come more than the notice after the last closing one.

Warnings have these limits:

- A warning doesn't come just at the notice. It's often later, since it waits for three marks, but scattered fixes can bring it early. With 1,800 s of notice, 100 walks at 0.3 m/s, with a fix every 30 s and random errors of 25 m, were warned of a median 2,070 s ahead.
- Slow fixes, or a start near the boundary, can mean no warning. A walk that's too slow for three clear marks within the notice, which takes over five margins, gets an arrival and no warning.
- A warned animal may turn away. One that only walks beside the zone can be warned of too, since scatter in its fixes can point its course at the boundary.
- One wild fix can be the third mark of an animal that has stopped within the notice. Two can give a warning about one that stayed put.
- `called_off` doesn't mean that the animal is far off. If it rests so close that no fix is clear, the warning stands until it moves.

## Stills

A collar with a motion sensor can leave its receiver off, and give a *still* in place of a fix. That says that the animal hasn't moved since the last fix that wasn't refused. Any number may come in a row. The demo gives none.

```c
collar_ReportOrBadFix report = collar_Watch_observe_still(watch, time_ms);
if (report.kind != collar_ReportOrBadFix_ok) return 1;  // report.failed says why.
bool needs_receiver = report.ok.is_checking;
```

The watch takes a still as that fix at the new time, so the forecast stays fresh and a warning can be called off. It's refused if its time is bad or stale, or as `no_fix` if there's no fix to repeat.

**While a report says `is_checking`, take real fixes, even if the animal hasn't moved.** The fix that a still repeats may have been wild, so only real fixes confirm a side or a passage, or join a bank. A still also says `is_checking` for two reasons of its own:

- Its fix is *vague*, with an error over 15 m, and has a boundary within its margin.
- Its fix isn't *borne out*, because it's apart from the real fix before it, or there was none.

Stills have these limits:

- An animal that crosses and lies down before that's confirmed isn't reported while the collar gives only stills.
- A fix that isn't vague is taken as dozing if it's close to a boundary. Its stills ask for nothing, though the animal may be just over. A receiver that's always vague is spared little there.
- A fix that isn't clear may bear out the next, though it doesn't join the bank. If a walk ends on those two, a passage near a corridor's end may go untold after the rest.
- Stills of a wild fix give the nearest boundary and the forecast from there, and can call a warning off.
- The watch believes the motion sensor. If that misses a walk, the next fix may be a jump.

## What's proved

The proofs are about what the watch does with what it has measured, and the measuring is only tested. So it isn't proved that a dozing animal's fixes are unclear, or that an approaching animal's are closing. The rules about several fixes assume that the clock doesn't go back among them, and that they aren't forgotten.

**Crossings and passages**

- Fixes that aren't clear never make a crossing or a passage, or change a bank. Nor do stills.
- After a fix on the old side, one or two clear fixes never make a crossing. Nor do more, if they and their stills span less than a minute. A fix after a silence can't complete such a count, but any other wild fix can be the third.
- The fix that confirms a crossing comes right after a clear fix or still on that side, or within two minutes of one.
- After a passage, or a fix that isn't across, one or two fixes that are across never make a passage.
- Three clear fixes in a row on the new side, spanning a minute, always make a crossing, and three that are across make a passage. If a silence came before the third, a fourth does.
- A crossing is reported by the fix that confirms it, and more fixes on that side don't report it again.
- A passage is told only by a clear fix outside the zone, while the presence stays `outside`. Fixes from before a confirmed stay inside don't count toward it.
- If a bank's three fixes agree about a spot, one wild fix that joins them doesn't change whether that spot is across.
- If every fix is at least as deep in an outer zone as in an inner one, the animal is never in the inner one alone.

**Warnings**

- Marks, `approaching` and `called_off` follow the rule above, fix by fix.
- Three closing fixes in a row within the notice always leave a warning standing, if they're apart from each other and from any earlier marks.
- Starting with no marks, no warning comes if no two fixes are apart, leaving out one wild fix and its stills.
- `approaching` never comes while the zone's warning stands, and `called_off` comes only while it does. No fix ends a warning without reporting a change.
- A guard never changes the presences, crossings, passages or forecasts that the same fixes give. It's refused just if its zone is unknown or its notice is out of range.

**Calls and reports**

- A refused fix, still or guard changes nothing. A fix whose numbers are in range is refused only if it's stale, and a still only for the reasons above.
- The same fix can't count twice in a row, and two fixes in a row are never both jumps. After one wild date, the honest fixes are still taken, unless one has that very date.
- A report says `is_checking` just for a jump, a closing fix that leaves no warning standing, a still's two reasons, or a count that has begun toward a side, a passage or `called_off`.
- No boundary is closer than the one that's called nearest.
- A jump's forecast is `erratic`. Any other is `too_sparse` just as described above, counting stills and not jumps. Once the animal has a course, the forecast is the soonest of the zones' own arrivals within a day.
- A zone is accepted only after each of its edges has been tried against all the others.
- Taking a fix or a still, or setting a guard, never allocates. No call panics if its arguments are as collar.h describes.

It isn't proved that every call finishes. The program aborts if memory runs out while zones load, or if a guard's `kind` is neither of the two, so check one that comes from outside.

## What's only tested

- The geometry is compared with flat maps that are laid on the date line, both poles and elsewhere. That covers how deep a fix lies in a zone, which spots are opposite, seams, and which outlines are refused. It also covers zones that share edges, which could still disagree about a fix that's within nanometers of halfway between two millimeters.
- The animal's course and speed, and whether it's `resting` or `erratic`, are tried on random walks and halts, at any pace of fixes and with errors of up to 100 m.
- Random walks through a corridor, with up to one wild fix, are told promptly and once. Dozing at one makes no passage.
- Random steady walks from afar, at 0.5 m/s or more and with errors of 10 m, are warned of in good time. An animal that stays put gets no warning.
- Once a stay is confirmed, a still gets the answers that its fix would, apart from checking a vague one. A collar that gives stills, and takes a real fix only when it's asked, tells of a crossing that came with vague fixes, and of a passage after a rest.
- The C interface and the demo's firmware are tested from C, with bad clocks and vague fixes too.

The firmware is also scored on a simulated herd, with one wild fix in fifty. In 30,000 simulated days it reported 210,005 crossings, 22,134 passages and 189,210 warnings, and the longest wait was 29 minutes. A warning stood for 89% of the crossings and passages that left a safe side. Five reports were wrong, each after two or more wild fixes, so a run that long fails the score. No real receiver's data has been tried, and real errors are less independent than the simulated ones.

## Changing the library

NOTES.md has the rules that must always hold, and the finer ones that this page leaves out. collar.stet has the calls, consider.stet handles one fix, and each file in core/ begins by saying what it does. proved.stet has the proofs about several fixes. Tests of the whole watch share the `Trial` in tests/trials.tests. To check a change, run `stet prove --thorough`, and then `stet test --thorough --scripts`.
