# Notes

## Open questions
- **Should one rate with too few intervals of its own kind make every move "Unclear"?** The ticket on
  the barometer can be read so. The panel goes rate by rate instead, so that a detector that joins, or was
  noisy when the barometer started, doesn't hide a change in the others. So a burst of showers is a SKY
  CHANGE from five calm intervals after the barometer starts, and a move of the hit rates from ten.

## Rules that must always hold
1. A hit belongs to at most one shower.
2. A shower needs several different detectors.
3. Rates count only the time when enough detectors were working.
4. One detector rising alone is never reported as a change in the sky.
5. A detector that I've removed has no say in any shower, rate or report.
6. What I see doesn't depend on which file was written first, or on when I started the panel.
7. A saved period has every raw hit of that period, or says whose may still be to come. It never
   replaces an earlier save.
8. What's reported as a change or a fault never teaches a usual hit rate.
9. A detector that a report calls noisy or weak is never its evidence for a sky change.
10. Hits that an interval alone reported, as a change or a fault, never count in a span.
11. One detector drifting alone is never a change in the sky.
12. If a detector's hits are all late by just its delay, I see the same showers, rates and verdicts as
    if they had been on time.
13. A detector isn't blamed for a change of which most of the others show at least half.
14. Neither the weather that's allowed for, nor the barometer's starting or stopping, is a change in
    the sky.
15. Every save tells me whether it worked.

## Other rules
- All detectors are taken to share one clock. A detector's `delay_ns` is taken off each of its hits as
  it's read, and the rules here go by that corrected time. Pressure readings have no delay.
- A hit's line is bad if its time is before 1970, or 9,000,000,000 seconds or more, either as it's
  written or once it's corrected.
- "Several" detectors and "enough" are both the station's `min_detectors`, which is never less than 2.
- A detector is working between any two of its hits that are at most a silence apart.
- Times are shown in UTC, and intervals start at whole multiples of their length since 1970.
- A hit that's in no shower opens a window. If enough detectors fire in it, up to and including its
  last nanosecond, every hit in it belongs to that shower.
- The same time twice in one file is one hit. Digits past the nanosecond are dropped.
- Blank lines and those that start with `#` are ignored. Any other line that can't be read is skipped
  and reported, as is a missing file. A line isn't used until its newline has been written.
- A file that's replaced or emptied is read again from the top, and the hits already read are kept.
  The message about its bad lines goes at once. One that's moved aside is followed until the new one
  has something in it. Rule 6 doesn't cover such a file, since a panel that's started later can't know
  of the hits that were in it.
- The present is the latest time that two detectors have reached, and not the computer's clock. The
  panel says STALLED if that stands still for 3 seconds longer than the station's silence.
- When a detector starts working more than an hour after it last worked, those hits don't move the
  present until it has worked for 60 seconds in all since that break, even past a later break.
  Meanwhile they're kept. While it has worked to over a silence beyond the present in them, the message
  line names it as ahead, unless it's removed. So does the live view's table, unless it's at fault.
- A shower flashes when it's found, or gains a detector, unless it's over 5 minutes before the newest.
- An interval is judged one silence after its end, and again if hits for it arrive later. So a
  detector whose file is behind shows as silent until it catches up.
- An interval with less than half of its time live has a rate, but no verdict on the sky.
- A detector's usual hit rate is its median over the last 360 intervals, less those whose verdict is a
  change or unclear, those that found it noisy, weak, suspect or silent, and those of any earlier span
  that was a change or unclear, or found it drifting. With fewer than ten left, it's "learning". But five
  will do once it has been learning in ten of the 360, so an early fault is named in its eleventh interval.
- A detector that's learning is suspect if it has five of those intervals, and would be noisy or weak by
  them. It's still shown as "learning", but is otherwise treated as at fault: its showers aren't counted
  to judge the sky, and it becomes "already faulty".
- To judge the sky, showers are counted with the sound detectors, over the time when they all worked.
  A detector is sound if it isn't at fault, and taking it in, in the station's order, leaves nine
  tenths of the live time.
- The usual shower rate is from the last 60 calm intervals of those 360, counted with just the
  detectors that are sound now, less any that has been sound in too few of them. An interval isn't calm
  once a span that it's in is a change or unclear. The graph counts every detector that isn't removed.
- For that comparison, each kind of grouping is corrected for pressure by its share of the usual ones:
  showers by their percentage, chance groupings by the hits' once for each of `min_detectors`, and real
  groups that a chance hit completes by both. Where the shares are uncertain, a rate has to have moved
  for the least correction and for the greatest. A span's size is for the one halfway between.
- "Most detectors" is more than half of those whose usual rate is known, and at least `min_detectors`.
  It has to hold both with and without those that are noisy, weak or already faulty. If it only holds
  with them, the verdict is "Unclear", "maybe from faults", unless the showers have moved too.
- A detector has moved further than the others if it's five standard deviations from their median.
  If most of them moved too, it has to be that far from their combined count as well.
- It isn't noisy, weak or drifting if over half of those that it's measured against have changed the
  same way by at least half its percentage, whether or not they count as moved. Those are the others
  that have an "Of usual", and aren't already faulty. They're "the others" of rule 13.
- A detector that's found noisy or weak is "already faulty" until an interval finds it at its usual
  rate, and the others aren't measured against it. That doesn't start in an interval whose verdict is
  that most detectors moved together, or that rates moved with no pressure reading.
- A fall isn't reported if one pause, too short to count as a silence, would explain it.
- An interval's pressure is the median of its readings, or else the last one of the hour before. A
  reading more than 100 hPa from the reference is a bad line. Intervals with no pressure are left
  uncorrected, and marked `~`.
- An interval is compared with earlier ones of its own kind, with or without a pressure. While there are
  too few of those to know a usual rate, that rate is compared with both kinds, all uncorrected. A fault
  is then named as ever, but a move of the sky is "Unclear", as with no pressure. Neither is learned.
- That goes rate by rate, and "most detectors" also has to hold without those that are compared with both
  kinds. Such a detector is measured against the others' uncorrected rates. For any that has enough of its
  own kind, that's over the intervals that both learn from, if there are enough.
- A reading is skipped if it's more than 5 hPa from the median of those from 30 minutes before it up to
  its own time. That median takes in the reading itself and other skipped ones, but no bad lines. The
  screen says how many were skipped. Of two readings for the same time, the file's first is taken.
- An interval's rate has a warning, on the screen and in its saved line, if the hits a second of the
  detectors that aren't removed, added up and times the window in seconds, are over 0.01. Each
  detector's are over the time when it was working, as in the table.
- A removal changes the past too, and lasts until the panel is closed. A removed detector's hits are
  still read and saved.
- The corrected times decide which hits a save has, their order, and the start that names a shower. But
  each row's own time is the one that the detector's file gave, so it can be out of order, or outside
  the period, by as much as the delays. The save's `# Station:` line has those. A save has just its
  three columns, and so no hit's corrected time.
- A save takes in the end of a shower that starts within its period. A second save of the same
  period gets a number after its name.
- A save names, after "May be incomplete", each detector that has had no hit since the period ended,
  whether it has stopped or its file is behind. Hits that are ahead of the present don't count. It says
  so both on the screen and in the file.
- A save's whole answer is shown for six seconds from when it ends, on as many lines as it takes, and
  above any other key's. A later save's takes its place only once it has been shown for as long as its own
  save took, since until then the key may have been pressed during the save. If the panel is closed that
  soon, the answer is printed on standard error.
- `saved` may be a link to a folder elsewhere, as on another disk. The panel follows no other link that
  leads out of the station's folder.
- It exits with 0 after `q`, 1 if there's no terminal, 2 for bad settings and 130 after Ctrl-C.

### Spans
- Whenever an interval is judged, so are the spans that end with it. A span is a length of time, so an
  interval in which no detector worked takes up its place in one.
- A span pools those of its intervals that have a pressure and, judged alone, were steady. A detector's
  own count also leaves out those that found it noisy, weak or silent. With fewer than half of the
  span's intervals left, there's no verdict, on the sky or on that detector.
- Its usual rates are learned as an interval's are, from those of the last 360 intervals that come
  before it. It needs as many as it's long, and at least ten. The usual shower rate is from the last 60
  calm ones, or from as many as it needs if that's more.
- It's judged as an interval is, but a rate also has to be `slow_percent` from usual to have moved. That
  doesn't apply to how far a detector is from the others. A fall is allowed one unseen pause in all.
- Its showers are counted with the same detectors throughout, in the pooled intervals in which they
  were all sound. A detector is taken in, in the station's order, if that leaves nine tenths of the
  pooled intervals and half of the span.
- A detector that a span would call noisy or weak is drifting, and is no witness in that span. Nor is
  one that the span's last interval found noisy or weak, since they're reported together (rule 9).
- From the next interval, a drifting detector is "already faulty" in intervals and in every span. That
  lasts until a span of the same length finds it usual, or has too few intervals left to know its usual
  rate, and so learns it afresh. As with any that's already faulty, its showers are still counted by an
  interval or a span that doesn't itself find it at fault.
- A detector is shown as drifting while a span that ends with the interval finds it so, unless it's
  noisy, weak or silent. A list of faults has those first.
- A span's change or unclear verdict is shown only in place of "Sky steady": a change first, and then
  the shortest span. A change in the showers has no size if the usual count is 0.
- An unusual period that begins with a span's verdict, on the sky or that a detector is drifting, is
  saved from the start of that span. If several spans find a drift, it's the shortest.
- In the hit rate graph, a bar of several intervals is the mean of those that have a figure.
