# Notes

## Rules that must always hold
1. A hit belongs to at most one shower.
2. A shower needs several different detectors.
3. Rates count only the time when enough detectors were working.
4. One detector that rises or drifts alone is never reported as a change in the sky.
5. A detector that I've removed has no say in any shower, rate or report.
6. What I see doesn't depend on which file was written first, or on when I started the panel.
7. A saved period has every raw hit of that period, or says whose may still be to come. It never
   replaces an earlier save.
8. What's reported as a change or a fault never teaches a usual hit rate. If an interval reported it by
   itself, those hits never count in a span either.
9. A detector that a report calls noisy or weak is never its evidence for a sky change.
10. If a detector's hits are all late by just its delay, I see the same showers, rates and verdicts as
    if they had been on time.
11. A detector isn't blamed for a change of which most of the others show at least half.
12. Neither the weather that's allowed for, nor the barometer's starting or stopping, is a change in
    the sky.
13. Every save tells me whether it worked.

## Other rules
These use README.md's words, and leave out what it says.

### Files
- Blank lines and those that start with `#` are ignored, and a line isn't used until its newline has
  been written. Digits past the nanosecond are dropped.
- A bad line is skipped and reported, as is a missing file. A line is bad if it can't be read, if its
  time is before 1970 or is 9,000,000,000 seconds or more, as it's written or once it's corrected, or if
  its pressure is more than 100 hPa from the reference.
- If a file has the same time twice, the first is taken.
- A file that's replaced or emptied is read again from the top, and the hits already read are kept.
  The message about its bad lines goes at once. One that's moved aside is followed until the new one
  has something in it. Rule 6 doesn't cover such a file, since a panel that's started later can't know
  of the hits that were in it.
- The panel follows no link that leads out of the station's folder, apart from `saved`.

### Time
- Times are shown in UTC, and intervals start at whole multiples of their length since 1970.
- The present is the latest time that two detectors have reached, and not the computer's clock. The
  panel says STALLED if that stands still for 3 seconds longer than the station's silence.
- When a detector starts working more than an hour after it last worked, those hits don't move the
  present until it has worked for 60 seconds in all since that break, even past a later break.
  Meanwhile they're kept. While it has worked to over a silence beyond the present in them, the message
  line names it as ahead, unless it's removed. So does the live view's table, unless it's at fault.
- An interval and its spans are judged one silence after its end, and again if hits for it arrive later.
  So a detector whose file is behind shows as silent until it catches up.

### Showers and rates
- A hit that's in no shower opens a window. If enough detectors fire in it, up to and including its
  last nanosecond, every hit in it belongs to that shower.
- An interval with less than half of its time live still has a rate. Rates and the graph count every
  detector that isn't removed.
- An interval has the warning about chance if the hits a second of the detectors that aren't removed,
  added up and times the window in seconds, are over 0.01. Each detector's are over the time when it was
  working, as in the table.

### Pressure
- An interval's pressure is the median of its readings, or else the last one of the hour before.
  Intervals with no pressure are left uncorrected, and marked `~`.
- A reading is skipped if it's more than 5 hPa from the median of those from 30 minutes before it up to
  its own time. That median takes in the reading itself and other skipped ones, but no bad lines. The
  screen says how many were skipped.
- The fallback to both kinds of interval goes rate by rate, so that a detector that joins, or was noisy
  when the barometer started, doesn't hide a change in the others. A burst of showers is therefore a SKY
  CHANGE from five calm intervals after the barometer starts, and a move of the hit rates from ten.
- By a rate that's compared with both kinds, a fault is named as ever, but a move of the sky is
  "Unclear", as with no pressure. Such a detector is measured against the others' uncorrected rates. For
  any that has enough of its own kind, that's over the intervals that both learn from, if there are enough.
- When showers are compared, each kind of grouping is corrected by its share of the usual ones: showers
  by their percentage, chance groupings by the hits' once for each of `min_detectors`, and real groups
  that a chance hit completes by both. Where the shares are uncertain, a rate has to have moved for the
  least correction and for the greatest. A span's size is for the one halfway between.

### Usual rates
- Nothing is learned from an interval that was a change or unclear, by itself or in an earlier span.
- A detector's usual hit rate is its median over the rest of the last 360 intervals, less those that
  found it noisy, weak, suspect or silent, and those of a span that found it drifting. With fewer than ten
  left, it's learning. But five will do once it has been learning in ten of the 360.
- A detector that's learning is suspect if it has five of those intervals, and would be noisy or weak by
  them. It's shown as "learning", but it isn't sound, and it becomes already faulty as a noisy one does.
- The usual shower rate is from the last 60 calm intervals of the 360, which are those that were steady
  or learning. It's counted with the detectors that are sound now, less any that has been sound in too few
  of them.

### Verdicts
- Detectors are taken in as sound in the station's order, each if that leaves nine tenths of the live
  time. Their showers are counted over the time when they all worked.
- If "most detectors" moved only when those that are noisy, weak or already faulty are counted, the
  verdict is "Unclear", "maybe from faults", unless the showers have moved too.
- A detector is measured against the others that have an "Of usual", and aren't already faulty. They're
  "the others" of rule 11, whose changes needn't count as moves. It has moved further than them if it's
  five standard deviations from their median, and, if most of them moved too, from their combined count.
- A detector doesn't become already faulty in an interval whose verdict is that most detectors moved
  together, or that rates moved with no pressure reading. While it's already faulty, its showers are still
  counted by an interval or a span that doesn't itself find it at fault.
- A fall isn't reported if one pause, too short to count as a silence, would explain it. A span is
  allowed one such pause in all.

### Spans
- A span is a length of time, so an interval in which no detector worked takes up its place in one. With
  fewer than half of its intervals left to pool, there's no verdict, on the sky or on a detector.
- Its usual rates are learned from those of the last 360 intervals that come before it and have a
  pressure. If it needs more than 60, the usual shower rate is from that many.
- `slow_percent` doesn't apply to how far a detector is from the others.
- Its showers are counted with the same detectors throughout, in the pooled intervals in which they
  were all sound. A detector is taken in, in the station's order, if that leaves nine tenths of the
  pooled intervals and half of the span. One that its last interval found noisy or weak is left out.
- A drifting detector is already faulty from the next interval on, in intervals and in every span. One that
  a span's last interval found noisy or weak is already faulty in that span.
- Where several spans have something to report, a change comes first, and then the shortest span. That's
  also the span that an unusual period is saved from. A change in the showers has no size if the usual
  count is 0.

### The screen
- A shower flashes when it's found, or gains a detector, unless it's over 5 minutes before the newest.
- A detector is shown as drifting while a span that ends with the interval finds it so, unless it's
  noisy, weak or silent. A list of faults has those first.
- In the hit rate graph, a bar of several intervals is the mean of those that have a figure.
- A removal lasts until the panel is closed.
- It exits with 0 after `q`, 1 if there's no terminal, 2 for bad settings and 130 after Ctrl-C.

### Saves
- A save takes in the end of a shower that starts within its period. A second save of the same
  period gets a number after its name.
- A row's raw time can be out of order, or outside the period, by as much as the delays.
- A save names, after "May be incomplete", each detector that has had no hit since the period ended,
  whether it has stopped or its file is behind. Hits that are ahead of the present don't count. It says
  so both on the screen and in the file.
- A save's whole answer is shown, on as many lines as it takes, and above any other key's. A later save's
  takes its place only once it has been shown for as long as its own save took, since until then the key
  may have been pressed during the save. If the panel is closed that soon, the answer is printed on
  standard error.
