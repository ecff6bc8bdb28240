# Reviews

## 2027-01-07, at 05c9764

I ran the built panel in a terminal, on made-up stations with random hits. Unless it says otherwise,
a station below has the settings of README.md's example, one true pressure reading a minute, 20 hits
a second in each detector, and 1.2 showers a second. A detector is in half of the showers, within
400 ns. Hits and showers follow the pressure by just the station's two percentages.

**What I tried, and found right**
- 30 random stations with delays, ties, hits on the edges of windows and silences, and repeated lines,
  written in pieces and out of order, with removals. Saved rows, showers, counts and live times matched
  a separate model, and each save was the same as that of a panel opened afterwards.
- Odd values of `delay_ns`, nights in 1970 and 2255, control characters in the station's name, and
  terminals from 1 by 1 to 300 by 80.
- Files that are cut short, emptied, replaced or pipes, a save appended to a hit file, and two panels
  saving at once.
- Nights of up to 12 hours with weather, steps and drifts, and intervals from a second to an hour.

### Bugs, worst first

**1. The weather alone gives a SKY CHANGE, when most groupings are by chance.**
- Input: seven detectors with 600 hits a second, and `min_detectors` 2. Two hours at 658 hPa, and then
  three hours of the next night at 642 hPa, in the same files. The sky doesn't change.
- Right answer: "Sky steady". The barometer and both percentages are exact, and the spec has the panel
  allow for chance and for pressure. README.md says that chance groupings are left in to judge the sky,
  but none of its limits covers this. The array has a hit in under 1% of the windows, so there's no
  warning about chance.
- What it did: "SKY CHANGE: showers fell 5.5% over 10 min" 29 minutes into the second night, and a SKY
  CHANGE in 150 of its 180 intervals. The panel's own corrected rate averaged 52.6 a minute on the
  first night and 52.1 on the second. Another seed did the same, and with the pressures swapped it said
  "showers rose". A difference of 10 hPa gave 102 intervals of "Unclear: showers fell". With the same
  pressure on both nights, or with `min_detectors` 3, it stayed steady.

**2. A large array with passing faults takes minutes to open, and again at each `x`.**
- Input: 100 detectors for 12 hours (89 million hits). Each is in 30% of the showers, whose hits are
  spread over 3000 ns, which is a little more than the window. In every fifth minute one detector, the
  next in turn, has 200 hits a second.
- Right answer: seconds. Without those noisy minutes, the night opens in 18 s and a removal takes 13 s.
  README.md gives about 3 s for three hours of 100 detectors.
- What it did: it took 208 s to open, and 200 s to remove a detector, with the screen standing still.
- Three hours of that night take 48 s, against 6 s with no faults, and 3 s with the faults but showers
  within 400 ns. Afterpulses do it too: with showers within 400 ns, and 5% of hits followed by another
  0.5 to 4.5 µs later, the 12 hours take 60 s, against 14 s with no faults.

**3. A save follows a link out of the station's folder.**
- Input: in the station's folder, `mkdir ../out; ln -s ../out saved`, and then press `s`. It's the same
  if the link is absolute, or is made while the panel runs.
- Right answer: "NOT SAVED". NOTES.md says that the panel follows no link that leads out of the
  station's folder, and it does refuse such a link at hits/, a hit file, pressure.txt or station.json.
- What it did: it said "Wrote saved/2027-01-07_001300-001400.csv", and wrote that file in ../out. If
  saving to another disk in this way is wanted, it's the line in NOTES.md that's wrong.

### For the owner to decide

Each of these follows from the rules as they're written, but could mislead the observer. I saw them all.

- **A detector that goes noisy in the sixth to tenth minute can blind the panel for six hours.** Four
  detectors have 100 hits a second, `min_detectors` is 2, and C has 2000 from 00:07. The panel says
  "Unclear: showers rose, maybe from one detector" for 356 minutes, and then learns the noise as usual.
  It never names C, and misses a 50% rise of all four at 01:40. If the noise starts at 00:12, both are
  reported.
- **When the barometer starts or stops, whatever is going on is learned as usual.** With no readings
  until 01:00, and hit rates 30% up from 00:40 to 01:30, the rise turns into "Sky steady". The normal
  sky after it is "SKY CHANGE: most detectors fell together" for 351 minutes. Likewise a detector at 15
  times its rate stops being noisy an hour after the last reading, and is "weak" once it's mended.
- **A slow change in just the showers is missed sooner than README.md's limit says.** That gives 360
  intervals, but the usual shower rate follows the last 60. With seven detectors, a rise of 20% spread
  over 240 minutes was "Sky steady" throughout, with each of three seeds. One of 40% was reported.
- **Two clocks that slip are reported as the sky.** With 3 showers a second, and two of seven detectors
  going 50 µs off in opposite ways, it says "SKY CHANGE: showers fell", and names no fault. All
  detectors are taken to share a clock, but README.md's limits don't say so.
- **A large detector can be blamed for a real change.** With A at 2000 hits a second and four others at
  20, all rise 5% for half an hour. The first report is "Sky steady" with A noisy, and A is called noisy
  or drifting in several more intervals, which invites the observer to remove the best detector.
- **In a station of two, a dead detector is shown as "ok".** Ten minutes after B's last hit, with A's
  hits still coming, the panel says STALLED, and the table has both as "ok" at 20 hits a second.
- **A link that stays in the station's folder can be refused.** hits/A.txt as a link to `../a`, or to
  that file's absolute path, gives "access is denied". A link to a file beside it works.
