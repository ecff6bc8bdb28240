# Reviews

## 2027-01-07, at 05c9764

I ran the built panel in a terminal, on made-up stations with random hits. Unless it says otherwise,
a station below has the settings of README.md's example, one true pressure reading a minute, 20 hits
a second in each detector, and 1.2 showers a second. A detector is in half of the showers, within
400 ns. Hits and showers follow the pressure by just the station's two percentages.

**What I tried, and found right**
- 30 random stations with delays, ties, hits on the edges of windows and silences, and repeated lines,
  written in pieces and out of order, with removals. Saved rows, showers, counts and live times matched
  a separate model, and each save was the same as that of a panel opened afterwards.
- Odd values of `delay_ns`, nights in 1970 and 2255, control characters in the station's name, and
  terminals from 1 by 1 to 300 by 80.
- Files that are cut short, emptied, replaced or pipes, a save appended to a hit file, and two panels
  saving at once.
- Nights of up to 12 hours with weather, steps and drifts, and intervals from a second to an hour.

### Bugs, worst first

**1. The weather alone gives a SKY CHANGE, when most groupings are by chance.**
- Input: seven detectors with 600 hits a second, and `min_detectors` 2. Two hours at 658 hPa, and then
  three hours of the next night at 642 hPa, in the same files. The sky doesn't change.
- Right answer: "Sky steady". The barometer and both percentages are exact, and the spec has the panel
  allow for chance and for pressure. README.md says that chance groupings are left in to judge the sky,
  but none of its limits covers this. The array has a hit in under 1% of the windows, so there's no
  warning about chance.
- What it did: "SKY CHANGE: showers fell 5.5% over 10 min" 29 minutes into the second night, and a SKY
  CHANGE in 150 of its 180 intervals. The panel's own corrected rate averaged 52.6 a minute on the
  first night and 52.1 on the second. Another seed did the same, and with the pressures swapped it said
  "showers rose". A difference of 10 hPa gave 102 intervals of "Unclear: showers fell". With the same
  pressure on both nights, or with `min_detectors` 3, it stayed steady.

**2. A large array with passing faults takes minutes to open, and again at each `x`.**
- Input: 100 detectors for 12 hours (89 million hits). Each is in 30% of the showers, whose hits are
  spread over 3000 ns, which is a little more than the window. In every fifth minute one detector, the
  next in turn, has 200 hits a second.
- Right answer: seconds. Without those noisy minutes, the night opens in 18 s and a removal takes 13 s.
  README.md gives about 3 s for three hours of 100 detectors.
- What it did: it took 208 s to open, and 200 s to remove a detector, with the screen standing still.
- Three hours of that night take 48 s, against 6 s with no faults, and 3 s with the faults but showers
  within 400 ns. Afterpulses do it too: with showers within 400 ns, and 5% of hits followed by another
  0.5 to 4.5 µs later, the 12 hours take 60 s, against 14 s with no faults.

**3. A save follows a link out of the station's folder.**
- Input: in the station's folder, `mkdir ../out; ln -s ../out saved`, and then press `s`. It's the same
  if the link is absolute, or is made while the panel runs.
- Right answer: "NOT SAVED". NOTES.md says that the panel follows no link that leads out of the
  station's folder, and it does refuse such a link at hits/, a hit file, pressure.txt or station.json.
- What it did: it said "Wrote saved/2027-01-07_001300-001400.csv", and wrote that file in ../out. If
  saving to another disk in this way is wanted, it's the line in NOTES.md that's wrong.

### For the owner to decide

Each of these follows from the rules as they're written, but could mislead the observer. I saw them all.

- **A detector that goes noisy in the sixth to tenth minute can blind the panel for six hours.** Four
  detectors have 100 hits a second, `min_detectors` is 2, and C has 2000 from 00:07. The panel says
  "Unclear: showers rose, maybe from one detector" for 356 minutes, and then learns the noise as usual.
  It never names C, and misses a 50% rise of all four at 01:40. If the noise starts at 00:12, both are
  reported.
- **When the barometer starts or stops, whatever is going on is learned as usual.** With no readings
  until 01:00, and hit rates 30% up from 00:40 to 01:30, the rise turns into "Sky steady". The normal
  sky after it is "SKY CHANGE: most detectors fell together" for 351 minutes. Likewise a detector at 15
  times its rate stops being noisy an hour after the last reading, and is "weak" once it's mended.
- **A slow change in just the showers is missed sooner than README.md's limit says.** That gives 360
  intervals, but the usual shower rate follows the last 60. With seven detectors, a rise of 20% spread
  over 240 minutes was "Sky steady" throughout, with each of three seeds. One of 40% was reported.
- **Two clocks that slip are reported as the sky.** With 3 showers a second, and two of seven detectors
  going 50 µs off in opposite ways, it says "SKY CHANGE: showers fell", and names no fault. All
  detectors are taken to share a clock, but README.md's limits don't say so.
- **A large detector can be blamed for a real change.** With A at 2000 hits a second and four others at
  20, all rise 5% for half an hour. The first report is "Sky steady" with A noisy, and A is called noisy
  or drifting in several more intervals, which invites the observer to remove the best detector.
- **In a station of two, a dead detector is shown as "ok".** Ten minutes after B's last hit, with A's
  hits still coming, the panel says STALLED, and the table has both as "ok" at 20 hits a second.
- **A link that stays in the station's folder can be refused.** hits/A.txt as a link to `../a`, or to
  that file's absolute path, gives "access is denied". A link to a file beside it works.

## 2027-01-07, at 6065e8f

A second look at the same code, where the review above didn't go. I ran the built panel in a terminal
of 80 by 24, on stations made up as above, at a constant 650 hPa unless it says otherwise.

**What I tried, and found right**
- 200 random nights of up to 13 hours, in which one detector rose in steps, ramps and bursts while others
  stopped and returned. None had a SKY CHANGE, or called another detector noisy, weak or drifting.
- 60 nights with sky changes, faults and wild pressure readings, written in pieces and out of order
  while keys were pressed. Every verdict and rate, spans' too, matched a panel opened afterwards.
- The folder given as `.`, `..` or a link, Windows line ends, and Ctrl-C, SIGTERM and SIGHUP during a
  save. No half of a CSV file was left, though the two signals leave a hidden `.saving~` file.
- Up to 800 detectors (three hours open in 39 s), a clock ten hours slow, and files that are replaced by
  copies again and again (the keys wait up to 5 s, with 30 million hits).

### Bugs, worst first

**1. A save that takes over 6 seconds shows no answer, even if it failed.**
- Input: seven detectors with 600 hits a second for three hours, of which G stops at 02:58. Press `m`,
  go to the first interval, and press `s`. That's 45 million rows, 1.1 GB, and about 10 s. To stand in
  for a disk that fills up, start the panel by `trap '' XFSZ; prlimit --fsize=950000000 shower-panel …`.
- Right answer: "NOT SAVED" with the limit, and "Wrote … May be incomplete: G" without it, as for a short
  save. NOTES.md says that the warning is given both on the screen and in the file.
- What it did: in both cases the screen stood still, and then the message line had just the legend. I
  read it every 20 ms or so. With the limit, saved/ was empty, so a lost save looks just like a good one.
  After the good one, a second `s` said "Wrote" for a file of just the first minute.
- With a limit of 1000 bytes it fails at once, and says so for 6 s. A save that waits 5 s for another
  panel's shows "NOT SAVED: it's busy" for one second.

**2. A change that every detector sees, a little unequally, ends with all of them called faulty.**
- Input: four detectors with 600 hits a second. From 00:40 to 01:00, A rises by 24%, B by 28%, C by 32%
  and D by 36%, as they might if each had a different share of its hits from the sky.
- Right answer: SKY CHANGE throughout, or at least no fault in A. README.md calls a detector noisy if it
  moved "further than the others'", and A moved least. The rates are the same for all 20 minutes.
- What it did: "SKY CHANGE: most detectors rose together", with D noisy, for 7 minutes. Then it said
  "Unclear: rates rose, maybe from faults", and added C, B and A in turn. The last 9 minutes had "A
  noisy, B noisy, C noisy, D noisy". With another seed it was the last 12. So the observer is invited to
  remove good detectors during a real event.
- At 20 hits a second, factors of 2, 2.3, 2.6 and 2.9 do the same. So do spans: at 200 a second, falls of
  2, 3, 4 and 5% from 02:30 to 04:00 gave a SKY CHANGE for 20 minutes, and later 68 with all four drifting.

**3. A long span drops a change a minute or two after finding it.**
- Input: seven detectors, `"spans": [10, 180]`, and all hit rates 3% up from 07:00 until the end, at 13:20.
- Right answer: a SKY CHANGE that lasts for hours. README.md allows 180, and says that a change is learned
  as usual only once fewer than ten of the last 360 intervals are free of it. About 240 still were.
- What it did: "SKY CHANGE: most detectors rose … over 180 min" at 08:55 and 08:56, and then "Sky steady"
  for the remaining 263 minutes. Two other seeds gave one minute and two. A span of 170 gives 22 minutes,
  and the default spans give about 230. With `[180]`, a detector that's 6% up is drifting for two minutes.
- This does follow from NOTES.md's rule that a span needs as many earlier intervals as it's long, so that
  rule or the limit of 180 may be what's wrong.

### For the owner to decide

I saw each of these, and none came with a warning.

- **Times that are written to the microsecond spoil the chance estimate.** Seven detectors have 600 hits a
  second, `min_detectors` is 2, and the true rate is 67.5 a minute. With six decimal places in the files,
  the corrected rate averaged 496. README.md doesn't say how fine the times have to be.
- **The rate runs low well before the warning about chance.** With all nine places, that station averaged
  50 and 53 over two nights of three hours, with a hit in 0.84% of the windows. At 20 hits a second it's 67.5.
- **README.md's gap on a noise hit that joins a real group can be the whole rate.** A and B are stacked, with
  50 pairs a second, and C and D have 500 unrelated hits a second. No real group has three detectors, but
  the panel shows 12 showers a minute, and 0.03 by chance.
- **A shared clock that's set back is reported as the sky.** With 100 hits a second, a step back of 5 s gives
  "SKY CHANGE: most detectors rose together" for that minute, though every file's times run backwards there.
  At 2000 a second, a repeated leap second is enough.
- **Counters that ring are called faulty.** If each pulse gives one to eight lines, 100 ns apart and 2.6 on
  average, 60 of 300 intervals name a fault in seven detectors that never change.
- **The same hits in two files count as two detectors.** With B's file a copy of A's, and `min_detectors` 2,
  every hit is a shower: 1430 a minute, and "Sky steady".
- **Slow detectors with the default silence give rates that are far too high.** Four at one hit a second
  average 6.6 a minute for a true 3.9, and at half a hit a second it's 18. The verdicts say "Too few", but
  nothing on the screen points to `silence_ms`.
- **Looking back shows no date but the present's.** With two nights in the files, `p` goes to a change on
  7 January, and the screen says "2027-01-09 … LOOKING BACK" above "00:30:00 SKY CHANGE".
- **The table cuts long names to eight letters,** however wide the terminal. With scintillator-1 to -7,
  every row that `x` picks from says "scintill…". At 80 columns, "May be incomplete" shows just one such name.
- **If the folder is a link, and that's pointed at another station,** the panel adds the two stations' hits
  together, under the first one's settings, and saves the mixture in the second one's folder.
- **Memory isn't about 10 bytes a hit if most hits are in showers.** Two paddles with 100 showers a second
  take 620 MB for 10 million hits.
