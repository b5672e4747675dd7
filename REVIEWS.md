# Reviews

Bugs 1, 4 and 5 have since been fixed, and questions 1 and 7 settled, as README.md now says. The rest
stand.

## 9 January 2027, at e764ae7

I tried the built site in Chromium, with simulated waves. There are three bugs.

Below, **the cut** is a capture at 2,000 rows a second, of 230 V and 50 Hz. All three wires are at
0 V from 0.5 s to 5.7 s, the start comes on at 1.5 s and the switch at 5.5 s, and it ends at 7.7 s.

### Bugs, worst first

**1. A capture is given a wrong time or date without a word, which can reverse the trend.**

| The file's notes, or else its name | Right | The page and the log say |
|-|-|-|
| `# Recorded 2027-01-05 2:20 p.m.` | 5 Jan 2027, 14:20 | 5 Jan 2027, 02:20 |
| `# Date: 2027-01-05`, then `# Time: 14:20` on that line or the next | 5 Jan 2027, 14:20 | 5 Jan 2027, 00:00 |
| `# Recorded 2027-01-05 - 14:20` | 5 Jan 2027, 14:20 | 5 Jan 2027, 00:00 |
| `# Date: 2027-01-05`, in `2027-01-05 14-20.csv` | 5 Jan 2027, 14:20 | 5 Jan 2027, 00:00 |
| `# Calibration recorded 2026-03-01`, then `# Recorded 2027-01-05 14:20` | 5 Jan 2027, 14:20 | 1 Mar 2026, 00:00 |
| `2027-01-05 1250kVA.csv` | 5 Jan 2027, with no time | 5 Jan 2027, 12:50 |
| `2027-01-05.csv` | 5 Jan 2027, with no time | 5 Jan 2027, 00:00 |

- Input: four cuts on one day, with 4.0, 4.1, 7.0 and 7.1 s of cranking, noted as
  `# Recorded 2027-01-05 6:10 a.m.`, `9:45 a.m.`, `2:20 p.m.` and `5:05 p.m.`
- Right: cranking is getting slower, from 4.05 s to 7.05 s. SPEC.md asks which stage is, and the log
  goes into a logbook. A time that can't be read shouldn't be shown as some other time.
- Seen: "None of them is clearly slower than it was", and cranking is **Faster**, from 7.05 s to
  4.05 s. It's the same for cut8.csv to cut11.csv with `# Date:` and `# Time:` notes.

**2. A notched wave is given a wrong frequency, and its generator never counts as steady.**

- Input: the cut, at a constant 50.1 Hz, with a notch such as a thyristor UPS or lift drive makes. On
  each live wire, 80 V is taken off from 5° to 10° of the wave, and added from 185° to 190°.
- Right: 50.10 Hz, and "Power cut, generator took over" with 20 ms of recovery, as it is without the
  notch. Every wave is the same length, and the supply is within the steady limits from 5.7 s.
- Seen: "48.88 Hz to 51.77 Hz" between the cursors. It's "Power cut, unfinished", with a recovery that
  runs to the capture's end, and it's left out of the trend. At 6,400 rows a second it's unfinished
  too, and the page says "This capture is never near 230 V and 50 Hz".
- This takes a deep notch just after the zero crossing. With a model of a six-pulse drive, it happened
  in four of ten tries with notches 50% deep, and in none of ten at 20%.

**3. A file's refusal is lost if more files are chosen while its batch is loading.**

- Input: load 100 captures at once, of which the last is cut off in the middle of a row. While the
  button says "Measuring…", which is for about 7 s, press it and choose one more sound capture.
- Right: 100 captures, and "c099.csv wasn't loaded. Line 11141 has 2 values, and not 6." That's what
  the page says without the second choice, and nothing else tells the technician that a cut is missing.
- Seen: 100 captures, and no refusal, not even for one frame.

### For the owner to decide

Each of these is as README.md or a ticket has it, or is left open, but could mislead someone.

1. **Should the log name a wire that was lost alone?** L2 is lost for 5 s, and then all three are.
   The page lists both losses. The log says "Power cut, generator took over" and "Sag 5.0 s", with no
   word of L2, though SPEC.md says that losing one wire is always reported separately.
2. **Should the log's rounding depart from the ticket?** The newest sample's 1.26 s of blackout is
   logged as 1.2 s, so that the stages add up. The ticket's rule gives 1.3 s.
3. **Should each event have its own time?** A capture that's recorded at 09:30 has cuts at 1 s and at
   690 s. Both are dated 09:30, though the second was at 09:41.
4. **Is a break that fades a power cut?** The switch goes back to the mains at 1.0 s and opens at
   1.05 s. Motors let the voltage fade, with a time constant of 0.25 s, until it closes at 2.5 s. It's
   "Switched, then a power cut", with 870 ms of blackout, though the mains never failed.
5. **Should a wrong frequency in an event get a warning?** A generator that takes over at 58 Hz for
   3.3 s gets none, and the log has only "recovery 3.3 s".
6. **Should an overlapping export be refused?** The cut loads a second time if its first 100 rows are
   left off, and then counts twice in the trend.

I also saw these gaps, which README.md gives as rules. A broken wire that's fed back to 120 V is a
sag, and so is a full cut that leaves 30 V. A start that's given up after 1 s is 8.5 s of cranking.
Wires that fade at different rates are listed as lost one by one.

### What else I tried

- 220 random breaks of 21 to 350 ms on one, two or three wires, at 500 to 25,600 rows a second, with
  noise, harmonics and phase jumps. The right wires were listed, no verdict was on the wrong side,
  and the stages followed each other and added up in the log.
- 60 breaks that began 5 to 9.5 ms before the switch signal. None was titled a power cut.
- 40 breaks of 2 to 30 ms with the lost limit at 150 V. None had its wires listed apart.
- A generator that dies after taking over, a switch to a dead source, a flickering mains, a dead
  capture, one of five cycles, 60 Hz, and 400 V.
- Removing six captures and undoing them all, changes from a second tab, a full disk, and odd numbers
  and dates in the forms. Nothing was lost without a message. A double click on a piece of
  equipment's Remove takes the next one too, and each has its Undo.
- 400 captures, which reopen in 3 s, and a capture of 38 MB with 741 events, which loads in 3 s.

## 9 January 2027, a second look, at 69c569d

The code is as it was for the review above, so its three bugs stand. I tried the built site in
Chromium, with simulated waves, where that review didn't look. There are five more bugs. **The cut**
is as above, and captures have 2,000 rows a second unless said.

### Bugs, worst first

**4. A recorder's offset makes sags and drop-outs that never happened.** Each row is a 50 Hz sine
wave, with a constant added to every sample. Without the constant, each gets the right answer.

| Input | Right | Seen |
|-|-|-|
| 230 V, with 188 V from 1 s to 2 s, and 6 V added | The lift drives rode through, since they run on 184 V | "Probably dropped out", in a dip of 985 ms |
| The same with 186 V, and 3 V added | The same | "Probably dropped out", in a dip of 995 ms |
| The cut on a supply of 212 V, with 6 V added | "Power cut, generator took over", since low is under 207 V | "Power cut, unfinished", with 495 ms of sag and 2 s of recovery, and left out of the trend |

- The page contradicts itself. Click that dip of 985 ms, and the lowest RMS is 188 V on every wire.
  Click that sag, and it's 212 V. The log carries the wrong verdict.
- It takes a supply that's within about the offset of a limit. A second harmonic of 2% did the same
  to the cut at 209 V.

**5. One row's spike cuts a transfer short.**

- Input: the cut, but it lasts until 5.9 s and leaves 15 V on the wires, which is under the lost
  limit. At 5.55 s, a single row of L1 has 200 V added, as a contactor's coil might cause.
- Right: 400 ms of transfer. That's what the page says without the spike, or with it on wires that
  are at 0 V. L2 and L3 are lost throughout.
- Seen: transfer 45 ms, recovery 10 ms, blackout 345 ms and recovery 20 ms. The changeover counts in
  the trend, and there's no warning.

**6. "Download CSV" can give a file that the page won't load.**

- Input: the cut, run on to 900 s, with times to four decimals and volts to one, which is 57.1 MB.
  Load it, download it, remove the capture, and load the download.
- Right: the capture is back, as it was for one of 48 MB.
- Seen: the download is 62.5 MB, and "long.csv wasn't loaded. It's over 60 MB."

**7. A switch signal that pulses freezes the page for over a minute, each time that it's opened.**

- Input: the cut at 1,000 rows a second, run on to 1,200 s, which is 37 MB. From 5.5 s, `switch` is on
  and off for 10 ms each, as it would be if the recorder sensed an AC coil. That isn't the signal
  that README.md asks for, but the page accepts and saves it.
- Right: an answer or a refusal in seconds. With a steady signal, it loads in 4 s and reopens in 1 s.
- Seen: it loads in 79 s, and the page then takes 66 s to reopen. One of 200 s loads in 4 s.

**8. The cursors call 230 V "Too weak to measure".**

- Input: the cut. Click Recovery in the table of stages.
- Right: no frequency, since it's next to the break, but not for that reason. The readings beside
  the tower say "230 V" and "not timed" for the same moment.
- Seen: on each wire, the lowest RMS is 230 V, and the frequency is "Too weak to measure".

### For the owner to decide

7. **Should a mains that comes back and fails again count as cranking?** It fails at 0.5 s, returns
   at 2.5 s and fails at 3.3 s. The start is on from 1.5 s to 2.6 s, and again from 4.3 s, and the
   switch moves at 8.3 s. By README.md's rule, that's 6.8 s of cranking, though the generator took
   its usual 4 s. Two such cuts after two plain ones give "Cranking takes 2.80 s longer than it
   did", which blames a sound generator.
8. **Is a relay's bounce a start?** On a switch back to the mains, both signals go off at 1.0 s, and
   the break is from 1.03 s to 1.23 s. The start bounces on for 1 ms at 1.003 s. README.md counts even
   one row as a start, so it's "Switched, then a power cut", with 225 ms of cranking, in the log too.
   With the signals moved by half a millisecond at a time, the bounce counted in six of ten tries.
9. **Should the angles between the wires be checked?** L2 breaks, and is fed 215 V from L1 through a
   load, in step with L1. That's "Nothing happened". A generator that turns the wrong way is an
   ordinary changeover. Three-phase motors would bear neither.
10. **Should a big swell of two cycles get a warning?** 400 V on every wire for 40 ms is "Nothing
    happened".
11. **Should there be a limit on what's saved?** Each capture of 49 MB adds about 0.4 s to opening the
    page. With 140 of them it took 46 s, and the page held over 5 GB. Nothing was lost on this
    machine, which has 24 GB. I didn't try a smaller one.

### What else I tried

- 1,500 random clicks, drags, zooms, keys and replays on the samples. There was no error, and the
  time from A to B always matched the cursors. Nothing overflows a screen that's 360 pixels wide.
- Downloading and loading again at 500, 2,000, 3,333 and a million rows a second, which gave the same
  stages and losses.
- Files with NaN, empty cells, semicolons and decimal commas, tabs, CR or CRLF, UTF-16, a footer, or
  the same capture twice. Each was read rightly or refused. One of RMS values got its warning. A rate
  of 499.99 is refused as "500 samples a second, and it needs from 500".
- A start at the instant of the cut, three tries at cranking, a test run, poles that open one by one,
  and a mains that returns just before the switch moves. Each went by README.md's rules.
- Steady supplies with 7% of harmonics, at 209 to 251 V. They had no event or warning at 1,000 or
  2,000 rows a second. At 500, 49.1 Hz got a false warning of 48.65 Hz, and at 640, 209 V was a sag.
- Sorting 37 pieces of equipment, with markup and accents in their names, and then editing and
  removing. Each button acted on its own row.
