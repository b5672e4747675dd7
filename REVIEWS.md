# Reviews

## 9 January 2027, at e764ae7

I tried the built site in Chromium, with simulated waves. There are three bugs.

Below, **the cut** is a capture at 2,000 rows a second, of 230 V and 50 Hz. All three wires are at
0 V from 0.5 s to 5.7 s, the start comes on at 1.5 s and the switch at 5.5 s, and it ends at 7.7 s.

### Bugs, worst first

**1. A capture is given a wrong time or date without a word, which can reverse the trend.**

| The file's notes, or else its name | Right | The page and the log say |
|-|-|-|
| `# Recorded 2027-01-05 2:20 p.m.` | 5 Jan 2027, 14:20 | 5 Jan 2027, 02:20 |
| `# Date: 2027-01-05`, then `# Time: 14:20` on that line or the next | 5 Jan 2027, 14:20 | 5 Jan 2027, 00:00 |
| `# Recorded 2027-01-05 - 14:20` | 5 Jan 2027, 14:20 | 5 Jan 2027, 00:00 |
| `# Date: 2027-01-05`, in `2027-01-05 14-20.csv` | 5 Jan 2027, 14:20 | 5 Jan 2027, 00:00 |
| `# Calibration recorded 2026-03-01`, then `# Recorded 2027-01-05 14:20` | 5 Jan 2027, 14:20 | 1 Mar 2026, 00:00 |
| `2027-01-05 1250kVA.csv` | 5 Jan 2027, with no time | 5 Jan 2027, 12:50 |
| `2027-01-05.csv` | 5 Jan 2027, with no time | 5 Jan 2027, 00:00 |

- Input: four cuts on one day, with 4.0, 4.1, 7.0 and 7.1 s of cranking, noted as
  `# Recorded 2027-01-05 6:10 a.m.`, `9:45 a.m.`, `2:20 p.m.` and `5:05 p.m.`
- Right: cranking is getting slower, from 4.05 s to 7.05 s. SPEC.md asks which stage is, and the log
  goes into a logbook. A time that can't be read shouldn't be shown as some other time.
- Seen: "None of them is clearly slower than it was", and cranking is **Faster**, from 7.05 s to
  4.05 s. It's the same for cut8.csv to cut11.csv with `# Date:` and `# Time:` notes.

**2. A notched wave is given a wrong frequency, and its generator never counts as steady.**

- Input: the cut, at a constant 50.1 Hz, with a notch such as a thyristor UPS or lift drive makes. On
  each live wire, 80 V is taken off from 5° to 10° of the wave, and added from 185° to 190°.
- Right: 50.10 Hz, and "Power cut, generator took over" with 20 ms of recovery, as it is without the
  notch. Every wave is the same length, and the supply is within the steady limits from 5.7 s.
- Seen: "48.88 Hz to 51.77 Hz" between the cursors. It's "Power cut, unfinished", with a recovery that
  runs to the capture's end, and it's left out of the trend. At 6,400 rows a second it's unfinished
  too, and the page says "This capture is never near 230 V and 50 Hz".
- This takes a deep notch just after the zero crossing. With a model of a six-pulse drive, it happened
  in four of ten tries with notches 50% deep, and in none of ten at 20%.

**3. A file's refusal is lost if more files are chosen while its batch is loading.**

- Input: load 100 captures at once, of which the last is cut off in the middle of a row. While the
  button says "Measuring…", which is for about 7 s, press it and choose one more sound capture.
- Right: 100 captures, and "c099.csv wasn't loaded. Line 11141 has 2 values, and not 6." That's what
  the page says without the second choice, and nothing else tells the technician that a cut is missing.
- Seen: 100 captures, and no refusal, not even for one frame.

### For the owner to decide

Each of these is as README.md or a ticket has it, or is left open, but could mislead someone.

1. **Should the log name a wire that was lost alone?** L2 is lost for 5 s, and then all three are.
   The page lists both losses. The log says "Power cut, generator took over" and "Sag 5.0 s", with no
   word of L2, though SPEC.md says that losing one wire is always reported separately.
2. **Should the log's rounding depart from the ticket?** The newest sample's 1.26 s of blackout is
   logged as 1.2 s, so that the stages add up. The ticket's rule gives 1.3 s.
3. **Should each event have its own time?** A capture that's recorded at 09:30 has cuts at 1 s and at
   690 s. Both are dated 09:30, though the second was at 09:41.
4. **Is a break that fades a power cut?** The switch goes back to the mains at 1.0 s and opens at
   1.05 s. Motors let the voltage fade, with a time constant of 0.25 s, until it closes at 2.5 s. It's
   "Switched, then a power cut", with 870 ms of blackout, though the mains never failed.
5. **Should a wrong frequency in an event get a warning?** A generator that takes over at 58 Hz for
   3.3 s gets none, and the log has only "recovery 3.3 s".
6. **Should an overlapping export be refused?** The cut loads a second time if its first 100 rows are
   left off, and then counts twice in the trend.

I also saw these gaps, which README.md gives as rules. A broken wire that's fed back to 120 V is a
sag, and so is a full cut that leaves 30 V. A start that's given up after 1 s is 8.5 s of cranking.
Wires that fade at different rates are listed as lost one by one.

### What else I tried

- 220 random breaks of 21 to 350 ms on one, two or three wires, at 500 to 25,600 rows a second, with
  noise, harmonics and phase jumps. The right wires were listed, no verdict was on the wrong side,
  and the stages followed each other and added up in the log.
- 60 breaks that began 5 to 9.5 ms before the switch signal. None was titled a power cut.
- 40 breaks of 2 to 30 ms with the lost limit at 150 V. None had its wires listed apart.
- A generator that dies after taking over, a switch to a dead source, a flickering mains, a dead
  capture, one of five cycles, 60 Hz, and 400 V.
- Removing six captures and undoing them all, changes from a second tab, a full disk, and odd numbers
  and dates in the forms. Nothing was lost without a message. A double click on a piece of
  equipment's Remove takes the next one too, and each has its Undo.
- 400 captures, which reopen in 3 s, and a capture of 38 MB with 741 events, which loads in 3 s.
