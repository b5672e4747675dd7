# Anatomy of a Changeover

This is a web page for the technicians of a building that runs on mains and a standby generator. You
give it a *capture*, which is a recording of the three supply wires through a power cut. It shows
the voltages down to single waves, and times each stage from the mains failing to a steady
generator. It also says what equipment probably dropped out, and which stage is getting slower. It
has no server, so all that you load or enter stays in your browser.

## Running it

The page is written in Stet, whose pages are experimental, and it has only been tried in Chromium.

    stet run --watch    # serves it at http://127.0.0.1:8080
    stet test           # runs the tests, which need Chromium
    stet test --scripts # also tries the built site, with Python 3
    stet prove          # proves the claims
    stet release        # writes the site to site/dist

It opens on ten simulated captures from a Lagos tower, which are never mixed with your own.

## From a capture to what dropped out

A capture is a CSV file with a row for each instant. This command makes one, in which the mains
fails at 0.5 s, the generator is told to start at 1.5 s, the switch is told to move at 5.5 s, and
the voltage is back at 5.7 s.

```sh
python3 - > cut.csv <<'END'
from math import sin, tau
print("# Recorded 2027-01-05 14:20")
print("time,L1,L2,L3,start,switch")
for row in range(15400):
    t = row / 2000
    peak = 0 if 0.5 <= t < 5.7 else 325.3
    volts = [round(peak * sin(tau * (50 * t - wire / 3)), 1) for wire in range(3)]
    print(t, *volts, int(t >= 1.5), int(t >= 5.5), sep=",")
END
```

Press **Load captures** and choose cut.csv, or drop the file on the page. The page finds one
*event*, and shows its stages and a verdict on each piece of equipment. **Copy for the log,** which
is under the stages, gives you the same answer as text:

```text
5 Jan 2027, 14:20: Power cut, generator took over
Blackout 1.0 s, cranking 4.0 s, transfer 0.2 s, recovery 0.0 s. In all 5.2 s.
Probably dropped out: Computers, low floors; Computers, middle floors; Computers, top floors; Chiller contactors; Lift drives
```

The door locks and the UPS aren't named, because they rode through. That equipment is only an
example, so enter your own with **Add equipment**. Give its wire, the lowest voltage that it runs
on, and how long it lasts below that. Once you have loaded four changeovers, the foot of the page
says which stage is getting slower.

- To open an event, choose it on the left. **Replay** plays it beside the tower.
- To zoom, use the buttons, a pinch, Ctrl and the wheel, or + and -. Drag to pan.
- To measure, click a stage, or drag cursors A and B. The arrow keys move a cursor that has the
  focus.
- Set your site's limits from "My captures", or from the notice on an event there that runs off its
  capture.
- **Download CSV** saves any capture as a file, even a sample.

## What's proved, and what's only tested

### Proved

The page measures a capture in *cycles* of 20 ms and *quarters* of 5 ms. **The proofs begin at those
measurements, and end before anything is drawn or put into words.** They hold for any measurements
and any allowed limits. The claims are in site/src/rules, study.stet, entries.stet and logbook.stet.

1. **Losing one wire is always reported separately from losing all three,** in an event's list of
   losses, in their totals, and in the totals that the log is given. The first three rules under
   [Lost wires](#lost-wires) are proved. A blackout never has a live wire, and a loss that lasts
   15 ms is never a recovery, or a sag if it's of all three wires.
2. **Frequency is never quoted where the voltage is too weak.** A wire has none in or beside a cycle
   that has a quarter under 46 V. The replay has none in such a quarter, and the cursors have none
   if the wire is that weak all the way between them.
3. **An event's stages follow each other without gaps or overlaps, and add up to its length.** The
   five stages' totals add up to it too, and events don't overlap each other.
4. **Each moment of an event is in the stage that [Stages](#stages) gives it,** going by the signals
   and the listed losses. rules/stage_rules.stet says that exactly. With only those rules'
   own exceptions, separate claims rule out the worst mistakes: a late power cut in a transfer, a
   transfer cut short by a gap of up to 15 ms, a return that begins in a sag or is counted as
   cranking before a fresh start, and a start on a low mains that no stage shows.
5. **Events begin and end as [Events](#events) says.** Every low quarter and every move of the
   switch is in one, and a supply with neither has none. A cycle that reads low has a low quarter in
   it or right beside it.
6. **[Equipment](#equipment) is judged by its longest dip,** in each event and outside them all.
   Nothing is said to have ridden through a dip that's as long as it bears, or one that may run off
   the capture. Under a limit of 11% or more, a dip isn't split up where it holds within 10 V for
   three cycles.
7. **No choice of limits hides a drop-out.** What probably dropped out in an event by the standard
   limits still does, in one of the capture's events or in a warning.
8. **A capture has just the [warnings](#warnings) that the rules give it,** with the right figures,
   and one that has a warning is never called "Nothing happened".
9. **A stage is listed as slower just when its medians differ as [the trend](#the-trend) says.** No
   changeover with a recovery before its first transfer is compared.
10. **The cursors' lowest and highest RMS are within 10 V of the weakest and the strongest quarter
    between them,** and each is under the lost limit just when that quarter is. The same goes for
    the replay's strength and its own quarter.
11. **Judging captures afresh puts them all under the one set of limits,** and changes no
    measurement.
12. **The log's rounded stages add up to its rounded length.** The length is rounded as usual. Each
    stage is out by less than a tenth of a second, and is rounded as usual whenever that adds up.

The weakest wire of each cycle, which the overview strip draws, is proved too. The compiler checks
that "Copy for the log" never uses the browser's storage.

### Only tested

The tests use simulated waves. **No capture from a real recorder has been tried.**

- **Measuring the waves and signals is only tested,** and so is
  [How closely it measures](#how-closely-it-measures). That includes whether a frequency is found,
  right and steady, and whether a gap of about 20 ms was a whole cycle. The tests draw breaks and
  dips at any point of the wave and the capture, at 500 to 2,000 rows a second and 46 to 52 Hz, with
  and without noise. They draw offsets and second harmonics at 50 Hz.
- **That the stages are those that really happened** is tested on twelve kinds of whole changeover,
  which are compared with the script that made their waves.
- **Reading files and their dates** is only tested, and so is knowing a repeated capture.
- **In the trend and the log,** these are only tested: which other changeovers are compared, which
  count as earlier, that a median is halfway between the two middle lengths, that the log's lines
  say what the page does, and which stages are rounded the other way.
- **The form for the limits** is only tested. So are keeping them, listing every event again when
  they change, and which stays open.
- **All that the page draws and says** is only tested, with its controls, an event's title, and when
  in the replay a piece of equipment drops out. On the built site, test/real_browser.py tries the
  example above, Ctrl with the wheel, files of 60 MB and a byte more, a file that comes as the page
  opens, and a browser that refuses storage or the clipboard.

A capture's rate, each tolerance and each limit are checked as they're read or entered. An index or
a sum that isn't proved safe is checked as the page runs, so the proofs don't rule out a panic.

## The rules

### Capture files

- A file has the columns `time`, `L1`, `L2`, `L3`, `start` and `switch`, in any order. A few other
  names work, such as `Va` and `ATS`. Lines at the top that begin with `#` are notes.
- Times are in seconds, or in milliseconds under `time (ms)`. They're evenly spaced, with at least
  500 rows to a second.
- Voltages are instantaneous, from each wire to neutral. The supply is 230 V and 50 Hz.
- `start` turns to 1 when the generator is told to start, if only for one row. `switch` is 1 for as
  long as the switch is told to be on the generator.
- A file is refused if it's over 60 MB, is shorter than five cycles, has two columns that could be
  the same one, or holds a capture that you already have.

### Dates and times

- A capture's date comes from the first of these that has one: a note that begins with `Recorded`, a
  note that only has that word before its date, a note whose date stands alone or has a plain label
  such as `Date` or `Trigger time`, and the file's name. You can also enter it later.
- Its time comes from the first of these: what follows that date, a plain label such as `Time` or
  `Trigger time`, and a file name with the same date. A label on the line of another day's date that
  has no time, or on the next line, goes with that day and isn't used.
- A time may be written as `14:20`, `14-20`, `1420` or `2:20 p.m.`, even after a dash. Digits with a
  unit are no time, as in `1250kVA` or `1250 kVA`. The only letters that a time may run into are am,
  pm, h, hr, hrs, Z, UTC, GMT and WAT.
- If there's no time, or you clear it, the page, the log and the download have the date alone. It
  counts as the oldest of its day, before 00:00.

### Site limits

| Limit | Standard | Allowed |
|-|-|-|
| Low under | 207 V | 160 to 220 |
| High over | 253 V | 240 to 280 |
| Lost under | 23 V | 23 to 150 |
| Slowest steady | 48.75 Hz | 45 to 49.5 |
| Fastest steady | 51.25 Hz | 50.5 to 55 |
| Contact time | 500 ms | 100 to 3,000 |

- Volts are whole, hertz go in hundredths, and milliseconds in tens. Anything else is refused beside
  its field, and nothing is saved. **Back to standard** saves the standard six at once.
- A wire is **low**, **high** or **lost** by these limits. They apply to all that the page judges,
  draws and says, but change no measured strength, frequency or dip.
- All of your captures go by one set of limits, and the sample tower always by the standard set. The
  page of an event, or of a capture with none, names each limit in use that isn't standard.
- Saving judges all of your captures afresh, in every tab. The open capture stays open, at the event
  that's nearest to where the open one began.

### Strength and frequency

- The strength and frequency that are drawn are measured for each cycle. Stages, losses and dips are
  timed in quarters.
- Under 46 V, which is no setting, a wire is **too weak** for a frequency.
- A frequency is also left out next to a weak cycle, and where the phase jumps. Such a cycle isn't
  steady, so even a mains that comes back cleanly has a cycle or two of recovery.
- Nor is one quoted on a wire that's too weak for even one quarter of that cycle, or of the cycle on
  either side. That only hides the figure, and doesn't lengthen the recovery.

### Lost wires

- A listed loss names exactly the wires that are under the lost limit all through it.
- A loss of the same wires for three quarters in a row is always listed.
- A shorter loss of one or two wires isn't listed, by itself or at the edge of a full cut.
- A broken wire that motors feed back to the lost limit or more shows as a sag, and not as lost. So
  does a full cut that leaves that much on the wires.
- Wires that fade over seconds may pass the lost limit at different times, and are then listed one
  by one.

### Events

- An event begins when a wire is low or the switch moves. It ends where a whole steady second
  begins, or else with the capture. In a steady second no wire is low or high, the frequency is from
  the slowest to the fastest steady, and the switch has been still since a cycle before it.
- **A slow switch is one event.** An event doesn't end at a steady second if a wire is low after it,
  within the contact time of the event's latest move. That holds even if the switch has already had
  its break, or moves again before the wire is low.
- An event that runs off its capture is marked as such. By the standard limits, that happens if the
  mains was already at 203 V as the capture began, or the generator settles at 51.5 Hz.

An event's title needn't name a wire that was lost alone. One that begins with the switch's move,
and later has all three wires lost outside a transfer, is "Switched, then a power cut". For the
title and the trend, a break that begins up to 10 ms before the switch signal is the switch's own,
and not a power cut.

### Stages

An event may skip a stage, or come back to one.

| Stage | When |
|-|-|
| Transfer | From each move of the switch to the end of its break, and at no other time |
| Cranking | From the start signal until the switch moves or the supply is back |
| Blackout | Any other time that all three wires are lost |
| Sag | Any other time that one or two are lost, and any time that no other stage has |
| Recovery | With no wire lost, once the switch has moved or the supply is back, and in a return |

- The supply is **back** when the event's last loss ends, even if it's still low. If there's no
  loss, or the generator is called in a dip after the last one, it's back when the last dip ends. It
  isn't back while the switch has yet to move.
- A **return** is a cycle or more with no wire low, between two listed losses of any wires. If the
  start signal comes on afresh after a return begins, and before the switch moves, the cranking that
  was under way ends where the first such return begins. Otherwise it goes on through a return.
- Cranking outlasts the start signal, which may be a pulse. So a start that's given up still shows
  as cranking, and a pulse that's over before the event shows as none.
- The latest signal counts, so a start that comes after the switch has gone back to the mains is
  cranking again. One that comes while the switch is on the generator is ignored.
- A start signal that's **already on** when an event begins counts from there, if the switch's first
  move is to the generator. Otherwise it's ignored.
- The **switch's break** is the first loss of all three wires that's under way at its signal, or
  begins at most the contact time after it, however long that loss lasts. It carries on through a
  gap of under a cycle to the next such loss, even past the contact time, though the list of lost
  wires may show the gap. With no such loss, it's the first dip that's under way or begins in that
  time, and it ends, at the latest, where a loss of all three begins. Failing that, it's one cycle.
- Any part of a break that comes before its signal takes its stage by the other rules, and so does a
  later loss. So **a switch that's slower than the contact time reads as a power cut**.

### Equipment

- A piece of equipment goes by its own wire, or by the weakest of the three. Its limit is a
  percentage of 230 V. Overvoltage and frequency play no part in its verdict.
- A **dip** ends only when the supply has stayed at or over that limit for a whole cycle. It runs
  from its first moment under the limit to its last, gaps included. The verdicts, the chart of dips
  and the replay go by that, and losses don't.
- It **probably dropped out** if its longest dip outlasted its tolerance by more than a cycle.
  Within a cycle either way, it's too close to call. A dip that's under a cycle from an end of the
  capture may go on beyond it, so it's never ridden through.
- Equipment may be fussier than the site, so its dips may lie outside events. **A dip that's partly
  in an event counts whole,** in that event's verdicts, chart and replay. If it runs through two
  events, it counts in both. One that ends just where an event begins isn't in it.

### Warnings

- A swell or a wrong frequency begins no event, but gets a warning if it lasts three cycles in a
  row. There's one for each wire that's high, anywhere in the capture, and one for a frequency
  that's quoted outside the steady range. A cycle's frequency counts if it's wrong on any wire, and
  no part of the cycle is in an event.
- Such a warning gives the worst figure in those stretches, when the first began, and how long they
  lasted in all. The worst frequency is the wrong one that's furthest from 50 Hz.
- Each piece of equipment that doesn't ride through the **dips that touch no event** gets one
  warning for the capture, with its name, its verdict, and the start and length of the longest such
  dip. It follows changes to the equipment, and has a link to edit that piece.
- Warnings show with each of the capture's events, and mark its cards in the list. With no event,
  the title is "Overvoltage", or else "Frequency out of range", or else "Dip outside any event".
  Only the first two kinds bring the note that verdicts go by dips alone.

### The trend

- A stage is **getting slower** if its median in the later half of the changeovers is over 10% and
  over 40 ms longer than in the earlier half. That takes at least four changeovers.
- Only dated cuts of all three wires count, in which the generator started and took over. So a cut
  that shows as a sag is left out, and so is "Switched, then a power cut".
- A changeover is also left out if it runs off its capture, if the start signal was already on when
  it began, or if it has a recovery before its first transfer. Its page says which.

### The log

- The log has the date and the title, then every row of the table of stages and the event's length,
  by the limits and equipment in use. An event that runs off its capture has "In all at least". A
  capture with no event has no log.
- Times are rounded to tenths of a second, with a half going up, **unless the stages would then not
  add up to the length.** The brief puts that first. The length is still rounded as usual, and as
  few stages as possible go to the tenth on their other side: those nearest to a half, and of two
  that are as near, the earlier is the one that's rounded up. So the newest sample's 1.26 s of
  blackout is logged as 1.2 s.
- If the event lists a loss of one or two wires, the next line has all of its losses, as its card
  does: "L2 alone lost for 6.50 s; All three lost for 320 ms".
- A line follows for each of "Probably dropped out", "Too close to call" and "Capture too short"
  that any equipment has. Names are in the order of their numbers, however the table is sorted.
- Last come the capture's warnings, in the page's words. The page's other notices, such as that the
  start signal was already on, aren't logged.
- The page says "Copied" only while what was copied is still the event's log. If the browser
  refuses, the page says so and shows the lines, which follow any change. Copying saves nothing.

### What's saved

- If the saved limits are damaged or out of range, "My captures" warns that the standard ones are
  standing in, even if the page was open at the time. Saving limits ends the warning.
- If the saved equipment can't be read, the page warns that the examples are standing in, or the
  last sound list if it was open at the time. The warning goes at the next change to the equipment.
- If the browser refuses storage, "My captures" says so before anything is loaded.

## How closely it measures

These figures hold wherever a thing falls in the wave or the capture. A *break* means 0 V.

### Dips and frequencies, by any limits

- Equipment is judged by any break of 10 ms or more, and any dip under its limit of 20 ms or more.
  Anything shorter may be missed. In a clean capture, a dip need only be half a volt under the
  limit. With noise, or at 500 rows a second, allow 4 V.
- A break is timed to about 5 ms and a dip to about 10 ms, or 15 ms if it's barely one wave long.
  The verdict goes by the length that's shown.
- A gap between two breaks ends no dip or transfer if it's up to 18 ms at 2,000 rows a second, or
  15 ms at 500. Between dips that leave some voltage and last a whole wave, that's 13 ms. Nearer
  20 ms, a gap may be taken for a whole cycle. One of 20 to 30 ms may be taken for less, which errs
  toward dropping.
- A wave *leans* if its two halves differ. A recorder's offset of up to 6 V either way, or else a
  second harmonic of 2%, puts no steady wave on the wrong side of a limit that's 2 V or more from
  its RMS. That's in a clean capture at 2,000 rows a second. **With noise, or at a lower rate, allow
  8 V.** A wave is steady if it holds for three cycles. In a shorter dip, and at any dip's edges,
  allow as much as the offset.
- A dip that leans by over 10 V, as in a transformer's inrush, is timed to about a cycle at each
  end. It has to hold within 10 V for three whole cycles, or it may show as several dips. A lean of
  over 15 V counts as the supply's own, and its weaker halves can make a dip.
- Away from 50 Hz, a cycle or two beside a break or at an end of the capture may read low by about
  1.2% for each hertz.
- No frequency is quoted in a break of 10 ms or more, or a dip under 46 V of 20 ms or more. A
  shorter one that's missed may bend the frequency beside it, by up to about 4%.

### Losses and transfers, by any limits

- A break of over 20 ms is listed under exactly the wires that were dead, and so is a wire that's
  fed back to 4 V under the lost limit for 60 ms. Each is timed to a cycle. A shorter break may be
  missed, or show only as a sag.
- Wires that share a single break of 10 ms or more are never listed apart.
- A slow switch's transfer ends within 5 ms of its break, for any contact time.

### What's only known for the standard limits

- A stage that ends at a signal or a break is timed to 5 ms. An event's beginning and a return's
  ends are timed to 10 ms. A recovery that ends by the frequency is timed to 32 ms.
- About one clean cut in 100 begins with 5 ms of sag, and a return may have such a sag at either
  end.
- A swell or a wrong frequency is timed to about 60 ms.
- Wires that go and come back at the same instant are never listed apart, however short the break.
  **With the lost limit raised to about 90 V or more, a break of all three wires that's under 10 ms,
  or one that bounces, may be listed as a cycle or so without one or two.** At 150 V, that's about
  one in 150 of the breaks under 6 ms in a healthy supply.

## Known limits

### In measuring and judging

- A deep notch just after each zero crossing, as a thyristor drive can make, gives a wrong
  frequency. The event may then never end, and is left out of the trend.
- On a supply that's a few volts over the low limit, a jump in phase of about 10° can show as an
  event.
- Under 1,000 rows a second, 7% of harmonics can make a sag or a wrong frequency of a supply that's
  just inside its limits.
- A switch's break that fades to the lost limit only after the contact time reads as a power cut.
- A start relay that bounces on for even one row may count as a start.
- A wrong frequency during an event gets no warning, and nor does a swell of under three cycles,
  however high.
- The angles between the wires aren't checked, so a wire that's fed in step from another, or a
  generator that turns the wrong way, goes unnoticed.

### In dates and files

- "Calibration recorded 2026-03-01" beats "Date: 2027-01-05".
- Every event has its capture's time, however far into the capture it comes.
- A download keeps the capture's name. So if you clear a time that's in the name, rename it too, or
  loading the download will find that time again.
- The download of a capture near 60 MB may be over that, and then won't load.
- An export that only overlaps a saved capture isn't refused, so its cut counts twice in the trend.
- A file's refusal is lost if more files are chosen while its batch is loading.
- A rate of 499.99 is refused as "500 samples a second, and it needs from 500".

### On the page

- The cursors say "Too weak to measure" of a short recovery at 230 V, since it's next to a break.
- A double click on a piece of equipment's Remove takes the next one too. Each has its Undo.
- The page pauses while it reads a file, for three to five seconds at 1.6 million rows. Saving
  limits took 2 s where one dip ran through 249 events.
- A switch signal that pulses at 50 Hz for 20 minutes takes over a minute to load, and to reopen.
- There's no limit on what's saved. Each capture of 49 MB adds about half a second to opening the
  page, and 140 of them took over 5 GB of memory.

## The code

| In site/src | |
|-|-|
| rules/ | Measuring and judging, with their claims. strengths.stet follows a strength from the samples to a quarter |
| files/ | The CSV format. dates.stet ranks the sources of a date |
| samples/ | The simulated tower |
| scope/ | The viewport, the cursors and the paths that are drawn |
| views/ | The page's parts, with their styles and page tests |
| library.stet, equipment.stet | What's kept in the browser |
| study.stet | A capture with its measurements |
| logbook.stet | An event's lines for the log |
| scenes.tests, tabs.tests | The tests' helpers, which make a recorder's waves and read the page back |
| changeovers.tests | Draws whole changeovers from a script |

The tables, dialogs, toasts, uploads, icons, gestures and look are Stet's own parts. These were
left:

- **extra/zoomable** scales a finished picture both ways. The scope zooms only in time, by a factor
  of hundreds, and draws again from the samples, so it uses extra/gestures directly. Zoomable's
  buttons would also cover the time axis.
- **widgets/shortcuts** is for commands across a page. The keys here belong to the plot or the
  cursor that has the focus.
- **widgets/tabs** shows one panel. The choice between the samples and your own captures changes
  both the list and the main column, so it's the look's segmented control.
- **widgets/toasts** isn't used for "Copied". A toast goes by a timer, so it would still be there
  after a change of event or equipment, or beside a later refusal.
- **extra/code_view** colors and numbers source code. A log that the browser won't copy is a few
  plain sentences, so it's a `<pre>` that one click selects.
