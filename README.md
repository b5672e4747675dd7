# Anatomy of a Changeover

A web page for the technicians of a building that runs on mains and a standby generator. It shows
the three supply wires through a power cut, down to single waves. It times each stage from the
mains failing to a steady generator, says what equipment probably dropped out, and says which stage
is getting slower. It has no server, so captures, tolerances and limits stay in the browser.

It's written in Stet, whose pages are experimental. It has only been tried in Chromium.

    stet run --watch    # serves it at http://127.0.0.1:8080
    stet test           # runs the tests, which need Chromium
    stet test --scripts # also tries the built site, with Python 3
    stet prove          # proves the claims
    stet release        # writes the site to site/dist

## Using it

It opens on ten simulated captures from a Lagos tower. They're never mixed with your own.

- **Choose an event** on the left. **Replay** plays it beside the tower.
- **Zoom** with the buttons, a pinch, Ctrl and the wheel, or + and -. Drag to pan.
- **Measure** by clicking a stage, or by dragging cursors A and B. The arrow keys move a cursor that
  has the focus.
- **Enter equipment** by its wire, the lowest voltage that it runs on, and how long it lasts below
  that. The tolerances that come with the page are only examples.
- **Load captures**, or drop them on the page. **Download CSV** on a sample gives a file to copy.
- **Set the site's limits** from "My captures", or from the notice on an event there that runs off
  its capture.
- **Copy for the log,** under an event's stages, copies it as plain lines for a logbook or a message.

A capture is a CSV file of up to 60 MB:

    # Recorded 2026-12-15 15:03
    time,L1,L2,L3,start,switch
    0.0000,0.0,-281.7,281.7,0,0
    0.0005,50.9,-303.7,252.8,0,0

Times are in seconds, or in milliseconds under `time (ms)`. They're evenly spaced, with at least 500
rows to a second. Voltages are instantaneous, from each wire to neutral. `start` turns to 1 when the
generator is told to start, if only for one row, and `switch` is 1 for as long as the switch is told
to be on the generator. Columns can be in any order, and a few other names work, such as `Va` and
`ATS`. A file with two columns that could be the same one is refused, and so is a capture that you
already have.

### Dates and times

- The date can also be in the file's name, or be entered later. A note's date counts only if it
  follows `Recorded`, stands alone, or has a plain label such as `Date` or `Trigger time`. A note that
  begins with `Recorded` comes first, then one that only has that word before its date, then the rest.
- A time may follow the date, even after a dash, as `14:20`, `14-20`, `1420` or `2:20 p.m.` Digits
  with a unit are no time, as in `1250kVA` or `1250 kVA`. The only letters that a time may run into
  are am, pm, h, hr, hrs, Z, UTC, GMT and WAT.
- A date without a time takes one from a plain label such as `Time` or `Trigger time`, or else from a
  file name with the same date. A label on the line of another day's date that has no time, or on
  the next line, goes with that day and isn't used.
- Failing that, or if you clear the time, the page, the log and the download have the date alone. It
  counts as the oldest of its day, before 00:00. A download keeps the capture's name, so if you clear
  a time that's in the name, rename it too, or loading the download will find that time again.

## Site limits

| Limit | Standard | Allowed |
|-|-|-|
| Low under | 207 V | 160 to 220 |
| High over | 253 V | 240 to 280 |
| Lost under | 23 V | 23 to 150 |
| Slowest steady | 48.75 Hz | 45 to 49.5 |
| Fastest steady | 51.25 Hz | 50.5 to 55 |
| Contact time | 500 ms | 100 to 3,000 |

- Volts are whole, hertz go in hundredths, and milliseconds in tens. Anything else is refused beside
  its field, and nothing is saved.
- Each limit replaces its standard figure in events, stages, losses, warnings, titles, the trend, the
  plot's bands and the page's words. The 46 V that a frequency needs is no setting, and equipment's
  percentages are of 230 V. No limit changes a strength or a frequency that's measured, or a dip.
- All of your captures go by one set of limits, and the sample tower always by the standard set. An
  event's page names each limit in use that isn't standard, and so does a capture's with no event.
- Saving judges all of your captures afresh, in every tab. The open capture stays open, at the event
  that's nearest to where the open one began. **Back to standard** saves the standard six at once.
- If the saved limits are damaged or out of range, "My captures" warns that the standard ones are
  standing in, even if the page was open at the time. Saving limits ends the warning.

## The log

    5 Jan 2027, 14:20: Switched back to the mains
    Transfer 0.2 s, recovery 0.6 s. In all 0.8 s.
    Probably dropped out: Computers, low floors; Chiller contactors
    Too close to call: Computers, top floors

- It has the date and the title, then every row of the table of stages and the event's length, by
  the limits and equipment in use. An event that runs off either end of its capture has "In all at
  least". A capture with no event has no log.
- Times are rounded to tenths of a second, with a half going up, **unless the stages would then not
  add up to the length.** The brief says that they always do, so that comes first. The length is
  still rounded as usual, and as few stages as possible go to the tenth on their other side: those
  nearest to a half, and of two that are as near, the earlier is the one that's rounded up. So the
  newest sample's 1.26 s of blackout is logged as 1.2 s, or its stages would come to 10.9 s of 10.8 s.
- If the event lists a loss of one or two wires, the next line has all of its losses, as its card
  does: "L2 alone lost for 6.50 s; All three lost for 320 ms".
- A line follows for each of "Probably dropped out", "Too close to call" and "Capture too short" that
  any equipment has. Names are in the order of their numbers, however the table is sorted.
- Last come the capture's warnings, in the page's words and with its figures: swells, the frequency,
  and dips outside any event. Those are the ones that a card counts. The page's other notices, such
  as that the start signal was already on, aren't logged.
- The page says "Copied" only while what was copied is still the event's log. If the browser refuses,
  the page says so and shows the lines, which follow any change. Copying saves nothing.

## What the brief left open

- The supply is 230 V and 50 Hz. The strength and frequency that are drawn are measured every 20 ms.
  Stages, losses and dips are timed in **quarters** of a cycle, which are 5 ms. A recovery ends by
  the frequency, so that's only known to about a cycle and a half.
- A wire is **low** or **lost** under those limits, and **too weak** for a frequency under 46 V. A
  broken wire that motors feed back to the lost limit or more shows as a sag, and not as lost. So
  does a full cut that leaves that much on the wires, and that one is left out of the trend.
- A frequency is also left out next to a weak cycle, and where the phase jumps. Such a cycle isn't
  steady, so even a clean return of the mains has a cycle or two of recovery.
- Nor is a frequency quoted on a wire that's too weak for even one quarter of that cycle, or of the
  cycle on either side. That only hides the figure, and doesn't lengthen the recovery.
- An **event** begins when a wire is low or the switch moves. It ends where a whole steady second
  begins, with no wire low or high, and the frequency from the slowest to the fastest steady. One
  that runs off the capture is marked as such, and left out of the trend. So by the standard limits,
  a changeover is left out if the mains was already at 203 V as the capture began, or the generator
  settles at 51.5 Hz.
- **A slow switch is one event.** An event doesn't end at a steady second if a wire is low after it,
  within the contact time of the event's latest move. That holds even if the switch has already had
  its break, or moves again before the wire is low.
- **Cranking** runs from the start signal to the switch signal, or until the supply is back.
  **Transfer** runs from there to the end of the switch's break. Any other time is **blackout** if
  all three wires are lost, and **sag** if one or two are. With none lost, it's **recovery** once the
  switch has moved or the supply is back, and in a return, and otherwise sag. An event may skip a
  stage, or come back to one.
- A **return** is a cycle or more with no wire low, between two listed losses of any wires. If the
  start signal comes on afresh after a return begins, and before the switch moves, the cranking that
  was under way ends where the first such return begins. Otherwise cranking goes on through a
  return.
- A changeover with **a recovery before its first transfer** is left out of the trend, and its page
  says why.
- Cranking outlasts the start signal, which may be a pulse. So a start that's given up after 1 s
  shows as cranking until the supply is back, and a pulse that's over before the event shows as none.
- The supply is **back** when the event's last loss ends, even if it's still low. If there's no
  loss, or the generator is called in a dip after the last one, it's back when the last dip ends.
- The latest signal counts, so a start that comes after the switch has gone back to the mains is
  cranking again. One that comes while the switch is on the generator is ignored.
- The **switch's break** is the first loss of all three wires that's under way at its signal, or
  begins at most the contact time after it, however long that loss lasts. It carries on through a gap
  of under a cycle to the next such loss, even past the contact time, though the list of lost wires
  may show the gap. With no such loss, it's the first dip that's under way or begins in that time,
  and it ends, at the latest, where a loss of all three begins. Failing that, it's one cycle. A later
  loss takes its stage by the other rules, so **a switch that's slower than the contact time reads
  as a power cut**.
- An event that begins with the switch's move, and later has all three wires lost outside a transfer,
  is titled "Switched, then a power cut". It's left out of the trend.
- If the start signal is **already on** when an event begins, and the switch's first move is to the
  generator, all the time up to that move is cranking, unless a return and a fresh start end it. The
  page says so, and leaves that changeover out of the trend. In any other event, a start signal
  that's already on is ignored.
- A break that begins up to 10 ms before the switch signal is the switch's own, and not a power cut.
- For equipment, a **dip** ends only when the supply has stayed at or over its limit for a whole
  cycle. It runs from its first moment under the limit to its last, gaps included. The verdicts, the
  chart of dips and the replay go by that, and losses don't.
- Equipment **probably dropped out** if its longest dip outlasted its tolerance by more than a cycle.
  Within a cycle either way, it's too close to call. Overvoltage and frequency play no part in that.
  A dip that's under a cycle from an end of the capture may go on beyond it, so it's never ridden
  through.
- Equipment may be fussier than the site, so its dips may lie outside events. **A dip that's partly
  in an event counts whole,** in that event's verdicts, chart and replay. If it runs through two
  events, it counts in both. One that ends just where an event begins isn't in it.
- **Dips that touch no event** are judged by the same rules. Each piece of equipment that doesn't ride
  through them gets one warning for the capture, with its name, its verdict, and the start and length
  of the longest dip that touches no event. These warnings follow changes to the equipment, and
  each has a link to its own, since a capture with no event has no list of equipment.
- A swell or a wrong frequency begins no event, but gets a **warning** if it lasts three cycles in a
  row. There's one for each wire that's high, anywhere in the capture, and one for a frequency that's
  quoted outside the steady range, outside every event. It gives the worst figure in those stretches,
  when the first began, and how long they lasted in all. Each is timed to about 60 ms. A cycle's
  frequency counts if it's wrong on any wire, and no part of the cycle is in an event. Of the wrong
  frequencies, the worst is the furthest from 50 Hz.
- Warnings show with each of the capture's events, and mark its cards in the list. With no event, the
  title is "Overvoltage", or else "Frequency out of range", or else "Dip outside any event". Only the
  first two kinds bring the note that verdicts go by dips alone.
- A stage is **getting slower** if its median in the later half of the changeovers is over 10% and
  over 40 ms longer than in the earlier half. That takes four dated cuts of all three wires, each
  captured whole, in which the generator started and took over.
- If the **saved equipment** can't be read, the page warns that the examples are standing in, or the
  last sound list if it was open at the time. The warning goes at the next change to the equipment.
- If the browser **refuses storage**, "My captures" says so before anything is loaded.

## The shortest loss and the shortest dip

These hold wherever it falls in the wave or the capture. A break means 0 V.

| The page can be trusted to see | if it lasts |
|-|-|
| A loss, listed under exactly the wires that were dead | over 20 ms, which is one cycle |
| A break, when judging equipment | 10 ms or more |
| A dip under a piece of equipment's limit | 20 ms or more |

- Anything shorter may be missed, or show only as a sag. Wires that go and come back at the same
  instant are never listed apart, however short the break.
- A break is timed to about 5 ms and a dip to about 10 ms, or 15 ms if it's barely one wave long.
  The verdict goes by the length that's shown. About one clean cut in 100 begins with 5 ms of sag.
  A return is timed as a dip is, and may have such a sag at either end.
- A gap between two breaks ends no dip or transfer if it's up to 18 ms at 2,000 rows a second, or
  15 ms at 500. Between dips that leave some voltage and last a whole wave, that's 13 ms. Nearer
  20 ms, a gap may be taken for a whole cycle. One of 20 to 30 ms may be taken for less, which errs
  toward dropping.
- No frequency is quoted in a break of 10 ms or more, or a dip under 46 V of 20 ms or more. A
  shorter one that's missed may bend the frequency beside it, by up to about 4%.
- In a clean capture, a dip need only be half a volt under the limit. With noise, or at 500 rows a
  second, allow 4 V.
- A dip whose half waves differ by over 10 V, as in a transformer's inrush, is timed to about a cycle
  at each end. It has to hold within 10 V for three whole cycles, or it may show as several dips.
- **A recorder's offset** of up to 6 V either way, or else a second harmonic of 2%, puts no steady
  wave on the wrong side of a limit that's 2 V or more from its RMS. That's in a clean capture at
  2,000 rows a second. **With noise, or at a lower rate, allow 8 V.** A wave is steady if it holds
  for three cycles. In a shorter dip, and at any dip's edges, allow as much as the offset. Half
  waves that differ by over 15 V count as lopsided, and the weaker ones can make a dip.
- Away from 50 Hz, with or without an offset, a cycle or two beside a break or at an end of the
  capture may read low by about 1.2% for each hertz.
- Wires that fade over seconds may pass the lost limit at different times, and are then listed one
  by one.

### Which timings are only known for the standard limits

Dips and frequencies are measured in the same way by any limits, so what's said of them above always
holds. These are tested by any limits too: that a break of over 20 ms is listed, and a wire that's
fed back to 4 V under the lost limit for 60 ms, each timed to a cycle; and that a slow switch's
transfer ends within 5 ms of its break, for any contact time.

The rest are **only known for the standard limits**, apart from a few single cases:

- Where an event and its stages begin and end, to 5 or 10 ms, and that one clean cut in 100 begins
  with a sag.
- That a recovery which ends by the frequency is timed to a cycle and a half.
- That a swell or a wrong frequency is timed to about 60 ms.
- That wires which go together are never listed apart, *however short the break*. By any limits,
  that's tested for a single break of 10 ms or more. **With the lost limit raised to about 90 V or
  more, a shorter break of all three wires, or one that bounces, may be listed as a cycle or so
  without one or two.** At 150 V, that's about one in 150 of the breaks under 6 ms in a healthy
  supply.

## Known limits

- A deep notch just after each zero crossing, as a thyristor drive can make, gives a wrong frequency.
  The event may then never end, and is left out of the trend.
- A file's refusal is lost if more files are chosen while its batch is loading.
- The download of a capture near 60 MB may be over that, and then won't load.
- A switch signal that pulses at 50 Hz for 20 minutes takes over a minute to load, and to reopen.
- The cursors say "Too weak to measure" of a short recovery at 230 V, since it's next to a break.
- Every event has its capture's time, however far into the capture it comes.
- A switch's break that fades to the lost limit only after the contact time reads as a power cut.
- A wrong frequency during an event gets no warning, and nor does a swell of under three cycles,
  however high.
- An export that only overlaps a saved capture isn't refused, so its cut counts twice in the trend.
- A start relay that bounces on for even one row may count as a start.
- The angles between the wires aren't checked, so a wire that's fed in step from another, or a
  generator that turns the wrong way, goes unnoticed.
- There's no limit on what's saved. Each capture of 49 MB adds about half a second to opening the
  page, and 140 of them took over 5 GB of memory.
- "Calibration recorded 2026-03-01" beats "Date: 2027-01-05".
- On a supply that's a few volts over the low limit, a jump in phase of about 10° can show as an
  event.
- Under 1,000 rows a second, 7% of harmonics can make a sag or a wrong frequency of a supply that's
  just inside its limits.
- A rate of 499.99 is refused as "500 samples a second, and it needs from 500".
- A double click on a piece of equipment's Remove takes the next one too. Each has its Undo.

## The rules, and how they're kept

### Proved

These hold for any measurements and any allowed limits. **The proofs begin at the measured quarters
and cycles, and end before anything is drawn or put into words.** So reading a file, measuring its
waves and showing the answers are only tested. The claims are in site/src/rules, study.stet,
entries.stet and logbook.stet.

1. **Losing one wire is always reported separately from losing all three,** in an event's list of
   losses and their totals. Its title needn't name the one wire.
   - The log is given all of those totals if one or two wires were lost, and otherwise none.
   - A listed loss names exactly the wires that are under the lost limit all through it.
   - A loss of the same wires for three quarters in a row is always listed. It's never a recovery,
     and if it's of all three wires, never a sag. A blackout never has a live wire.
   - A shorter loss of one or two wires isn't listed, by itself or at the edge of a full cut.
2. **Frequency is never quoted where the voltage is too weak.** A wire has none in a cycle if it's
   under 46 V in any quarter of that cycle, or of the one on either side. The replay has none in so weak
   a quarter, and the cursors have none if the wire is that weak all the way between them. That a
   frequency is right, or is found at all, is only tested.
3. **An event's stages follow each other without gaps or overlaps, and add up to its length.** So do
   the five stages' totals. Events don't overlap each other.
4. **Each moment of an event is in the stage that's described above,** going by the signals and the
   listed losses. rules/stage_rules.stet says it exactly.
   - A transfer begins only at a move of the switch, and every move is in one. So if the switch's
     break begins just before its signal, that part is still a blackout or a sag.
   - No transfer holds a listed loss of all three wires that began over the contact time after the
     switch's latest move, unless it came within a cycle of the one before.
   - A gap of up to 15 ms between two such losses ends no transfer, unless another signal comes.
     Telling whether one of about 20 ms was a whole cycle, here or for a return, is only tested.
   - Cranking begins only where the start signal comes on, or is on as the event begins. It lasts
     until the switch moves, the supply is back, or a return begins that a fresh start follows.
   - No return begins in a sag, and no cranking runs on from a return's beginning into a fresh start.
   - A start that comes on while the mains is low is always cranking, unless the switch moves with it.
5. **An event begins at a low wire or a move of the switch, and ends at the first steady second,** or
   else with the capture.
   - That second begins at least a cycle after the switch last moved, and no wire is low after it
     within the contact time of that move.
   - Every low quarter and every move is in some event, and a supply with neither has no events. A
     cycle that reads low has a low quarter in it or right beside it.
6. **Equipment is judged by its longest dip that's at least partly in the event,** on its own wire or
   the weakest of the three. The dips that touch no event are judged in the same way.
   - Dips that are under a cycle apart count as one, gaps included. Telling whether a gap of about
     20 ms was a whole cycle is only tested.
   - Nothing is said to have ridden through a dip that's as long as it bears, or one that's under a
     cycle from an end of the capture.
   - A dip isn't split up where it holds within 10 V for three cycles, under a limit of 11% or more.
7. **A stage is listed as slower just when its later median is over 10% and over 40 ms more than its
   earlier one.** No changeover with a recovery before its first transfer is compared. Which others
   are, and which of them count as earlier, is only tested.
8. **The cursors' lowest and highest RMS are within 10 V of the weakest and the strongest quarter
   between them.** Each is under the lost limit just when that quarter is. The same goes for the
   replay's strength and its own quarter.
9. **A capture that has a warning is never called "Nothing happened".**
   - A wire has a warning just when it's high for three cycles in a row.
   - The frequency has one just when it's quoted outside the steady range for three cycles in a row,
     outside every event.
   - Each of those gives the worst figure, when the first such stretch began, and their total time.
   - A piece of equipment has one just when it doesn't ride through the dips that touch no event.
10. **No choice of limits hides a drop-out.** What probably dropped out in an event by the standard
    limits still does, in one of the capture's events or in a warning.
11. **Judging captures afresh puts them all under the one set of limits,** and changes no
    measurement. That the page does so whenever the limits change is only tested.
12. **The log's rounded stages add up to its rounded length.** The length is the event's, to the
    nearest tenth of a second with a half going up. Each stage is out by less than a tenth, and is
    rounded in the usual way whenever that adds up.

The weakest wire of each cycle, which the overview strip draws, is proved too. The compiler checks
that "Copy for the log" never uses the browser's storage.

### Only tested

- **That the quarters and cycles show what the waves and signals did,** and so the table above, and
  whether a quarter's frequency is steady. The tests draw breaks and dips at any point of the wave
  and the capture, at 500 to 2,000 rows a second and 46 to 52 Hz, with and without noise. Offsets
  and second harmonics are drawn at 50 Hz.
- **That the stages are those that really happened.** The tests draw twelve kinds of whole changeover,
  and compare them with the script that made the waves. A stage that ends at a signal or a break has
  to be within 5 ms, a return's ends within 10 ms, and a recovery that ends by the frequency within
  32 ms.
- **Reading files and their dates,** knowing a repeated capture, an event's title, and when in the
  replay a piece of equipment drops out.
- **That the standard limits give the answers that the page gave before it had any others.** The
  earlier tests all run by them, with the same answers.
- **The form for the limits,** keeping them, that every event is then listed, and which stays open.
- **That a median is halfway between the two middle lengths,** and not just somewhere between them.
- **The log's lines,** that their stages, losses, verdicts and warnings are the page's, and which
  stages are rounded the other way when some have to be.
- **All that the page draws and says,** and its controls. test/real_browser.py tries Ctrl with the
  wheel, files of 60 MB and a byte more, new limits for the first of those and its log, a file that
  comes as the page opens, and a browser that refuses storage or the clipboard, on the built site.

The tests use simulated waves. No capture from a real recorder has been tried.

### Checked as it runs

A capture's rate, each tolerance and each limit are checked as they're read or entered. An index or
a sum that isn't proved safe is checked too, so the proofs above don't rule out a panic.

The page pauses while it reads a file. One with 1.6 million rows took about five seconds.
Saving limits took 0.1 s for such a file, and 2 s if one dip ran through 249 events. Copying the log
of an event with 63,000 stages took 0.15 s.

## The code

| In site/src | |
|-|-|
| rules/ | Measuring, limits, losses, events, stages, tolerances, warnings, trends and rounding, with their claims |
| files/ | The CSV format |
| samples/ | The simulated tower |
| scope/ | The viewport, the cursors and the paths that are drawn |
| views/ | The page's parts, with their styles and page tests |
| library.stet, equipment.stet | What's kept in the browser |
| study.stet | A capture with its measurements, which the views read |
| logbook.stet | An event's lines for the log |
| scenes.tests | Makes a recorder's waves for the tests |
| changeovers.tests | Draws whole changeovers from a script |

The tables, dialogs, toasts, uploads, icons, gestures and look are Stet's own parts. These were left:

- **extra/zoomable** scales a finished picture both ways. The scope zooms only in time, by a factor
  of hundreds, and draws again from the samples, so it uses extra/gestures directly. Zoomable's
  buttons sit in a corner of the picture, where they would cover the time axis.
- **widgets/shortcuts** is for commands across a page. The keys here belong to the plot or the
  cursor that has the focus.
- **widgets/tabs** shows one panel. The choice between the samples and your own captures changes
  both the list and the main column, so it's the look's segmented control.
- **widgets/toasts** isn't used for "Copied". A toast goes by a timer, so it would still be there
  after a change of event or equipment, or beside a later refusal.
- **extra/code_view** colors and numbers source code. A log that the browser won't copy is a few
  plain sentences, so it's a `<pre>` that one click selects.
