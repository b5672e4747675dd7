# Anatomy of a Changeover

A web page for the technicians of a building that runs on mains and a standby generator. It shows
the three supply wires through a power cut, down to single waves. It times each stage from the
mains failing to a steady generator, says what equipment probably dropped out, and says which stage
is getting slower. It has no server, so captures and tolerances stay in the browser.

It's written in Stet, whose pages are experimental. It has only been tried in Chromium.

    stet run --watch    # serves it at http://127.0.0.1:8080
    stet test           # runs the tests, which need Chromium
    stet prove          # proves the claims
    stet release        # writes the site to site/dist

## Using it

It opens on ten simulated captures from a Lagos tower. They're never mixed with your own.

- **Choose an event** on the left. **Replay** plays it beside the tower.
- **Zoom** with the buttons, a pinch, Ctrl and the wheel, or + and -. Drag to pan.
- **Measure** by clicking a stage, or by dragging cursors A and B. The arrow keys move a cursor that
  has the focus.
- **Enter equipment** by its wire, the lowest voltage that it runs on, and how long it lasts below
  that. The tolerances that come with the page are only examples.
- **Load captures**, or drop them on the page. **Download CSV** on a sample gives a file to copy.

A capture is a CSV file of up to 60 MB:

    # Recorded 2026-12-15 15:03
    time,L1,L2,L3,start,switch
    0.0000,0.0,-281.7,281.7,0,0
    0.0005,50.9,-303.7,252.8,0,0

Times are in seconds, or in milliseconds under `time (ms)`. They're evenly spaced, with at least 500
rows to a second. Voltages are instantaneous, from each wire to neutral. `start` turns to 1 when the
generator is told to start, and `switch` is 1 for as long as the switch is told to be on the
generator. Columns can be in any order, and a few other names work, such as `Va` and `ATS`. The
date can also be in the file's name, or be entered later.

## What the brief left open

- The supply is 230 V and 50 Hz. The strength and frequency that are drawn are measured every 20 ms.
  Stages, losses and dips are timed in **quarters** of a cycle, which are 5 ms. A recovery ends by
  the frequency, so that's only known to about a cycle.
- A wire is **low** under 207 V, **too weak** for a frequency under 46 V, and **lost** under 23 V. A
  broken wire that motors feed back to more than that shows as a sag, and not as lost.
- A frequency is also left out next to a weak cycle, and where the phase jumps. Such a cycle isn't
  steady, so even a clean return of the mains has a cycle or two of recovery.
- An **event** begins when a wire is low or the switch moves. It ends where a whole steady second
  begins, at 207 to 253 V and 48.75 to 51.25 Hz. One that runs off the capture is marked as such.
- **Cranking** runs from the start signal to the switch signal, or until the mains returns.
  **Transfer** runs from there to the end of the switch's break. Any other time is **blackout** if
  all three wires are lost, **recovery** once the supply is back, and otherwise **sag**. An event
  may skip a stage, or come back to one.
- If the start signal is **already on** when an event begins, and the switch's first move is to the
  generator, all the time up to that move is cranking. The page says so, and leaves that changeover
  out of the trend. In any other event, a start signal that's already on is ignored.
- A break that begins up to 10 ms before the switch signal is the switch's own, and not a power cut.
- Equipment **probably dropped out** if its longest unbroken dip outlasted its tolerance by more
  than a cycle. Within a cycle either way, it's too close to call. Frequency plays no part in that.
- A stage is **getting slower** if its median in the later half of the changeovers is over 10% and
  over 40 ms longer than in the earlier half. That takes four dated cuts of all three wires, each
  captured whole, in which the generator started and took over.

## The shortest loss and the shortest dip

These hold wherever it falls in the wave or the capture. A break means 0 V.

| The page can be trusted to see | if it lasts |
|-|-|
| A loss, listed under exactly the wires that were dead | over 20 ms, which is one cycle |
| A break, when judging equipment | 10 ms or more |
| A dip under a piece of equipment's limit | 20 ms or more |

- Anything shorter may be missed, or show only as a sag. Wires that go and come back at the same
  instant are never listed apart, however short the break.
- A break is timed to about 5 ms and a dip to about 10 ms, or 15 ms if it's barely one wave long.
  The verdict goes by the length that's shown.
- In a clean capture, a dip need only be half a volt under the limit. With noise, or at 500 rows a
  second, allow 4 V.
- Wires that fade over seconds may pass 23 V at different times, and are then listed one by one.

## The rules, and how they're kept

These are proved in site/src/rules, for any readings.

1. **Losing one wire is always reported separately from losing all three.** Each loss that's listed
   names exactly the wires that are under 23 V in every one of its quarters. Three quarters in a row
   without the same wires are always listed. One or two quarters without one or two wires aren't,
   by themselves or at the edge of a full cut. A blackout stage has no quarter with a live wire, and
   a sag or a recovery has no part of three in a row with all three lost.
2. **Frequency is never quoted where the voltage is too weak.** No reading can hold a frequency
   under 46 V. A cycle's frequency, and each end of a range between the cursors, is taken from a
   reading that's strong enough.
3. **An event's stages follow each other without gaps or overlaps, and add up to its length.** So do
   the five stages' totals. Events don't overlap each other.
4. **Nothing is said to have ridden through a dip that the quarters show, and that's as long as it
   bears.** The dip that equipment is judged by is the longest in the event under its limit.

It's also proved that every quarter with a wire under 207 V is in some event, and that a cycle which
reads that low has such a quarter in it or right beside it. The wait for a generator that was
already called is all cranking. A stage is only listed as slower if its later figure is over 40 ms
more than its earlier one.

That the quarters show what the waves did, and so the table above, is only tested. The tests draw
breaks and dips at any point of the wave and the capture, at 500 to 2,000 rows a second and 46 to
52 Hz, with and without noise.

The rest is only tested too: reading files, turning samples into strengths and frequencies, where
each stage and event begins and ends, which wire feeds a piece of equipment, the medians, and all
that the page draws and says. The tests use simulated waves. No capture from a real recorder has
been tried.

The page pauses while it reads a file. One with 1.6 million rows took about five seconds.

## The code

| In site/src | |
|-|-|
| rules/ | Measuring, losses, events, stages, tolerances and trends, with their claims |
| files/ | The CSV format |
| samples/ | The simulated tower |
| scope/ | The viewport, the cursors and the paths that are drawn |
| views/ | The page's parts, with their styles and page tests |
| library.stet, equipment.stet | What's kept in the browser |
| scenes.tests | Makes a recorder's waves for the tests |

The tables, dialogs, toasts, uploads, icons, gestures and look are Stet's own parts. These were left:

- **extra/zoomable** scales a finished picture both ways. The scope zooms only in time, by a factor
  of hundreds, and draws again from the samples, so it uses extra/gestures directly. Zoomable's
  buttons sit in a corner of the picture, where they would cover the time axis.
- **widgets/shortcuts** is for commands across a page. The keys here belong to the plot or the
  cursor that has the focus.
- **widgets/tabs** shows one panel. The choice between the samples and your own captures changes
  both the list and the main column, so it's the look's segmented control.
