// An event's dips as depth against duration, with each piece of equipment's limit as a dot.
import ../equipment { Finding }
import ../rules/runs { Span }
import ../rules/supply { Quarter }
import ../rules/tolerance { Feed, Tolerance, decivolts_at, longest_dip, reach_of }

const left = 40.0
const right = 404.0
const top = 14.0
const bottom = 254.0

// Time runs from 10 ms to 1,000 s, in powers of ten. A dot that's beyond either end sits on it.
const decades = ["10 ms", "100 ms", "1 s", "10 s", "100 s", "1000 s"]

fn x_of(ms: Int) -> F64 {
  share = (F64(ms.clamp(10, 1_000_000)).log10() - 1.0) / 5.0
  (left + share * (right - left)).round_to(1)
}

fn y_of(percent: Int) -> F64 { bottom - F64(percent - 10) * (bottom - top) / 80.0 }

// For each limit that equipment can have, the feed's longest dip under it.
fn profile(quarters: [Quarter], event: Span, feed: Feed) -> Text {
  var path = "M{left},{bottom}"
  var last_x = left
  reach = reach_of(quarters, event, feed, 90)
  strengths = Set.of(quarters[reach.from..reach.to].map(quarter => feed.strength(quarter)))
  for limit in 10..=90 {
    // A long event is slow to search, and the line only moves where some strength is passed.
    if limit > 10 and not strengths.any(it => decivolts_at(limit - 1) <= it < decivolts_at(limit)) {
      continue
    }

    x = x_of(longest_dip(quarters, event, feed, limit).ms())
    if x != last_x { path.add("V{y_of(limit)}H{x}") }
    last_x = x
  }

  "{path}V{top}"
}

pub view DipChart(quarters: [Quarter], event: Span, findings: [Finding]) {
  <figure>
    <svg
      id="dips"
      viewBox="0 0 430 280"
      role="img"
      aria-label="How long the supply stayed below each level"
    >
      <Grid/>
      <path class="area" d="{profile(quarters, event, :three_phase)}H{left}Z"/>
      for feed in [Feed.l1, Feed.l2, Feed.l3] {
        <path class="edge wire-{feed.name}" d={profile(quarters, event, feed)}/>
      }
      for i, finding in findings key finding.item.id {
        tolerance = finding.item.tolerance
        twins = findings[..i].count(other => place_of(other.item.tolerance) == place_of(tolerance))
        <Dot finding={finding} twins={twins}/>
      }
    </svg>
    <figcaption class="footnote">
      "How long "
      <span class="marked wire-l1">"L1"</span> ", "
      <span class="marked wire-l2">"L2"</span>
      " and " <span class="marked wire-l3">"L3"</span>
      " stayed below each level. A dot to the left of its wire's line ran out of time."
    </figcaption>
  </figure>
}

fn place_of(tolerance: Tolerance) -> (F64, F64) {
  (x_of(tolerance.ride_through_ms), y_of(tolerance.limit))
}

view Grid() {
  for i, label in decades key i {
    x = x_of(10.pow(i + 1))
    <line x1={x} x2={x} y1={top} y2={bottom}/>
    <text x={x} y={bottom + 15.0} text-anchor="middle">{label}</text>
  }
  for percent in 10..=90 by 20 {
    <line x1={left} x2={right} y1={y_of(percent)} y2={y_of(percent)}/>
    <text x={left - 8.0} y={y_of(percent)} text-anchor="end">"{percent}%"</text>
  }
}

// `twins` earlier dots are in the same place, so this one's number goes after theirs.
view Dot(finding: Finding, twins: Int) {
  live place = place_of(finding.item.tolerance)

  <g class="dot {finding.outcome.verdict.name}">
    <title>"{finding.item.name}: {finding.outcome.verdict.label}"</title>
    <circle cx={@place.0} cy={@place.1} r="5"/>
    <text x={@place.0 + 8.0 + 15.0 * F64(twins)} y={@place.1}>{finding.number}</text>
  </g>
}
