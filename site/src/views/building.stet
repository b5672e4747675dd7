// The tower during one quarter of a cycle. Each wire lights a third of its floors.
import ../rules/limits { Limits }
import ../rules/supply { Quarter, Wire, nominal_decivolts }

pub view Building(quarter: Quarter, limits: Limits) {
  <svg viewBox="0 0 200 202" role="img" aria-label="The tower, lit by its three wires">
    <path
      class="skyline"
      d="M0,150V96h18v-14h16v30h12V70h14V150ZM140,150V88h12v-22h16v42h12v-16h20V150Z"
    />
    <path class="tower" d="M66,150V16h22v-6h11V0h2v10h11v6h22V150Z"/>
    for wire in Wire.all {
      <Floors wire={wire} decivolts={quarter.on(wire)}/>
    }
    <path class="ground" d="M0,150H200"/>
    <Sources quarter={quarter} limits={limits}/>
  </svg>
}

view Floors(wire: Wire, decivolts: Int) {
  live top = 107 - Int(wire) * 42

  // A lamp's light goes roughly by the square of its voltage.
  live glow = min(F64(decivolts) / F64(nominal_decivolts), 1.0).powi(2)

  <g class="wire-{wire.name}">
    <rect class="riser" x="62" y={@top} width="2.5" height="38" rx="1"/>
    <path class="panes" d={panes(@top)}/>
    <path class="lights" d={panes(@top)} opacity={@glow.round_to(2)}/>
  </g>
}

fn panes(top: Int) -> Text {
  List.filled_by(20, i => "M{72 + i % 5 * 12},{top + i / 5 * 10}h8v7h-8Z").join("")
}

// The mains, the generator and the switch between them.
view Sources(quarter: Quarter, limits: Limits) {
  live is_powered = quarter.loss(limits) != :all_three

  <g class="source" class.feeding={@is_powered and not quarter.is_on_generator}>
    <path d="M22,184l6,-28l6,28M19,163h18M21,170h14M24,177h8M37,170H62v8H84"/>
    <text x="28" y="198">"Mains"</text>
  </g>
  <g
    class="source generator"
    class.called={quarter.is_start_on}
    class.feeding={@is_powered and quarter.is_on_generator}
  >
    <circle cx="172" cy="170" r="12"/>
    <path d="M165,170q3.5,-8 7,0t7,0M160,170H138v8H116"/>
    <text x="172" y="198">"Generator"</text>
  </g>
  <g class="source" class.feeding={@is_powered}>
    <path class="blade" d="M100,150v12L{if quarter.is_on_generator { 116 } else { 84 }},178"/>
  </g>
}
