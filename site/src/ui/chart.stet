// The real hall's backlog, between those of its two rivals.
import ../rivals { Backlog }
import ../rules/hall { Hall }
import ../state

const width = 280.0
const height = 72.0

// The scale's numbers stand to the left of the lines, and under them.
const left_margin = 26.0
const bottom_margin = 16.0

fn y_of(count: Int, top: Int) -> F64 { height * (1 - F64(count) / F64(top)) }

// One line of the chart, as an SVG's points. The newest round is at the right.
fn line_through(counts: [Int], top: Int) -> Text {
  var points = List<Text>()
  for at, count in counts {
    x = width * F64(at) / F64(max(counts.size - 1, 1))
    points.push("{x.to_fixed(1)},{y_of(count, top).to_fixed(1)}")
  }

  points.join(" ")
}

fn largest(backlog: Backlog) -> Int {
  max(backlog.real, max(backlog.untrained, backlog.fully_trained))
}

pub view Chart() {
  live history = state.world.rivals.history
  live top = max(@history.map(largest).max() else 0, 20).ceil_div(10) * 10
  live newest = state.world.hall.rounds
  live latest = @history.last() else Backlog { untrained: 0, real: 0, fully_trained: 0 }

  <svg
    viewBox="{-left_margin} -8 {left_margin + width + 4} {height + 8 + bottom_margin}"
    role="img"
    aria-label="The last {@history.size} rounds, on a scale up to {@top} callers"
  >
    for at, count in [0, @top / 2, @top] key at {
      <line x2={width} y1={y_of(count, @top)} y2={y_of(count, @top)}/>
      <text class="callers" x="-4" y={y_of(count, @top) + 4}>"{count}"</text>
    }
    <text class="round" y={height + 13}>"Round {(@newest - @history.size + 1).with_commas()}"</text>
    <text class="round newest" x={width} y={height + 13}>{@newest.with_commas()}</text>
    <polyline
      class="untrained"
      points={line_through(@history.map(backlog => backlog.untrained), @top)}
    />
    <polyline
      class="fully-trained"
      points={line_through(@history.map(backlog => backlog.fully_trained), @top)}
    />
    <polyline class="real" points={line_through(@history.map(backlog => backlog.real), @top)}/>
  </svg>
  <ul class="legend">
    <Entry
      class="untrained"
      title="No links"
      left={@latest.untrained}
      hall={state.world.rivals.untrained}
    />
    <Entry class="real" title="Your links" left={@latest.real} hall={state.world.hall}/>
    <Entry
      class="fully-trained"
      title="All 56 links"
      left={@latest.fully_trained}
      hall={state.world.rivals.fully_trained}
    />
  </ul>
}

view Entry(title: Str, left: Int, hall: Hall, ...li) {
  <li ...>
    <span>"{title} "</span>
    <b>"{left} "</b>
    <small>"{hall.ledger().turned_away.with_commas()} turned away"</small>
  </li>
}
