// The words that stand over the picture, each pinned to a place in the hall.
import icons { Icon }
import shading { Vec2 }
import widgets/floating { Placement }
import ../departments
import ../halos
import ../layout { angle_of, counter_ring, gate_ring, sector, wall_ring }
import ../planning
import ../rules/office { Kind, kind_count }
import ../rules/shortages { Shortage }
import ../state
import ../words

pub view Signs() {
  live hall = state.world.hall
  live overdue = @hall.overdue()

  <div class="signs">
    if state.world.street.rush() > 0.1 {
      <p class="rush"><Icon name={icons.sunset}/>"Rush hour"</p>
    }
    if planning.previewed is some(plan) {
      <p class="preview">
        <b>"{plan.name} "</b>
        <span><Icon name={icons.ellipsis}/>"{planning.changes.new.size} new "</span>
        <span><Icon name={icons.x}/>"{planning.changes.cut.size} to be cut"</span>
      </p>
    }
    for kind in 0..kind_count {
      <DoorSign
        kind={kind}
        waiting={@hall.lines[kind].waiting.size}
        overdue={@overdue[kind].size}
        is_favored={@hall.favored == kind}
      />
      if not @hall.office.is_open[kind] {
        <Pinned at={state.layout.at(angle_of(kind), counter_ring - 3)}>
          <span class="lunch"><Icon name={icons.coffee}/>"At lunch"</span>
        </Pinned>
      }
    }
    for i, shortage in state.world.round.shortages key i { <HaloSign shortage={shortage}/> }
    <Pinned at={Vec2.zero()}>
      <span class="tally">
        <b>{@hall.ledger().served.with_commas()}</b>" served"
      </span>
    </Pinned>
    if state.deputy?.hand.at(state.layout) is some(at) {
      <Pinned at={at}>
        <span class="deputy"><Icon name={icons.mouse_pointer_2}/><span>"Deputy"</span></span>
      </Pinned>
    }
    if state.hand.at(state.layout) is some(at)
        and words.for_hand(state.hand, state.world) is some(hint) {
      <Pinned at={at}>
        <span id="hand"></span>
      </Pinned>
      <floating.Panel
        id="hint"
        anchor={:element("#hand")}
        placement={Placement { side: :top, align: :center, gap: 24 }}
      >
        <span class="hint">{hint}</span>
      </floating.Panel>
    }
  </div>
}

pub view Pinned(at: Vec2, children: view()) {
  live percent = state.layout.to_uv(at) * 100

  <div class="pinned" style.left="{@percent.x}%" style.top="{@percent.y}%">children()</div>
}

// It lies along the wall beside its door, and is never upside down. The overdue count hangs on its
// street side, where it hides nobody in the queue. The star is in the middle, since on a phone a
// halo's sign may reach either end. state.stet finds it under the pointer by its class and
// data-kind.
view DoorSign(kind: Kind, waiting: Int, overdue: Int, is_favored: Bool) {
  angle = angle_of(kind) + 0.235
  along = state.layout.at(angle + 0.01, wall_ring) - state.layout.at(angle - 0.01, wall_ring)
  department = departments.of(kind)

  <Pinned at={state.layout.at(angle, wall_ring)}>
    <span
      class="door-sign"
      data-kind={kind}
      style.color={department.css}
      style.rotate="{(along.y / along.x).atan()}rad"
    >
      <Icon name={department.icon}/>
      <span class="name">"{department.title} "</span>
      if is_favored {
        <span class="star" role="img" aria-label="Served first"><Icon name={icons.star}/></span>
      }
      <b>"{waiting}"</b>
      if overdue > 0 {
        <span class="overdue" class.below={angle.sin() > 0}>" {overdue} overdue"</span>
      }
    </span>
  </Pinned>
}

// It stands just clockwise of the first queue in its halo, so it only moves when the halo does.
view HaloSign(shortage: Shortage) {
  kinds = halos.members(shortage)
  first = kinds.first_where(kind => not shortage.kinds[(kind + kind_count - 1) % kind_count]) else 0
  is_wide = shortage.kinds[(first + 1) % kind_count]
  (aside, ring): (F32, F32) = if is_wide { (0.5, gate_ring + 2) } else { (0.27, gate_ring - 8) }

  <Pinned at={state.layout.at(angle_of(first) + sector * aside, ring)}>
    <span class="halo-sign">{words.for_shortage(shortage)}</span>
  </Pinned>
}
