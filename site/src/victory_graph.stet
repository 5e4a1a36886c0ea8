// The options in a ring, with an arrow from winner to loser for each victory so far.
import math
import ../../share/victories { Victory }
import ./tally { Tally }

// The later kinds are drawn over the earlier ones.
type Arrow = earlier | in_loop | locking | skipping

data Point { x: F64, y: F64 }

const node_radius = 16.0
const max_named_options = 8

pub view VictoryGraph(counted: Tally, step_index: Size) {
  order = counted.outcome.order
  step = counted.outcome.steps[step_index]
  has_names = order.size <= max_named_options
  half = ring_radius(order.size) + 42.0

  <svg
    class="graph"
    class.crowded={not has_names}
    viewBox="{-half} {-half} {2.0 * half} {2.0 * half}"
    role="img"
    aria-label="The victories locked in so far"
  >
    for i, done in counted.outcome.steps[..step_index] if done.is_locked key i {
      <ArrowShape order={order} victory={done.victory} kind={:earlier}/>
    }
    if not step.is_locked {
      for link in step.settled_by key link.winner {
        <ArrowShape order={order} victory={link} kind={:in_loop}/>
      }
    }
    <ArrowShape
      order={order}
      victory={step.victory}
      kind={if step.is_locked { :locking } else { :skipping }}
    />
    for i, option in order key option {
      center = center_of(order, option)
      <g class="node" class.first={i == 0} transform="translate({center.x} {center.y})">
        <circle r={node_radius}/>
        <text class="number">"{i + 1}"</text>
        if has_names { <NodeName name={counted.names[option]} center={center}/> }
      </g>
    }
  </svg>
}

// The winner is at the top, and the rest follow clockwise.
fn center_of(order: [Size], option: Size) -> Point {
  place = order.find(option) else panic("the order has every option")
  angle = 2.0 * math.pi * F64(place) / F64(order.size)
  radius = ring_radius(order.size)
  Point { x: radius * angle.sin(), y: -radius * angle.cos() }
}

// The ring grows, so that there's always room for an arrow between two neighbors.
fn ring_radius(option_count: Size) -> F64 { max(130.0, 9.5 * F64(option_count)) }

// This draws an arrow that points along the x axis, and then turns it toward the loser.
view ArrowShape(order: List<Size>, victory: Victory, kind: Arrow) {
  (from, to) = (center_of(order, victory.winner), center_of(order, victory.loser))
  (dx, dy) = (to.x - from.x, to.y - from.y)
  length = (dx * dx + dy * dy).sqrt()
  (cos, sin) = (dx / length, dy / length)
  tip = length - node_radius - 1.0

  <g class="arrow {kind.name}" transform="matrix({cos} {sin} {-sin} {cos} {from.x} {from.y})">
    <line x2={tip - 10.0}/>
    <polygon points="{tip},0 {tip - 12.0},-5.5 {tip - 12.0},5.5"/>
  </g>
}

// A name goes on the side of its option that's outside the ring.
view NodeName(name: Str, center: Point) {
  short: Text = if name.char_count() <= 24 { name } else { "{name.first_chars(23)}…" }

  if center.x.abs() < 1.0 {
    <text class="name" y={if center.y < 0.0 { -30 } else { 30 }} text-anchor="middle">
      {short}
    </text>
  } else if center.x > 0.0 {
    <text class="name" x="24">{short}</text>
  } else {
    <text class="name" x="-24" text-anchor="end">{short}</text>
  }
}
