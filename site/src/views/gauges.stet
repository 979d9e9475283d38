// How the father, his raft and the water are doing.
import ../keeper

pub view Gauges() {
  live father = keeper.tank.father

  <dl class="gauges">
    <Gauge label="Air" percent={@father.air_percent()} is_low={@father.needs_air()}/>
    <Gauge label="Belly" percent={@father.belly_percent()} is_low={@father.is_hungry()}/>
    <Gauge
      label="Raft"
      percent={keeper.tank.raft_percent()}
      is_low={not keeper.tank.has_half_a_raft()}
    />
    <Gauge
      label="Fresh water"
      percent={100 - keeper.tank.water.staleness()}
      is_low={keeper.tank.water.wears_bubbles()}
      warning="Wearing his bubbles"
    />
  </dl>
}

// The warning shows while the gauge is low.
view Gauge(label: Str, percent: Int, is_low: Bool, warning: Str? = none) {
  <div class.low={is_low} style.--level="{percent}%">
    <dt>{label}</dt>
    <dd>"{percent}%"</dd>
    if is_low and warning is some(words) { <dd class="alarm">{words}</dd> }
  </div>
}
