// Where every egg is.
import ../keeper

pub view EggCount() {
  live census = keeper.tank.nest.census()
  live lost = keeper.tank.nest.lost()

  <section class="eggs">
    <h2>"The eggs" <small>"{keeper.tank.nest.eggs.size} laid, {@lost} lost"</small></h2>
    <dl>
      <Row label="In the nest" count={@census.in_nest}/>
      <Row label="In his mouth" count={@census.in_mouth}/>
      <Row label="Sinking" count={@census.sinking}/>
      <Row label="On the bottom" count={@census.on_bottom} lost={@lost}/>
      <Row label="Hatched" count={@census.hatched}/>
    </dl>
  </section>
}

view Row(label: Str, count: Int, lost: Int = 0) {
  <dt>{label}</dt>
  <dd>
    <span class="beads">
      for i in 0..count { <i class.lost={i < lost}></i> }
    </span>
    "{count}"
  </dd>
}
