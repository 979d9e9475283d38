import test_tabs { css }
import ../egg { Place }
import ../page_helpers { FixedSeed, egg_counts }
import ../seeds { Seeds }
import ../twin { Twin }

table label_of(place: Place) -> Str {
  :in_nest(_)      => "In the nest"
  :in_mouth        => "In his mouth"
  :sinking(_)      => "Sinking"
  :on_bottom(_, _) => "On the bottom"
  :hatched(_, _)   => "Hatched"
}

test "each egg is counted in the row for its place" with test_tabs, Seeds = FixedSeed { seed: 0 } {
  set_time_limit(1200s)
  var twin = Twin(), seen = Set<Text>()
  twin.court()
  labels = twin.tab.texts(css(".eggs dt"))
  while seen.size < 5 {
    twin.run_for(2)
    eggs = twin.tank.nest.eggs
    counts = labels.map(label => eggs.count(egg => label_of(egg.place) == label))
    expect egg_counts(twin.tab) == counts and twin.tank.stage() != :finished
    for egg in eggs { seen.add(label_of(egg.place)) }
  }
}
