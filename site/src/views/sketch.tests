import test_tabs { BrowserTab, css }
import ../family { Fish }
import ../helpers { shelter_of }
import ../logbook { entry_of }
import ../page_helpers { open_with_entries }
import ../traits { Traits }

with test_tabs

// Reads the middle and the width of each such part of the picture, in the tank's millimeters.
fn spans(tab: BrowserTab, part: Str) -> List<(Int, Int)> {
  glass = tab.bounding_box(css(".sketch"))
  tab.bounding_boxes(css(".sketch .{part}")).map(box => {
    (share(box.x + box.width / 2.0 - glass.x, glass.width), share(box.width, glass.width))
  })
}

fn share(length: F64, whole: F64) -> Int {
  (length * 900.0 / whole).round().to_int() else panic("the picture has a width")
}

fn middles(tab: BrowserTab, part: Str) -> List<Int> { spans(tab, part).map(span => span.0) }

test "the picture has the entry's leaves, where he builds, and each mark where its egg fell" {
  pico = Fish { name: "Pico", traits: Traits { size: :fine, site: :corner, shape: :twins } }
  shelter = shelter_of(:off, [(:almond, 700), (:frogbit, 250), (:lily, 820)])
  falls = [(Reason.age, 894), (:drip, 590), (:missed, 700), (:current, 6), (:stale_water, 600)]
  tab = open_with_entries([entry_of(falls + [(:drip, 100)], father: pico, shelter: shelter)])

  // These leaves are in the tank now, and aren't the entry's.
  tab.click("Add Lily pad")
  expect ["lily", "frogbit", "almond"].map(plant => middles(tab, plant)) == [[820], [250], [700]]
  expect spans(tab, "site") == [(585, 40), (815, 40)]
  expect Reason.all.map(reason => middles(tab, reason.name))
    == [[700], [100, 590], [6], [600], [894]]
  expect tab.name_of(css(".sketch")) == "Where 6 lost eggs last fell from"
}

test "each reason has a shape of its own, which is the one beside its name" {
  tab = open_with_entries([entry_of(Reason.all.map(reason => (reason, 490)))])
  shapes = Reason.all.map(reason => tab.attribute(css(".sketch .{reason.name}"), "d"))
  expect Set.of(shapes).size == 5
  for i, shape in shapes {
    expect tab.attribute(css(".entry dl div:nth-child({i + 1}) path"), "d") == shape
  }
}

test "thirty marks in one place are all in the picture, and none touches another" {
  set_time_limit(120s)
  spread = each(0, 3)
  tab = open_with_entries([
    entry_of(List.filled_by(30, i => (Reason.all[i % 5], 490 + i * spread))),
  ])
  tab.resize(320, 800)
  (picture, marks) = (tab.bounding_box(css(".sketch")), tab.bounding_boxes(css(".mark")))
  expect marks.size == 30
  for i, mark in marks {
    expect picture.y < mark.y and mark.y + mark.height < picture.y + picture.height
    expect mark.width > 6.0 and not marks[..i].any(other => other.overlaps(mark))
  }
}
