// The keeper's record of how each brood ended.
import json { Json }
import ./family { Fish, Sire }
import ./losses { Losses }
import ./shelter { Shelter }
import ./tank { Tank, clutch }

pub const max_entries = 50

pub type Entry {
  pub readonly father: Fish,
  pub readonly generation: Int,
  pub readonly hatched: Int,
  pub readonly losses: Losses,
  pub readonly shelter: Shelter,
  pub readonly has_shelter_changed: Bool,
}
  claim @hatched >= 0 and @hatched + @losses.falls.size == clutch

pub Entry is Json

pub fn Entry.of(tank: Tank, sire: Sire) -> Entry? {
  claim (result is none) == (tank.stage() != :finished)

  // Each lost egg is under its own reason and in its own place, and no other egg is under any.
  claim if result is some(entry) {
    entry.hatched == tank.nest.eggs.count(egg => egg.is_hatched())
      and entry.losses.falls
        == tank.nest.eggs.filter(egg => egg.is_lost()).map(egg => egg.last_fall)
  }

  if tank.stage() != :finished { return none }
  prove tank.nest.eggs.count(egg => egg.is_hatched()) + tank.nest.lost() == clutch
  Entry {
    father: sire.fish,
    generation: sire.generation,
    hatched: tank.nest.census().hatched,
    losses: tank.losses(),
    shelter: tank.stints.longest() else panic("a brood takes at least a tick"),
    has_shelter_changed: tank.stints.has_changed(),
  }
}

pub proof fn adds_up_to_thirty(entry: Entry) {
  spec losses = entry.losses
  claim entry.hatched
      + losses.cost(:missed)
      + losses.cost(:drip)
      + losses.cost(:current)
      + losses.cost(:stale_water)
      + losses.cost(:age)
    == 30
}

// The newest entry is first. `written` counts them all, including those that have been pushed out.
// `line` is the family's line that they were written in.
pub type Logbook { pub readonly entries: List<Entry> = [], written: Size = 0, line: Int = 0 }
  claim @entries.size <= max_entries

pub Logbook is Json

pub fn Logbook.new(line: Int = 0) -> Logbook { Logbook { line } }

// Says that the logbook's line has been given up (see line.stet). One from a later line isn't left
// over, since a family that can't be read starts its count again.
fn Logbook.is_left_over(self, line: Int) -> Bool { @line < line }

// Gives the logbook as it is, or an empty one if it's left over.
pub fn Logbook.as_seen_from(take self, line: Int) -> Logbook {
  claim if @line < line { result.entries.is_empty() } else { result.entries == @entries }

  if @is_left_over(line) { Logbook(line: line) } else { self }
}

// An entry keeps its number as newer ones come, which tells it from any that's just like it.
pub fn Logbook.number_at(self, index: Int) -> Int { @written - index }

pub fn Logbook.add(edit self, entry: Entry, line: Int) {
  spec earlier = if old @line < line { [] } else { old @entries }
  claim @entries == [entry] + earlier[..min(earlier.size, 49)]

  // No entry changes, or goes before there are 50 newer ones, unless its line has been given up.
  claim old @line < line or every newer, kept in old @entries {
    newer + 1 >= 50
      or (@entries.get(newer + 1) == kept and @number_at(newer + 1) == old @number_at(newer))
  }

  // The entry shows in its own line, and nothing that's here shows in any later one.
  claim @as_seen_from(line).entries == @entries
  claim every later: Int { later <= line or @as_seen_from(later).entries.is_empty() }

  if @is_left_over(line) { self = Logbook() }
  @line = line
  @entries.insert(0, entry)
  @entries.truncate(max_entries)
  @written += 1
}
