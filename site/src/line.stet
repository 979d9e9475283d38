// The line of fathers as it's saved, which is its family and its logbook. Only this file writes
// them.
//
// Nothing from a line that the keeper has given up may reach the new one. But tabs share these
// saves with no lock, a tab may have missed one, and the two are written one after the other. So
// the lines are numbered, and that number guards each way in:
// - Each change names its Sire, and Family ignores one from another line or generation.
// - No entry is written for a Sire from another line.
// - A logbook that's left over from an earlier line isn't shown, and the next entry replaces it.
//
// The eggs aren't saved, so keeper.stet empties a tab's nest when the family has another Sire.
import storage
import ./family { Brood, Family, Fish, Sire }
import ./logbook { Entry, Logbook }

// `on.news` hears of another tab's change to the family. If this tab missed that when it was made,
// it hears of it in the middle of its own next change.
pub helper saved_line(on.news) {
  live saved_family = storage.slot("family", Family(), on.outside_change: on.news())
  live saved_logbook = storage.slot("logbook", Logbook())
  pub live family = @saved_family.value
  pub live logbook = @saved_logbook.value.as_seen_from(@family.line)

  // The family is saved first, since that may bring the news that the line has been given up.
  pub fn record_brood(sire: Sire, entry: Entry, seed: Int) {
    @saved_family.change(it => it.record_brood(sire, entry.hatched, seed))
    if sire.line == @family.line { @saved_logbook.change(it => it.add(entry, sire.line)) }
  }

  pub fn hand_over(sire: Sire, son: Fish) { @saved_family.change(it => it.hand_over(sire, son)) }

  pub fn try_again(sire: Sire, given_up: Brood) {
    @saved_family.change(it => it.try_again(sire, given_up))
  }

  pub fn start_again() {
    @saved_family.change(it => it.start_new_line())
    @saved_logbook.set(Logbook(line: @family.line))
  }
}
