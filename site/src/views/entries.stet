// The logbook, below the tank.
import widgets/toasts
import ../keeper
import ../logbook { Entry, max_entries }
import ../losses { Losses, Reason }
import ../shelter { Shelter }
import ../space { mm }
import ../tank { clutch }
import ./sketch { Key, Sketch }

pub view Entries() {
  <section class="logbook" aria-labelledby="logbook" tabindex="-1">
    <h2 id="logbook">"The logbook"</h2>
    if keeper.logbook.entries.is_empty() {
      <p class="purpose">
        "When a brood ends, it's written down here: how its eggs were lost, what shelter it had, "
        "and what to try next. The newest {max_entries} are kept."
      </p>
    } else {
      <ol>
        for i, entry in keeper.logbook.entries key keeper.logbook.number_at(i) {
          <EntryCard entry={entry} number={keeper.logbook.number_at(i)}/>
        }
      </ol>
    }
  </section>
}

view EntryCard(entry: Entry, number: Int) {
  traits = entry.father.traits

  <li class="entry">
    <header>
      <h3 id="entry-{number}">
        "{entry.father.name} " <small>"generation {entry.generation}, entry {number}"</small>
      </h3>
      <b class="hatched">"{entry.hatched} of {clutch} hatched"</b>
    </header>
    <p class="traits">"{traits.size.label} bubbles. {traits.habits()}."</p>
    <Sketch entry={entry}/>
    <Costs losses={entry.losses}/>
    if entry.losses.lesson() is some(lesson) { <p class="lesson">{lesson}</p> }
    <footer>
      <p class="shelter">
        {describe(entry.shelter)}
        if entry.has_shelter_changed { " " <em>"Changed during the brood"</em> }
      </p>
      <button class="small" aria-describedby="entry-{number}" on.click={use_shelter(entry)}>
        "Use this shelter"
      </button>
    </footer>
  </li>
}

// The tank may be scrolled out of sight, so a toast says what has happened to it.
fn use_shelter(entry: Entry) {
  keeper.use_shelter(entry)
  toasts.show("Now in the tank: {describe(entry.shelter)}")
}

view Costs(losses: Losses) {
  <dl>
    for reason in Reason.all {
      <div class.unblamed={losses.cost(reason) == 0}>
        <dt><Key reason={reason}/>{reason.label}</dt>
        <dd>"{losses.cost(reason)}"</dd>
      </div>
    }
  </dl>
  if not losses.falls.is_empty() {
    <p class.unblamed={losses.while_hungry == 0}>
      "He was hungry at {losses.while_hungry} of {losses.falls.size.with_noun("loss", "losses")}."
    </p>
  }
}

// The leaves are listed from left to right, each at the place that its handle gives.
fn describe(shelter: Shelter) -> Text {
  leaves = shelter.leaves
    .sorted_by(leaf => leaf.x)
    .map(leaf => "{leaf.plant.label} at {(leaf.x + mm / 2) / mm} mm")
  "{if leaves.is_empty() { "No leaves" } else { leaves.join(", ") }}. Filter: {shelter.flow.label}."
}
