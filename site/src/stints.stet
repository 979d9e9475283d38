// The shelters that a brood has had, and how long each stood.
import ./shelter { Shelter }

data Stint { shelter: Shelter, ticks: Int }

pub type Stints { all: List<Stint> = [] }
  // A stint only ends when the shelter changes.
  claim every i in 1..@all.size { not @all[i - 1].shelter.matches(@all[i].shelter) }

pub fn Stints.new() -> Stints { Stints {} }

pub fn Stints.tick(edit self, shelter: Shelter) {
  // The tick goes to the shelter that's standing, and one that comes back starts from nothing.
  claim if (old @all).last() is some(last) and last.shelter.matches(shelter) {
    @all.size == old @all.size
      and @all[@all.size - 1].shelter == last.shelter
      and @all[@all.size - 1].ticks == last.ticks + 1
  } else {
    @all == old @all + [Stint { shelter, ticks: 1 }]
  }

  claim every i in 0..old @all.size - 1 { @all[i] == (old @all)[i] }

  if @all.last() is some(last) and last.shelter.matches(shelter) {
    @all[@all.size - 1].ticks += 1
  } else {
    @all.push(Stint { shelter, ticks: 1 })
  }
}

pub fn Stints.has_changed(self) -> Bool { @all.size > 1 }

pub fn Stints.longest(self) -> Shelter? {
  claim (result is none) == @all.is_empty()

  // None stood longer, and no later one stood as long.
  claim result is none or any i, stint in @all {
    result == stint.shelter and every j, other in @all {
      other.ticks < stint.ticks or (other.ticks == stint.ticks and j <= i)
    }
  }

  if @all.is_empty() { return none }
  var longest = 0
  for i, stint in @all {
    invariant every j in 0..i {
      @all[j].ticks < @all[longest].ticks or (@all[j].ticks == @all[longest].ticks and j <= longest)
    }

    if stint.ticks >= @all[longest].ticks { longest = i }
  }

  @all[longest].shelter
}
