// One father and one brood, from his first bubble to the last egg.
import random { Rng }
import ./call { Call }
import ./drips { Drip }
import ./egg_rules { is_brooded, is_newly_laid, may_become }
import ./father { Father, climbing_speed }
import ./jobs { Errand, Job }
import ./losses { Losses, PopReason }
import ./nest { Bubble, Nest, fresh_film, is_caught, is_tucked, mouthful }
import ./raft { Pop, has_thinned, only_dropped }
import ./shelter { Shelter }
import ./space { Point, mm, second, tank_width }
import ./stints { Stints }
import ./traits { Traits }
import ./water { Flake, Water, after_drifting }

pub const clutch = 30
const eggs_in_a_batch = 6
const time_between_batches = 4 * second
pub const spawning_time = clutch / eggs_in_a_batch * time_between_batches + second

pub type Stage = building | spawning | guarding | finished

// Something that has just happened, which is kept for a moment so that it can be drawn.
pub type Disturbance = pop | splash | gulp
pub data Ripple { kind: Disturbance, at: Point, time: Int }

pub type Tank {
  pub readonly traits: Traits,
  pub readonly nest: Nest,
  pub readonly father: Father = Father(),
  pub readonly errand: Errand = Errand { job: :watch, at: Point {} },
  pub readonly call: Call? = none,
  pub readonly water: Water = Water(),
  pub readonly drips: List<Drip> = [],
  pub readonly ripples: List<Ripple> = [],
  pub readonly time: Int = 0,
  // How many eggs have fallen from the nest, for each reason.
  pub readonly falls: Map<PopReason, Int> = Map(),
  // These run from when she's brought in until the brood is over.
  pub readonly stints: Stints = Stints(),
  lost_while_hungry: Int = 0,
  courted_at: Int? = none,
  next_spot: Int,
  rng: Rng,
}
  // He blows the size of bubble that he inherited, and picks a spot where his habits say.
  claim @nest.size == @traits.size
  claim @traits.shape.inner <= (@next_spot - @traits.site.x).abs() <= @traits.shape.outer
  claim @nest.eggs.size <= clutch
  // No call has more than five seconds to run.
  claim if @call is some(call) { 0 < call.ticks_left <= 5 * second }

pub fn Tank.new(traits: Traits, seed: Int) -> Tank {
  claim result.traits == traits and result.nest.eggs.is_empty() and result.courted_at is none
  claim result.call is none

  var rng = random.new(seed)
  next_spot = traits.pick_spot(edit rng)
  Tank { traits, nest: Nest(traits.size), next_spot, rng }
}

pub fn Tank.stage(self) -> Stage {
  // A brood is over just when there's no egg to come, and none that could still hatch.
  spec is_settled = every egg in @nest.eggs {
    egg.place is :hatched(_, _) or (egg.place is :on_bottom(_, ticks_left) and ticks_left <= 0)
  }

  claim (result == :finished)
    == (@courted_at is not none and @nest.eggs.size >= clutch and is_settled)

  if @courted_at is none { return :building }
  if @nest.eggs.size < clutch { return :spawning }
  if @nest.eggs.all(egg => egg.is_hatched() or egg.is_lost()) { :finished } else { :guarding }
}

pub fn Tank.is_brooding(self) -> Bool { @stage() is :spawning | :guarding }

pub fn Tank.losses(self) -> Losses {
  falls = @nest.eggs.filter(egg => egg.is_lost()).map(egg => egg.last_fall)
  Losses { falls, while_hungry: @lost_while_hungry }
}

pub fn Tank.raft_percent(self) -> Int { min(@nest.bubbles.size * 100 / @traits.size.raft, 100) }

fn Tank.is_half_a_raft(self, bubbles: Int) -> Bool { 2 * bubbles >= @traits.size.raft }

pub fn Tank.has_half_a_raft(self) -> Bool { @is_half_a_raft(@nest.bubbles.size) }

// The nest numbers its bubbles as he blows them, so this counts those that have popped too.
pub fn Tank.has_blown_half_a_raft(self) -> Bool { @is_half_a_raft(@nest.next_id) }

pub fn Tank.can_court(self) -> Bool { @courted_at is none and @has_half_a_raft() }

pub fn Tank.court(edit self) {
  claim identical(self, Tank { ..old self, courted_at: @courted_at })

  // She comes once, and just if he has half a raft.
  claim if old @courted_at is none and 2 * @nest.bubbles.size >= @traits.size.raft {
    @courted_at == @time
  } else {
    @courted_at == old @courted_at
  }

  if @can_court() { @courted_at = @time }
}

pub fn Tank.time_since_courting(self) -> Int? { @courted_at.map(start => @time - start) }

pub fn Tank.feed(edit self, shelter: Shelter) {
  claim identical(self, Tank { ..old self, water: @water })

  @water.feed(shelter.open_water_near(tank_width / 2))
}

pub fn Tank.tap(edit self, at: Point) {
  // A tap moves nothing, and draws none of the tank's random numbers.
  claim identical(self, Tank { ..old self, call: @call })

  // One in the water replaces the last call, and is over at once if he's already there.
  claim @call == match Call.of(at) {
    some(made) => if @father.at.reaches(made.at) { none } else { some(made) }
    none => old @call
  }

  if Call.of(at) is some(made) { @call = made.unless_over(@father.at) }
}

// Lists all that he could do now, apart from breathing.
pub fn Tank.errands(self) -> List<Errand> {
  claim every job: Job {
    every subject: Int {
      @waiting_at(job, subject) is none or jobs.lists(result, job, subject)
    }
  }

  jobs.errands(@father, @nest, @water.flakes, @next_spot, @call?.at)
}

spec fn Tank.waiting_at(self, job: Job, subject: Int) -> Point? {
  jobs.waiting_at(job, subject, @father, @nest, @water.flakes, @next_spot, @call?.at)
}

pub fn Tank.next_errand(self) -> Errand {
  // Only the need for air keeps him from a call, and only a call brings him to the glass.
  claim (result.job == :come) == (@call is not none and not @father.needs_air())
  claim if result.job == :come { @call?.at == result.at }

  jobs.choose(@father, @errands(), @post())
}

pub fn Tank.tick(edit self, shelter: Shelter) {
  // No egg vanishes, and none stays up or comes back up unless he reaches it.
  claim @nest.eggs.size >= old @nest.eggs.size
  claim every i, egg in old @nest.eggs {
    may_become(egg, @nest.eggs[i], old @father.at, old @nest, @nest)
  }

  // She lays one egg at a time, only once she's been brought in, and never more than her clutch.
  claim if @nest.eggs.size > old @nest.eggs.size {
    @nest.eggs.size == old @nest.eggs.size + 1
      and @nest.eggs.size <= clutch
      and old @courted_at is not none
      and is_newly_laid(@nest.eggs[old @nest.eggs.size])
  }

  // Time alone never brings her in, or changes how he builds.
  claim @courted_at == old @courted_at and @traits == old @traits

  // An egg counts as lost while he's hungry just if his belly is under 30% as its time runs out.
  claim @lost_while_hungry
    == old @lost_while_hungry
      + if @father.belly_percent() < 30 { @nest.lost() - old @nest.lost() } else { 0 }

  // No shelter is timed before she's brought in, or after the brood is over.
  claim old @is_brooding() or identical(@stints, old @stints)

  // Every bubble ages, however it's sheltered.
  claim has_thinned(old @nest, @nest, 1)

  // When he needs air he goes up for it, whatever else is happening.
  claim if old @father.needs_air() {
    @errand.job == :breathe and @father.at.y == max(old @father.at.y - climbing_speed, 0)
  }

  // Every tick costs him air, unless he takes a good breath at the surface. Since his air never
  // runs out, he has to keep coming up.
  claim @father.air < old @father.air or (@father.at.y == 0 and @father.air >= 12 * second)

  // With air to spare, he takes the errand with the most appeal, and gets on with it.
  claim old @father.needs_air() or is_best_of(old @errands(), @errand, old @father.at)
  claim old @father.needs_air() or carries_out(old self, self)

  // With air to spare he answers a call, by swimming as he always does, with the same mouthful.
  claim (@errand.job == :come) == (old @call is not none and not old @father.needs_air())
  claim if @errand.job == :come and old @call is some(call) {
    @father == old @father.after_swimming(call.at)
  }

  claim old @call is none or every i, egg in old @nest.eggs {
    if egg.place == :in_mouth { @nest.eggs[i] == egg }
  }

  // A call ends just when he's in reach or its time is up, and time alone never makes one.
  claim @call
    == if old @call is some(call) and call.ticks_left > 1 and not @father.at.reaches(call.at) {
      some(Call { at: call.at, ticks_left: call.ticks_left - 1 })
    } else {
      none
    }

  // The flake that he eats is the one that goes. Any other only goes by sinking to the bottom.
  claim @water.flakes == after_drifting(uneaten(old self, self))

  // That's the job that the page said was on his mind.
  claim @errand.job == old @next_errand().job

  // He never idles while there's an egg to save and room for it in his mouth.
  claim if @errand.job == :watch and old @nest.carried() < mouthful {
    every egg in old @nest.eggs { egg.loose_at() is none }
  }

  lost_before = @nest.lost()
  if @is_brooding() { @stints.tick(shelter) }
  @time += 1
  @ripples.retain(ripple => @time - ripple.time < second)
  @move_father(shelter)
  @age_call()
  prove old @father.needs_air() or carries_out(old self, self)
  @nest.age_eggs(shelter.flow.strength / 3)
  @weather_raft(shelter)
  prove old @father.needs_air() or carries_out(old self, self)
  @water.tick(shelter.flow)
  @spawn()
  if @father.is_hungry() { @lost_while_hungry += @nest.lost() - lost_before }
}

spec fn is_best_of(errands: [Errand], chosen: Errand, from: Point) -> Bool {
  opaque

  if errands.is_empty() { return chosen.job == :watch }
  errands.has(chosen) and every other in errands { other.appeal(from) <= chosen.appeal(from) }
}

// He swims toward his errand until it's in reach and his mouth is free, and then the job gets done.
spec fn carries_out(before: Tank, after: Tank) -> Bool {
  errand = after.errand
  swims = after.father == before.father.after_swimming(errand.at)
  if not before.father.is_ready() or not before.father.at.reaches(errand.at) { return swims }
  match errand.job {
    :catch_egg | :rescue_egg => after.nest.eggs.get(errand.subject)?.place == :in_mouth
    :tuck_egg => any i, egg in before.nest.eggs {
      now = after.nest.eggs[i]
      egg.place == :in_mouth
        and (now.place == :in_nest(errand.subject)
          or is_brooded(egg, now, errand.subject, after.nest))
    }
    :mend => after.nest.next_id > before.nest.next_id
    :eat => after.father.belly_percent() > before.father.belly_percent()
    :come | :watch => swims
    :breathe => false
  }
}

// If his belly has filled, this leaves out the flake that he was after.
spec fn uneaten(before: Tank, after: Tank) -> [Flake] {
  (flakes, meal) = (before.water.flakes, after.errand.subject)
  has_eaten = after.father.belly_percent() > before.father.belly_percent()
  if has_eaten and 0 <= meal < flakes.size { flakes[..meal] + flakes[meal + 1..] } else { flakes }
}

fn Tank.move_father(edit self, shelter: Shelter) {
  claim @water.flakes == uneaten(old self, self)
  claim @errand.job == old @next_errand().job
  claim old @call is none or @nest.eggs == old @nest.eggs
  claim if @errand.job == :come and old @call is some(call) {
    @father == old @father.after_swimming(call.at)
  }

  claim @nest.eggs.size == old @nest.eggs.size
  claim every i, egg in old @nest.eggs {
    @nest.eggs[i] == egg
      or is_caught(egg, @nest.eggs[i], old @father.at)
      or is_tucked(egg, @nest.eggs[i], old @father.at, old @nest)
  }

  claim @father.air < old @father.air or (@father.at.y == 0 and @father.air >= 12 * second)
  claim old @father.needs_air() or carries_out(old self, self)
  claim old @father.needs_air() or is_best_of(old @errands(), @errand, old @father.at)
  claim every id, bubble in old @nest.bubbles { @nest.bubbles.get(id) == bubble }
  claim if @errand.job == :watch and old @nest.carried() < mouthful {
    every egg in old @nest.eggs { egg.loose_at() is none }
  }

  @errand = @next_errand()
  if @errand.job == :breathe {
    @father.go_up_for_air(shelter, @water.staleness())
    if not @father.needs_air() { @stir(:gulp, @father.at) }
  } else if @father.is_ready() and @father.at.reaches(@errand.at) {
    @work()
  } else {
    @father.swim_toward(@errand.at)
  }
}

// A call's time runs on while he goes up for air.
fn Tank.age_call(edit self) {
  if @call is some(call) {
    @call = Call { ..call, ticks_left: call.ticks_left - 1 }.unless_over(@father.at)
  }
}

// He keeps watch by cruising back and forth under his raft.
fn Tank.post(self) -> Point {
  lap = 12 * second
  swing = (@time % lap - lap / 2).abs() - lap / 4
  Point { x: @traits.site.x + swing * mm / 2, y: 105 * mm }
}

fn Tank.work(edit self) {
  proved require not @father.needs_air() and @father.at.reaches(@errand.at)
  proved require @errand.job == :watch or @waiting_at(@errand.job, @errand.subject) == @errand.at
  claim @father.air < old @father.air
  claim @water.flakes == uneaten(old self, self)

  (subject, mouth) = (@errand.subject, @father.at)
  match @errand.job {
    :catch_egg | :rescue_egg => if @nest.pick_up(subject, mouth) { @father.pause_for(second / 5) }
    :tuck_egg => if @nest.tuck(subject, mouth) { @father.pause_for(second / 4) }
    :mend => @blow()
    :eat => {
      @water.remove_flake(subject)
      @father.eat_flake()
    }
    :breathe | :come | :watch => @father.swim_toward(@errand.at)
  }
}

// Each bubble's film is a little different, so that a puff doesn't all pop at once.
fn Tank.blow(edit self) {
  proved require not @father.needs_air()
  claim @nest.eggs == old @nest.eggs and @nest.next_id > old @nest.next_id
  claim every id, bubble in old @nest.bubbles { @nest.bubbles.get(id) == bubble }

  @father.puff()
  @next_spot = @traits.pick_spot(edit @rng)
  for _ in 0..@traits.size.puff {
    at = @father.at.moved(@rng.between(-6 * mm, 6 * mm), -@rng.between(0, 8 * mm))
    film = fresh_film * @father.vigor() * @rng.between(75, 125) / 10_000
    @nest.add_bubble(Bubble { at, film })
  }
}

fn Tank.weather_raft(edit self, shelter: Shelter) {
  claim only_dropped(old @nest, @nest)
  claim has_thinned(old @nest, @nest, 1)

  raft.float(edit @nest, shelter)
  var pops = raft.age(edit @nest, shelter, @water.staleness())
  for x in drips.tick(edit @drips, edit @rng) {
    // A splash only bursts bubbles, so those that are left have still aged.
    invariant only_dropped(old @nest, @nest) and has_thinned(old @nest, @nest, 1)

    pops.append(raft.splash(edit @nest, shelter, x))
    @stir(:splash, Point { x })
  }

  for pop in pops { @record(pop) }
}

fn Tank.record(edit self, pop: Pop) {
  @stir(:pop, pop.at)
  if pop.eggs > 0 { @falls.get_or_insert(pop.reason, 0) += pop.eggs }
}

fn Tank.stir(edit self, kind: Disturbance, at: Point) {
  @ripples.push(Ripple { kind, at, time: @time })
}

pub fn Tank.spawning_place(self) -> Point { Point { x: @traits.site.x, y: 135 * mm } }

// She takes as long as the gap between two batches to arrive, and lays each batch an egg at a time.
fn Tank.spawn(edit self) {
  claim every i, egg in old @nest.eggs { @nest.eggs.get(i) == egg }

  elapsed = @time_since_courting() else return
  laid = @nest.eggs.size
  due = (1 + laid / eggs_in_a_batch) * time_between_batches + laid % eggs_in_a_batch * second / 10
  if laid < clutch and elapsed >= due {
    @nest.lay(@spawning_place().moved(@rng.between(-16 * mm, 16 * mm), 0))
  }
}
