// One father and one brood, from his first bubble to the last egg.
import random { Rng }
import ./call { Call }
import ./drips { Drip }
import ./father { Father }
import ./jobs { Errand, Job }
import ./losses { Losses, PopReason }
import ./nest { Bubble, Nest, fresh_film, is_caught, is_tucked }
import ./raft { Pop, has_thinned, only_dropped }
import ./shelter { Shelter }
import ./space { Point, mm, second, tank_width }
import ./stints { Stints }
import ./tick_rules
import ./traits { Traits }
import ./water { Water }

pub const clutch = 30
const eggs_in_a_batch = 6
const time_between_batches = 4 * second
pub const spawning_time = clutch / eggs_in_a_batch * time_between_batches + second

pub type Stage = building | spawning | guarding | finished

// Something that has just happened, which is kept for a moment so that it can be drawn.
pub type Disturbance = pop | splash | gulp
pub data Ripple { kind: Disturbance, at: Point, time: Int }

pub type Tank {
  pub readonly traits: Traits,
  pub readonly nest: Nest,
  pub readonly father: Father = Father(),
  pub readonly errand: Errand = Errand { job: :watch, at: Point {} },
  pub readonly call: Call? = none,
  pub readonly water: Water = Water(),
  pub readonly drips: List<Drip> = [],
  pub readonly ripples: List<Ripple> = [],
  pub readonly time: Int = 0,
  // How many eggs have fallen from the nest, for each reason.
  pub readonly falls: Map<PopReason, Int> = Map(),
  // These run from when she's brought in until the brood is over.
  pub readonly stints: Stints = Stints(),
  pub readonly lost_while_hungry: Int = 0,
  pub readonly courted_at: Int? = none,
  next_spot: Int,
  rng: Rng,
}
  // He blows the size of bubble that he inherited, and picks a spot where his habits say.
  claim @nest.size == @traits.size
  claim @traits.shape.inner <= (@next_spot - @traits.site.x).abs() <= @traits.shape.outer
  claim @nest.eggs.size <= clutch
  // No call has more than five seconds to run.
  claim if @call is some(call) { 0 < call.ticks_left <= 5 * second }

pub fn Tank.new(traits: Traits, seed: Int) -> Tank {
  claim result.traits == traits and result.nest.eggs.is_empty() and result.courted_at is none
  claim result.call is none

  var rng = random.new(seed)
  next_spot = traits.pick_spot(edit rng)
  Tank { traits, nest: Nest(traits.size), next_spot, rng }
}

pub fn Tank.stage(self) -> Stage {
  // A brood is over just when there's no egg to come, and none that could still hatch.
  spec is_settled = every egg in @nest.eggs {
    egg.place is :hatched(_, _) or (egg.place is :on_bottom(_, ticks_left) and ticks_left <= 0)
  }

  claim (result == :finished)
    == (@courted_at is not none and @nest.eggs.size >= clutch and is_settled)

  if @courted_at is none { return :building }
  if @nest.eggs.size < clutch { return :spawning }
  if @nest.eggs.all(egg => egg.is_hatched() or egg.is_lost()) { :finished } else { :guarding }
}

pub fn Tank.is_brooding(self) -> Bool { @stage() is :spawning | :guarding }

pub fn Tank.losses(self) -> Losses {
  falls = @nest.eggs.filter(egg => egg.is_lost()).map(egg => egg.last_fall)
  Losses { falls, while_hungry: @lost_while_hungry }
}

pub fn Tank.raft_percent(self) -> Int { min(@nest.bubbles.size * 100 / @traits.size.raft, 100) }

fn Tank.is_half_a_raft(self, bubbles: Int) -> Bool { 2 * bubbles >= @traits.size.raft }

pub fn Tank.has_half_a_raft(self) -> Bool { @is_half_a_raft(@nest.bubbles.size) }

// The nest numbers its bubbles as he blows them, so this counts those that have popped too.
pub fn Tank.has_blown_half_a_raft(self) -> Bool { @is_half_a_raft(@nest.next_id) }

pub fn Tank.can_court(self) -> Bool { @courted_at is none and @has_half_a_raft() }

pub fn Tank.court(edit self) {
  claim identical(self, Tank { ..old self, courted_at: @courted_at })

  // She comes once, and just if he has half a raft.
  claim if old @courted_at is none and 2 * @nest.bubbles.size >= @traits.size.raft {
    @courted_at == @time
  } else {
    @courted_at == old @courted_at
  }

  if @can_court() { @courted_at = @time }
}

pub fn Tank.time_since_courting(self) -> Int? { @courted_at.map(start => @time - start) }

pub fn Tank.feed(edit self, shelter: Shelter) {
  claim identical(self, Tank { ..old self, water: @water })

  @water.feed(shelter.open_water_near(tank_width / 2))
}

pub fn Tank.tap(edit self, at: Point) {
  // A tap moves nothing, and draws none of the tank's random numbers.
  claim identical(self, Tank { ..old self, call: @call })

  // One in the water replaces the last call, and is over at once if he's already there.
  claim @call == match Call.of(at) {
    some(made) => if @father.at.reaches(made.at) { none } else { some(made) }
    none => old @call
  }

  if Call.of(at) is some(made) { @call = made.unless_over(@father.at) }
}

// Lists all that he could do now, apart from breathing.
pub fn Tank.errands(self) -> List<Errand> {
  claim every job: Job {
    every subject: Int {
      @waiting_at(job, subject) is none or jobs.lists(result, job, subject)
    }
  }

  jobs.errands(@father, @nest, @water.flakes, @next_spot, @call?.at)
}

spec fn Tank.waiting_at(self, job: Job, subject: Int) -> Point? {
  jobs.waiting_at(job, subject, @father, @nest, @water.flakes, @next_spot, @call?.at)
}

pub fn Tank.next_errand(self) -> Errand {
  // Only the need for air keeps him from a call, and only a call brings him to the glass.
  claim (result.job == :come) == (@call is not none and not @father.needs_air())
  claim if result.job == :come { @call?.at == result.at }

  jobs.choose(@father, @errands(), @post())
}

// These claims are rules that the keeper relies on, and tick_rules.stet spells them out.
pub fn Tank.tick(edit self, shelter: Shelter) {
  claim tick_rules.eggs_need_his_help(old self, self)
  claim tick_rules.she_lays_in_turn(old self, self)
  claim tick_rules.bubbles_age(old self, self)
  claim tick_rules.breathing_comes_first(old self, self)
  claim tick_rules.he_does_the_best_errand(old self, self)
  claim tick_rules.he_answers_a_call(old self, self)
  claim tick_rules.a_call_ends_on_time(old self, self)
  claim tick_rules.flakes_are_eaten_or_sink(old self, self)
  claim tick_rules.the_records_are_true(old self, self)
  claim @traits == old @traits

  lost_before = @nest.lost()
  if @is_brooding() { @stints.tick(shelter) }
  @time += 1
  @ripples.retain(ripple => @time - ripple.time < second)
  @move_father(shelter)
  @age_call()
  @nest.age_eggs(shelter.flow.strength / 3)
  @weather_raft(shelter)
  @water.tick(shelter.flow)
  @spawn()
  if @father.is_hungry() { @lost_while_hungry += @nest.lost() - lost_before }
}

// The claims on this and on the other steps below aren't rules. They only help to prove `tick`.
fn Tank.move_father(edit self, shelter: Shelter) {
  claim tick_rules.breathing_comes_first(old self, self)
  claim tick_rules.he_does_the_best_errand(old self, self)
  claim tick_rules.he_answers_a_call(old self, self)
  claim @water.flakes == tick_rules.uneaten(old self, self)

  // He moves an egg only by catching it or tucking it in, and harms no bubble.
  claim @nest.eggs.size == old @nest.eggs.size
  claim every i, egg in old @nest.eggs {
    @nest.eggs[i] == egg
      or is_caught(egg, @nest.eggs[i], old @father.at)
      or is_tucked(egg, @nest.eggs[i], old @father.at, old @nest)
  }

  claim old @call is none or @nest.eggs == old @nest.eggs
  claim every id, bubble in old @nest.bubbles { @nest.bubbles.get(id) == bubble }

  @errand = @next_errand()
  if @errand.job == :breathe {
    @father.go_up_for_air(shelter, @water.staleness())
    if not @father.needs_air() { @stir(:gulp, @father.at) }
  } else if @father.is_ready() and @father.at.reaches(@errand.at) {
    @work()
  } else {
    @father.swim_toward(@errand.at)
  }
}

// A call's time runs on while he goes up for air.
fn Tank.age_call(edit self) {
  if @call is some(call) {
    @call = Call { ..call, ticks_left: call.ticks_left - 1 }.unless_over(@father.at)
  }
}

// He keeps watch by cruising back and forth under his raft.
fn Tank.post(self) -> Point {
  lap = 12 * second
  swing = (@time % lap - lap / 2).abs() - lap / 4
  Point { x: @traits.site.x + swing * mm / 2, y: 105 * mm }
}

fn Tank.work(edit self) {
  proved require not @father.needs_air() and @father.at.reaches(@errand.at)
  proved require @errand.job == :watch or @waiting_at(@errand.job, @errand.subject) == @errand.at
  claim @father.air < old @father.air
  claim @water.flakes == tick_rules.uneaten(old self, self)

  (subject, mouth) = (@errand.subject, @father.at)
  match @errand.job {
    :catch_egg | :rescue_egg => if @nest.pick_up(subject, mouth) { @father.pause_for(second / 5) }
    :tuck_egg => if @nest.tuck(subject, mouth) { @father.pause_for(second / 4) }
    :mend => @blow()
    :eat => {
      @water.remove_flake(subject)
      @father.eat_flake()
    }
    :breathe | :come | :watch => @father.swim_toward(@errand.at)
  }
}

// Each bubble's film is a little different, so that a puff doesn't all pop at once.
fn Tank.blow(edit self) {
  proved require not @father.needs_air()
  claim @nest.eggs == old @nest.eggs and @nest.next_id > old @nest.next_id
  claim every id, bubble in old @nest.bubbles { @nest.bubbles.get(id) == bubble }

  @father.puff()
  @next_spot = @traits.pick_spot(edit @rng)
  for _ in 0..@traits.size.puff {
    at = @father.at.moved(@rng.between(-6 * mm, 6 * mm), -@rng.between(0, 8 * mm))
    film = fresh_film * @father.vigor() * @rng.between(75, 125) / 10_000
    @nest.add_bubble(Bubble { at, film })
  }
}

fn Tank.weather_raft(edit self, shelter: Shelter) {
  claim only_dropped(old @nest, @nest)
  claim has_thinned(old @nest, @nest, 1)

  raft.float(edit @nest, shelter)
  var pops = raft.age(edit @nest, shelter, @water.staleness())
  for x in drips.tick(edit @drips, edit @rng) {
    // A splash only bursts bubbles, so those that are left have still aged.
    invariant only_dropped(old @nest, @nest) and has_thinned(old @nest, @nest, 1)

    pops.append(raft.splash(edit @nest, shelter, x))
    @stir(:splash, Point { x })
  }

  for pop in pops { @record(pop) }
}

fn Tank.record(edit self, pop: Pop) {
  @stir(:pop, pop.at)
  if pop.eggs > 0 { @falls.get_or_insert(pop.reason, 0) += pop.eggs }
}

fn Tank.stir(edit self, kind: Disturbance, at: Point) {
  @ripples.push(Ripple { kind, at, time: @time })
}

pub fn Tank.spawning_place(self) -> Point { Point { x: @traits.site.x, y: 135 * mm } }

// She takes as long as the gap between two batches to arrive, and lays each batch an egg at a time.
fn Tank.spawn(edit self) {
  claim every i, egg in old @nest.eggs { @nest.eggs.get(i) == egg }

  elapsed = @time_since_courting() else return
  laid = @nest.eggs.size
  due = (1 + laid / eggs_in_a_batch) * time_between_batches + laid % eggs_in_a_batch * second / 10
  if laid < clutch and elapsed >= due {
    @nest.lay(@spawning_place().moved(@rng.between(-16 * mm, 16 * mm), 0))
  }
}
