// A week or an expedition on one snow patch, and the moves that the field leader can make in it.
import json { Json }
import ./find { Find, follows }
import ./grid { Cell, Layer, Plot }
import ./kit { Kit, Piece, Tool }
import ./laws
import ./schedule { Ending, Schedule }
import ./thaw { Thaw }
import ./weather { Weather }

// The number of rows that a stream can carry an object in one shift.
const longest_wash = 3

// Running water does one point of harm for each this much of its flow.
const flow_per_harm = 12

pub const wide_shot_hours = 2

// A find is named by its position in the season's list.
pub type Move =
  | place(Piece, Plot)
  | recall(Piece)
  | photograph(Int)
  | lift(Int)
  | end_shift
  | return_next_summer
  | wide_shot

pub Move is Json

pub type Refusal =
  | week_over
  | expedition_over
  | winter
  | not_winter
  | diggers_gone
  | gone
  | hidden
  | frozen_in
  | photographed
  | moved
  | no_time
  | no_time_for_wide_shot
  | too_few_subjects

// How a game stands at one moment, whether it's a week or an expedition of several summers.
// `shift` is the number of shifts that have ended, so in winter it's next summer's first.
pub type Season {
  pub readonly schedule: Schedule,
  pub readonly ground: Layer,
  pub readonly ice: Layer,
  pub readonly finds: List<Find>,
  pub readonly kit: Kit = Kit {},
  pub readonly shift: Int = 0,
  pub readonly hours: Int,
  pub readonly is_winter: Bool = false,
}
  claim 0 <= @shift <= laws.length(@schedule) and @hours >= 0
  // SPEC.md: each object ends up buried, saved or lost, exactly once. None is added or dropped,
  // none has its fate settled twice, and all have one when the game is over.
  claim every method { all_follow(old @finds, @finds) }
  claim if @shift == laws.length(@schedule) {
    every found in @finds { found.fate is not none }
  }
  // Nothing is buried before the game ends, even in an expedition's winters.
  claim every found in @finds {
    if found.fate == :buried { @shift == laws.length(@schedule) }
  }
  // Late summer has no hours, and no digger is on the slope.
  claim if laws.is_late_summer(@schedule, @shift) {
    @hours == 0 and every piece: Piece { piece.tool == :blanket or not @kit.plots.has(piece) }
  }
  // Winter comes only after late summer, and finds all the kit in camp.
  claim if @is_winter {
    laws.is_late_summer(@schedule, @shift - 1) and @hours == 0 and @kit.plots.size == 0
  }
  // Whatever has been played, the ice has kept safe what it still holds.
  claim every found in @finds { laws.is_kept_safe(found, @ice) }

spec fn all_follow(was: [Find], now: [Find]) -> Bool {
  now.size == was.size and every i in 0..was.size { follows(was[i], now[i]) }
}

pub fn Season.new(
  take ground: Layer,
  take ice: Layer,
  take finds: List<Find>,
  schedule: Schedule = :week,
) -> Season {
  proved require every found in finds { laws.is_untouched(found) }
  claim result.ground == ground and result.ice == ice and result.finds == finds
  claim result.shift == 0
    and result.hours == schedule.weather(0).hours
    and result.kit.plots.size == 0
  claim result.schedule == schedule and not result.is_winter

  Season { schedule, ground, ice, finds, hours: schedule.weather(0).hours }
}

pub fn Season.is_over(self) -> Bool { @shift == @schedule.shift_count() }

pub fn Season.is_under_way(self) -> Bool { not @is_over() and not @is_winter }

// The shift that's being played, or else the one that has just brought on winter or the end.
pub fn Season.latest_shift(self) -> Int {
  if @is_under_way() { @shift } else { @shift - 1 }
}

// The diggers go home before late summer.
pub fn Season.has_left(self, tool: Tool) -> Bool {
  tool == :digger and @schedule.is_late_summer(@shift)
}

pub fn Season.photo_refusal(self, index: Int) -> Refusal? {
  found = @finds.get(index) else return :gone
  if found.fate is not none { return :gone }
  if found.photo is not none { return :photographed }
  if found.has_moved() { return :moved }
  if found.exposed_count(@ice) == 0 { return :hidden }
  if @hours == 0 { :no_time } else { none }
}

// A wide shot takes in just the finds that a close one could, so none that has washed out of place.
pub fn Season.wide_shot_subjects(self) -> List<Int> {
  // These are the finds that the shot photographs, each once and lowest first.
  claim every i: Int {
    result.has(i)
      == (@hours > 0 and @finds.get(i) is some(found) and laws.awaits_photo(found, @ice))
  }

  claim every at in 1..result.size { result[at - 1] < result[at] }
  claim if @hours > 0 {
    result.size == @finds.count(found => laws.awaits_photo(found, @ice))
  }

  List.filled_by(@finds.size, i => i).filter(i => @photo_refusal(i) is none)
}

pub fn Season.wide_shot_refusal(self) -> Refusal? {
  if @hours < wide_shot_hours { return :no_time_for_wide_shot }
  if @wide_shot_subjects().size < 2 { :too_few_subjects } else { none }
}

pub fn Season.lift_refusal(self, index: Int) -> Refusal? {
  found = @finds.get(index) else return :gone
  if found.fate is not none { return :gone }
  if not found.is_free(@ice) { return :frozen_in }
  if @hours == 0 { :no_time } else { none }
}

// This is the only way for other modules to change a season. Its claims go by subject, and those
// that state a rule of SPEC.md say so.
pub fn Season.play(edit self, move: Move) {
  // Refusals. A move is refused only if the rules forbid it, and then nothing changes.
  claim succeeds == laws.is_allowed(old self, move)
  claim if fails { identical(self, old self) }

  // Time. It passes and ice melts only when a shift is ended, and the ground never changes.
  claim @schedule == old @schedule
  claim @shift == old @shift + Int(succeeds and move == :end_shift)
  claim @ground == old @ground and (move == :end_shift or @ice == old @ice)

  // A photograph or a lift takes one hour and a wide shot two. The kit moves for free, and each
  // shift has its own hours.
  claim if succeeds {
    @hours == match move {
      :photograph(_) | :lift(_) => old @hours - 1
      :wide_shot => old @hours - 2
      :place(_, _) | :recall(_) => old @hours
      :end_shift | :return_next_summer => if @shift == laws.length(@schedule) or @is_winter {
        0
      } else {
        @schedule.weather(@shift).hours
      }
    }
  }

  // Winter. It begins when late summer ends, and lasts until the crew returns.
  claim if succeeds {
    @is_winter == (move == :end_shift and laws.is_late_summer(@schedule, old @shift))
  }

  // Between late summer's end and the next Monday morning, no find and no ice changes.
  claim if old @is_winter {
    @finds == old @finds and @ice == old @ice and @shift == old @shift and @kit.plots.size == 0
  }

  // The kit. A piece goes where it's sent, and the others stay until the crew takes them in.
  claim every piece: Piece {
    @kit.plots.get(piece) == match move {
      :place(sent, plot) if succeeds and sent == piece => some(plot)
      :recall(sent) if succeeds and sent == piece => none
      :end_shift if succeeds and laws.is_taken_in(piece, @schedule, old @shift) => none
      else => (old @kit).plots.get(piece)
    }
  }

  // Photographs. A find gets one from its own close shot or from a wide shot, and in no other way.
  claim every i, was in old @finds {
    is_pictured =
      move == :photograph(i) or (move == :wide_shot and laws.awaits_photo(was, old @ice))
    @finds[i].photo == (if succeeds and is_pictured { some(was.origin) } else { was.photo })
  }

  // SPEC.md: a group needs photographs from the original places. So no move replaces a photograph,
  // or takes one of a find that's hidden, gone or out of its place, whatever `awaits_photo` says.
  claim every i, was in old @finds {
    @finds[i].photo == was.photo
      or (was.photo is none
        and was.fate is none
        and laws.shows(was, old @ice)
        and laws.squares_of(was) == was.origin)
  }

  // Fates. Within a shift no part moves or decays, and only its own lift gives a find a fate.
  claim every i, was in old @finds {
    if succeeds and move != :end_shift {
      @finds[i].parts == was.parts
        and @finds[i].fate == (if move == :lift(i) { some(:saved) } else { was.fate })
    }
  }

  // SPEC.md: an object is saved only by lifting it, and only if no ice lay over any part of it.
  claim every i, was in old @finds {
    if @finds[i].fate == :saved and was.fate != :saved {
      move == :lift(i) and every part in was.parts { (old @ice).at(part.cell) <= part.level }
    }
  }

  // It's marked with the summer in which it was lifted.
  claim if succeeds and move is :lift(i) { @finds[i].lifted_in == laws.year(@schedule, @shift) }

  // An object is buried or lost only at the end of a shift, and only for the reason that's given.
  claim every i, was in old @finds {
    if succeeds and move == :end_shift and was.fate is none {
      laws.has_due_fate(@finds[i], @ice, laws.ending(@schedule, old @shift))
    }
  }

  // Decay. No move mends a part.
  claim every i, was in old @finds { laws.is_no_sounder(was, @finds[i]) }

  // SPEC.md: only exposed parts decay, so one that's still under ice is just as it was before.
  claim every i, was in old @finds { spares_frozen_parts(was, @finds[i], @ice) }

  // Streams. A shift leaves the ice of `coming_thaw`, whose flow is what harms and moves the finds.
  claim if succeeds and move == :end_shift {
    melt = (old self).coming_thaw()
    @ice == melt.ice and every i, was in old @finds {
      if was.fate is none {
        laws.is_worn(was, @finds[i], @ice, cell => laws.harshness(cell, old self, melt.flow))
          and laws.is_carried(was, @finds[i], melt)
      }
    }
  }

  // Nothing is moved or swept away unless a stream that's strong enough has crossed it.
  claim every i, was in old @finds {
    if laws.whereabouts(@finds[i]) != laws.whereabouts(was) {
      succeeds and laws.is_in_a_strong_stream(was, (old self).coming_thaw().flow)
    }
  }

  // The ice. No move adds any.
  claim every cell: Cell { @ice.at(cell) <= (old @ice).at(cell) }

  // What has come free stays free, wherever it's washed to.
  claim every i, was in old @finds {
    if laws.is_loose(was, old @ice) { laws.is_loose(@finds[i], @ice) }
  }

  // SPEC.md: covered ice survives every move.
  claim every cell: Cell {
    if thaw.is_covered(cell, (old @kit).plots_of(:blanket)) { @ice.at(cell) == (old @ice).at(cell) }
  }

  if @is_over() {
    fail if @schedule == :week { Refusal.week_over } else { Refusal.expedition_over }
  }

  if @is_winter and move != :return_next_summer { fail Refusal.winter }
  match move {
    :place(piece, plot) => @place(piece, plot)
    :recall(piece) => _ = @kit.plots.swap_remove(piece)
    :photograph(index) => @photograph(index)
    :wide_shot => @take_wide_shot()
    :lift(index) => @lift(index)
    :end_shift => @end_shift()
    :return_next_summer => @return_next_summer()
  }
}

// The season as it would be after this move, or as it is if the move would be refused.
pub fn Season.after(self, move: Move) -> Season {
  claim result.schedule == @schedule and all_follow(@finds, result.finds)

  var later = self
  _ = later.play(move) catch _ { return self }
  later
}

// Saved moves go through the rules again, so an edited save can't make an impossible game.
pub fn replay(start: Season, moves: [Move]) -> Season {
  // An expedition can fall short of this, since no shift ends in winter.
  spec ended =
    min(start.shift + moves.count(move => move == :end_shift), laws.length(start.schedule))
  claim result.shift <= ended and (start.schedule != :week or result.shift == ended)
  claim result.schedule == start.schedule
  claim all_follow(start.finds, result.finds)

  var season = start
  for move in moves {
    _ = season.play(move) catch _ { continue }
  }

  season
}

spec fn spares_frozen_parts(was: Find, now: Find, ice: Layer) -> Bool {
  now.parts.size == was.parts.size and every i, part in was.parts {
    if ice.at(part.cell) > part.level { now.parts[i] == part }
  }
}

fn Season.place(edit self, piece: Piece, plot: Plot) {
  proved require not @is_winter

  if @has_left(piece.tool) { fail Refusal.diggers_gone }
  @kit.plots[piece] = plot
}

fn Season.photograph(edit self, index: Int) {
  if @photo_refusal(index) is some(refusal) { fail refusal }
  @finds[index].photograph()
  @hours -= 1
}

fn Season.take_wide_shot(edit self) {
  claim succeeds
    == (old @hours >= 2 and (old @finds).count(found => laws.awaits_photo(found, old @ice)) >= 2)
  claim if fails { identical(self, old self) }
  claim if succeeds {
    identical(self, Season { ..old self, finds: @finds, hours: @hours })
      and @hours == old @hours - 2
  }

  claim every i, was in old @finds {
    if succeeds and laws.awaits_photo(was, old @ice) {
      @finds[i].parts == was.parts
        and @finds[i].fate == was.fate
        and @finds[i].photo == some(was.origin)
    } else {
      @finds[i] == was
    }
  }

  if @wide_shot_refusal() is some(refusal) { fail refusal }
  for index in @wide_shot_subjects() { @finds[index].photograph() }
  @hours -= wide_shot_hours
}

fn Season.lift(edit self, index: Int) {
  if @lift_refusal(index) is some(refusal) { fail refusal }
  @finds[index].lift(@ice, @schedule.year(@shift))
  @hours -= 1
}

// What this shift will do to the ice, if the kit stays where it is.
pub fn Season.coming_thaw(self) -> Thaw {
  require not @is_over()
  claim thaw.is_due(
    result,
    @ground,
    @ice,
    @schedule.weather(@shift),
    @kit.plots_of(:blanket),
    @kit.plots_of(:digger),
  )

  Thaw(@ground, @ice, @schedule.weather(@shift), @kit.plots_of(:blanket), @kit.plots_of(:digger))
}

fn Season.end_shift(edit self) {
  proved require not @is_over()
  claim every piece: Piece {
    @kit.plots.get(piece)
      == (if laws.is_taken_in(piece, @schedule, old @shift) {
        none
      } else {
        (old @kit).plots.get(piece)
      })
  }

  melt = @coming_thaw()
  harm = harm_from(@schedule.weather(@shift), melt.flow, @kit.plots_of(:blanket))
  ending = @schedule.ending(@shift)

  // These put the season's facts in the terms that `after_shift` uses.
  prove every cell: Cell { melt.ice.at(cell) <= @ice.at(cell) }
  prove every found in @finds { laws.is_kept_safe(found, melt.ice) } by {
    laws.stays_safe_as_ice_melts(found, @ice, melt.ice)
  }

  prove every cell: Cell { harm.at(cell) == laws.harshness(cell, self, melt.flow) }

  @finds = @finds.map(found => after_shift(found, melt, harm, ending))
  @ice = melt.ice
  @is_winter = @schedule.is_late_summer(@shift)
  @shift += 1
  @hours = if ending == :last or @is_winter { 0 } else { @schedule.weather(@shift).hours }
  if @schedule.is_late_summer(@shift) { @kit.recall_diggers() }
  if @is_winter { @kit = Kit {} }
}

fn Season.return_next_summer(edit self) {
  if not @is_winter { fail Refusal.not_winter }
  @is_winter = false
  @hours = @schedule.weather(@shift).hours
}

// A blanket keeps off the light, but not the water that runs under it.
fn harm_from(today: Weather, flow: Layer, blankets: [Plot]) -> Layer {
  Layer.from(cell => {
    light = if thaw.is_covered(cell, blankets) { 0 } else { today.degrees * today.sky.glare }
    light + flow.at(cell) / flow_per_harm
  })
}

fn after_shift(was: Find, melt: Thaw, harm: Layer, ending: Ending) -> Find {
  claim follows(was, result) and spares_frozen_parts(was, result, melt.ice)
  claim result.photo == was.photo and (result.fate == :saved) == (was.fate == :saved)
  claim if ending == :last { result.fate is not none }
  claim if was.fate is none { laws.has_due_fate(result, melt.ice, ending) }
  claim if was.fate is none { laws.is_worn(was, result, melt.ice, cell => harm.at(cell)) }
  claim if was.fate is none { laws.is_carried(was, result, melt) }
  claim laws.whereabouts(result) == laws.whereabouts(was)
    or laws.is_in_a_strong_stream(was, melt.flow)
  claim laws.is_no_sounder(was, result)
  claim if laws.is_loose(was, melt.ice) { laws.is_loose(result, melt.ice) }
  claim if laws.is_kept_safe(was, melt.ice) { laws.is_kept_safe(result, melt.ice) }

  var found = was
  found.decay(melt.ice, harm)
  spec floats = laws.is_loose(was, melt.ice) and found.fate is none
  for done in 0..longest_wash {
    invariant floats
      == (laws.is_loose(found, melt.ice) and was.fate is none and found.fate != :lost(:rotted))
    invariant if was.fate is none {
      laws.whereabouts(found) == laws.course(was, melt, if floats { done } else { 0 })
    }

    invariant if was.fate is none { laws.has_due_fate(found, melt.ice, :calm) }

    drift(edit found, melt)
  }

  match ending {
    :calm => {}
    :storm => found.face_storm(melt.ice)
    :last => found.face_first_snow(melt.ice)
  }

  found
}

// An object goes the way of the strongest stream that crosses it, if that's enough to move it.
fn drift(edit found: Find, melt: Thaw) {
  claim if old found.fate is none and laws.is_loose(old found, melt.ice) {
    laws.whereabouts(found)
        == laws.downstream(laws.squares_of(old found), found.kind.material.heft, melt)
      and laws.is_loose(found, melt.ice)
  } else {
    found == old found
  }

  wettest = found.place().max_by(cell => melt.flow.at(cell)) else panic("a find has no parts")
  if melt.flow.at(wettest) < found.kind.material.heft { return }
  next = thaw.outlet(wettest, melt.surface) else wettest
  found.wash_down(next.column - wettest.column, melt.ice)
}
