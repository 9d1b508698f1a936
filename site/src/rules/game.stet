// One attempt at one hall: what Wren can do, and when a pupil counts as rescued.
import ./arms { Arms, most_held, own_weight }
import ./body { Body, follows_pull, keeps_clear, ticks_a_second }
import ./hall { Desk, Hall, weighs_down }
import ./loose { Loose, count_loose }
import ./pieces { Piece, Pupil, Thing, are_the_same_pieces }
import ./room { tile }

part proofs/game

// A fall with a pull of 1 or 2 stays under this by itself, and one with 3 has to be braked.
pub const gentle_speed = 250
const swapping_ticks = 25
const dizzy_ticks = 120

// How far a pupil who's let go will walk to their desk.
const last_step = 2 * tile

// It's 0 if she drifts onto a ledge that's level with her feet.
pub type GentleSpeed = Int where 0 <= it <= gentle_speed

// `passengers` came down in her arms, and haven't left them since.
pub data Landing { speed: GentleSpeed, passengers: List<Piece> }
pub data Rescue { key pupil: Pupil, landing_speed: GentleSpeed }

pub table Heading | sign: Int {
  left            | -1
  still           | 0
  right           | 1
}

// The moves that can be taken back. Running isn't one.
pub type Move = flip | grab | let_go(slot: Int)

pub type Event =
  | flipped
  | took(Piece)
  | let_go(Piece)
  | hands_full
  | nothing_in_reach
  | landed(speed: Int)
  | bumped(speed: Int)
  | seated(Pupil)

pub type Game {
  pub readonly hall: Frozen<Hall>,  // An attempt's moments all share it.
  pub readonly wren: Body,
  pub readonly arms: Arms = Arms(),
  pub readonly loose: List<Loose>,
  pub readonly landing: Landing? = none,
  pub readonly register: List<Rescue> = [],
  pub readonly bumps: Int = 0,
  pub readonly ticks: Int = 0,
}
  // A landing only counts while she stays on the floor that she landed on.
  claim @landing is none or @wren.footing == :floor
  claim if @landing is some(landing) {
    every piece in landing.passengers { @arms.held.has(piece) }
  }
  // Each piece of the hall is loose, held or seated. None is ever lost, doubled or made up.
  claim every piece: Piece {
    count_loose(@loose, piece) + @arms.held.count_of(piece) + count_seated(@register, piece)
      == @hall.stock_of(piece)
  }
  // So the heads add up, which is what `is_won` relies on.
  claim @register.size
      + @loose.count(one => one.piece.is_pupil())
      + @arms.held.count(piece => piece.is_pupil())
    == @hall.pupils.size
  // Nothing is kept from her for more than two seconds after it leaves her arms.
  claim every one in @loose { one.ticks_out_of_reach <= 2 * ticks_a_second }

spec fn count_seated(register: [Rescue], piece: Piece) -> Int {
  register.count(rescue => piece == :pupil(rescue.pupil))
}

pub fn Game.new(take hall: Hall) -> Game {
  claim result.hall.value == old hall and result.wren == old hall.start
  claim result.arms.held.is_empty() and result.arms.pull == own_weight
  claim result.register.is_empty() and result.landing is none

  // Everyone and everything starts loose, just where the hall has them.
  claim every it in old hall.pupils {
    result.loose.has(Loose { piece: :pupil(it.pupil), body: it.body })
  }

  claim every it in old hall.things {
    result.loose.has(Loose { piece: :thing(it.thing), body: it.body })
  }

  pupils = hall.pupils.map(it => Loose { piece: :pupil(it.pupil), body: it.body })
  things = hall.things.map(it => Loose { piece: :thing(it.thing), body: it.body })
  Game { wren: hall.start, loose: pupils + things, hall: Frozen.of(hall) }
}

// Puts a kept game together again. It's none if that would break one of the claims on a Game.
pub fn Game.restore(
  hall: Frozen<Hall>,
  wren: Body,
  arms: Arms,
  loose: [Loose],
  landing: Landing?,
  register: [Rescue],
  bumps: Int,
  ticks: Int,
) -> Game? {
  claim if result is some(game) {
    (game.hall, game.wren, game.arms, game.landing) == (hall, wren, arms, landing)
      and game.loose == loose
      and game.register == register
      and (game.bumps, game.ticks) == (bumps, ticks)
  }

  if landing is some(landed) {
    if wren.footing != :floor or not landed.passengers.all(it => arms.held.has(it)) { return none }
  }

  found = loose.map(it => it.piece) + arms.held + register.map(it => Piece.pupil(it.pupil))
  stock =
    hall.pupils.map(it => Piece.pupil(it.pupil)) + hall.things.map(it => Piece.thing(it.thing))
  if not are_the_same_pieces(found, stock) { return none }

  at_large = loose.count(one => one.piece.is_pupil()) + arms.held.count(piece => piece.is_pupil())
  if register.size + at_large != hall.pupils.size { return none }
  if not loose.all(one => 0 <= one.ticks_out_of_reach <= dizzy_ticks) { return none }
  Game { hall, wren, arms, loose, landing, register, bumps, ticks }
}

pub fn Game.is_won(self) -> Bool {
  claim result == every stranded in @hall.pupils { @has_rescued(stranded.pupil) }

  // A hall is never won while someone is overhead or in her arms, and always is once nobody is.
  claim result
    == not (@loose.any(one => one.piece.is_pupil()) or @arms.held.any(piece => piece.is_pupil()))

  proof the_rest_are_at_large(self)
  @register.size == @hall.pupils.size
}

// Whoever is on the register belongs to this hall, is on it just once, and is nowhere else.
pub proof fn the_register_is_true(game: Game, rescue: Rescue) {
  require game.register.has(rescue)
  claim any stranded in game.hall.pupils { stranded.pupil == rescue.pupil }
  claim game.register.count(other => other.pupil == rescue.pupil) == 1
  claim not game.arms.held.has(:pupil(rescue.pupil))
  claim every one in game.loose { one.piece != :pupil(rescue.pupil) }
}

// However the game has gone, each pupil still has a load, among what's loose and what she holds.
pub proof fn a_load_is_still_there(game: Game, pupil: Pupil) {
  require any stranded in game.hall.pupils { stranded.pupil == pupil }
  claim any load: List<Thing> {
    weighs_down(load, pupil) and every thing in load {
      load.count_of(thing)
        <= count_loose(game.loose, :thing(thing)) + game.arms.held.count_of(:thing(thing))
    }
  }
}

pub fn Game.has_rescued(self, pupil: Pupil) -> Bool {
  @register.any(rescue => rescue.pupil == pupil)
}

pub fn Game.seated(self) -> List<Pupil> {
  claim every pupil: Pupil { result.has(pupil) == @has_rescued(pupil) }

  @register.map(rescue => rescue.pupil)
}

pub fn Game.has_landed(self, piece: Piece) -> Bool {
  @landing is some(landing) and landing.passengers.has(piece)
}

// The position in `loose` of what she'd take.
pub fn Game.in_reach(self) -> Int? { loose.nearest_in_reach(@loose, @wren) }

pub fn Game.flip(edit self) -> Event {
  claim identical(self, Game { ..old self, arms: @arms })
  claim @arms.own == -(old @arms.own) and @arms.held == old @arms.held

  @arms.flip()
  :flipped
}

pub fn Game.grab(edit self) -> Event {
  claim identical(self, Game { ..old self, arms: @arms, loose: @loose })
  claim @arms.own == old @arms.own

  // She takes what's in reach whenever she has a hold to spare.
  claim if old @in_reach() is some(nearest) and old @arms.held.size < most_held {
    @arms.held == old @arms.held + [(old @loose)[nearest].piece]
      and @loose == (old @loose).without(nearest)
  } else {
    identical(self, old self)
  }

  index = @in_reach() else return :nothing_in_reach
  if @arms.is_full() { return :hands_full }
  piece = @loose.remove(index).piece
  @arms.add(piece)
  :took(piece)
}

// Whether this pupil would sit down if she let go of them.
pub fn Game.would_sit_down(self, pupil: Pupil) -> Bool {
  claim result == (@has_landed(:pupil(pupil)) and @is_beside_desk_of(pupil))

  @has_landed(:pupil(pupil))
    and @hall.desks.any(desk => desk.owner == pupil and @is_a_step_from(desk))
}

// The pupil takes that step alone, so a gate on the way answers to their own weight.
fn Game.is_a_step_from(self, desk: Desk) -> Bool {
  touching = @wren.x.clamp(desk.area.left - body.width, desk.area.right)
  @wren.area().bottom == desk.area.bottom
    and (touching - @wren.x).abs() <= last_step
    and @wren.can_cross_to(touching, @hall.room, desk.owner.weight)
}

pub fn Game.let_go(edit self, slot: Int) -> Event {
  require 0 <= slot < @arms.held.size
  spec piece = (old @arms.held)[slot]
  claim @hall == old @hall and @wren == old @wren and @arms.own == old @arms.own
  claim @ticks == old @ticks and @bumps == old @bumps

  // Just that piece leaves her arms, and the rest keep their landing.
  claim @arms.held == (old @arms.held).without(slot) and @landing?.speed == old @landing?.speed
  claim every other: Piece {
    @has_landed(other) == ((old self).has_landed(other) and other != piece)
  }

  // A pupil who can take the last step sits down, and anything else is left where she is.
  claim if piece is :pupil(pupil) and (old self).would_sit_down(pupil) {
    result == :seated(pupil) and @has_rescued(pupil) and @loose == old @loose
  } else {
    result == :let_go(piece)
      and @register == old @register
      and @loose.last()?.body == @wren
      and @loose[..@loose.size - 1] == old @loose
  }

  // Nobody is struck off the register. Nobody joins it but the one who's let go, and then only
  // after a gentle landing in her arms, on the floor by their own desk.
  claim every rescue in old @register { @register.has(rescue) }
  claim every rescue in @register {
    (old @register).has(rescue)
      or (piece == :pupil(rescue.pupil)
        and @wren.footing == :floor
        and comes_down(old self, piece, rescue.landing_speed)
        and @is_beside_desk_of(rescue.pupil))
  }

  if @arms.held[slot] is :pupil(pupil) and @would_sit_down(pupil) {
    @seat(pupil)
    return :seated(pupil)
  }

  :let_go(@set_loose(slot))
}

// What letting go does when it seats nobody. It's only shared so that possible.stet can check older
// saves, in which letting go never did more than this.
internal fn Game.set_loose(edit self, slot: Int) -> Piece {
  require 0 <= slot < @arms.held.size
  claim @hall == old @hall and @wren == old @wren and @arms.own == old @arms.own

  // Just that piece leaves her arms, and it's left where she is.
  claim @arms.held == (old @arms.held).without(slot)
  claim @loose.last()?.body == @wren and @loose[..@loose.size - 1] == old @loose
  claim @register == old @register and @landing?.speed == old @landing?.speed
  claim every piece: Piece {
    @has_landed(piece) == ((old self).has_landed(piece) and piece != (old @arms.held)[slot])
  }

  dropped = @arms.remove(slot)
  if edit @landing is some(landing) { landing.passengers.retain(other => other != dropped) }
  @loose.push(Loose { piece: dropped, body: @wren, ticks_out_of_reach: swapping_ticks })
  dropped
}

pub fn Game.allows(self, move: Move) -> Bool {
  if move is :let_go(slot) { 0 <= slot < @arms.held.size } else { true }
}

pub fn Game.make(edit self, move: Move) -> Event {
  require @allows(move)

  match move {
    :flip => @flip()
    :grab => @grab()
    :let_go(slot) => @let_go(slot)
  }
}

pub fn Game.after(self, move: Move) -> Game {
  require @allows(move)

  // A move can only seat someone who was in her arms.
  claim every rescue in result.register {
    @register.has(rescue) or @arms.held.has(:pupil(rescue.pupil))
  }

  var moved = copy self
  _ = moved.make(move)
  moved
}

// Whether everything is as it is in `other`, apart from the clock and the bumps.
pub spec fn Game.stands_as(self, other: Game) -> Bool {
  identical(self, Game { ..other, ticks: @ticks, bumps: @bumps })
}

pub fn Game.go_back_to(edit self, earlier: Game) {
  claim @stands_as(earlier) and @ticks == old @ticks and @bumps == old @bumps

  self = Game { ..earlier, ticks: @ticks, bumps: @bumps }
}

pub fn Game.tick(edit self, heading: Heading) -> List<Event> {
  claim @hall == old @hall and @arms.own == old @arms.own
  claim @ticks == old @ticks + 1 and @bumps >= old @bumps

  // --- Her motion ---

  // What moves her is the sum of what she holds.
  claim follows_pull(old @wren, @wren, @hall.room, old @arms.pull)

  // It's that sum which the hall's gates answer to.
  claim keeps_clear(old @wren, @wren, @hall.room, old @arms.pull)

  // She lands as soon as her feet touch a wall or a shut gate, and only leaves the floor by rising
  // from it or by having none under her.
  claim (@wren.footing == :floor)
    == (old @wren.next_fall(@arms.pull) >= 0 and @wren.has_floor(@hall.room, old @arms.pull))

  // --- Her arms ---

  // No thing leaves her arms or gets into them by itself, so a bump doesn't cost her the load.
  claim every thing: Thing {
    @arms.held.count_of(:thing(thing)) == old @arms.held.count_of(:thing(thing))
  }

  // Off the floor, she keeps hold of everyone too.
  claim if @wren.footing != :floor { @arms == old @arms }

  // --- Her landing ---

  // A landing is never made up, and it never gains a passenger afterward.
  claim if @landing is some(landing) {
    every piece in landing.passengers { comes_down(old self, piece, landing.speed) }
  }

  // A gentle landing always counts, for everyone in her arms, until she leaves the floor.
  claim every pupil: Pupil {
    if @wren.footing == :floor and is_coming_down_gently(old self, pupil) {
      @has_landed(:pupil(pupil)) or @has_rescued(pupil)
    }
  }

  // A fall that's too fast rescues nobody, even if it ends right at their desk.
  claim if old @wren.footing != :floor and old @wren.next_fall(@arms.pull) > gentle_speed {
    @register == old @register and @landing is none
  }

  // Once she's floating down she stays so, however she steers, until she has landed with no bump.
  claim if (old self).is_floating_down() {
    @bumps == old @bumps and (@is_floating_down() or @landing is not none)
  }

  // --- The register ---

  // Nobody is struck off the register.
  claim every rescue in old @register { @register.has(rescue) }

  // Whoever joins it has landed in her arms, either before this tick or in it, at the speed that's
  // written down.
  claim every rescue in @register {
    (old @register).has(rescue) or comes_down(old self, :pupil(rescue.pupil), rescue.landing_speed)
  }

  // And she's standing at their own desk.
  claim @register == old @register or @wren.footing == :floor
  claim every rescue in @register { (old @register).has(rescue) or @is_at_desk_of(rescue.pupil) }

  // At their desk they're then seated, unless a classmate was, since it's one to a tick.
  claim every pupil: Pupil {
    if @has_landed(:pupil(pupil)) and @is_at_desk_of(pupil) {
      @register.size == old @register.size + 1
    }
  }

  // --- What's loose ---

  // Whatever is loose answers to its own weight.
  claim every index, was in old @loose {
    keeps_clear(was.body, @loose[index].body, @hall.room, was.piece.weight())
  }

  claim every index, was in old @loose {
    follows_pull(was.body, @loose[index].body, @hall.room, was.piece.weight())
  }

  claim every index, was in old @loose { @loose[index].has_waited_since(was) }

  var events = List<Event>()
  @ticks += 1
  if @move_wren(heading) is some(impact) {
    prove if (old self).is_floating_down() { 0 <= impact <= gentle_speed }
    events.push(@touch_down(impact))
  } else {
    prove if (old self).is_floating_down() { @wren.footing != :floor }
    prove if (old self).is_floating_down() { @wren.speed_y <= gentle_speed }
  }

  if @seat_whoever_is_at_their_desk() is some(pupil) { events.push(:seated(pupil)) }
  loose.drift(edit @loose, @hall.room)
  events
}

// A load that makes her pull positive really does start her down. No three pieces make more
// than 40. If it makes 1 or 2, a fall that's gentle now stays gentle, however long it is.
pub proof fn a_downward_pull_sinks(falling: Body, pull: Int) {
  require 0 < pull <= 40 and 0 <= falling.speed_y <= gentle_speed
  claim falling.next_fall(pull) > 0
  claim if pull <= 2 { falling.next_fall(pull) <= gentle_speed }
}

// She's off the floor, her pull is downward, and neither it nor her speed is more than gentle.
pub spec fn Game.is_floating_down(self) -> Bool {
  @wren.footing != :floor and 1 <= @arms.pull <= 2 and @wren.speed_y <= gentle_speed
}

// Whether the piece has landed at this speed, or will have if the next tick ends on a floor.
spec fn comes_down(game: Game, piece: Piece, speed: Int) -> Bool {
  if game.landing is some(landing) {
    return landing.speed == speed and landing.passengers.has(piece)
  }

  game.wren.footing != :floor
    and game.arms.held.has(piece)
    and speed == game.wren.next_fall(game.arms.pull)
}

spec fn is_coming_down_gently(game: Game, pupil: Pupil) -> Bool {
  if game.wren.footing == :floor { return game.has_landed(:pupil(pupil)) }
  game.arms.held.has(:pupil(pupil)) and game.wren.next_fall(game.arms.pull) <= gentle_speed
}

spec fn Game.is_at_desk_of(self, pupil: Pupil) -> Bool {
  any desk in @hall.desks { desk.owner == pupil and @wren.is_in(desk.area) }
}

// She's level with their desk, and they could touch it by going two tiles or less, without entering
// a wall or a gate that's shut to them.
spec fn Game.is_beside_desk_of(self, pupil: Pupil) -> Bool {
  any desk in @hall.desks {
    desk.owner == pupil and desk.area.bottom == @wren.y + body.height and any there: Body {
      there.y == @wren.y
        and (there.x - @wren.x).abs() <= 2 * tile
        and desk.area.left - body.width <= there.x <= desk.area.right
        and keeps_clear(@wren, there, @hall.room, pupil.weight)
    }
  }
}

// If she has just come down on a floor, this returns how fast.
fn Game.move_wren(edit self, heading: Heading) -> Int? {
  was_standing = @wren.footing == :floor
  speed = @wren.next_fall(@arms.pull)
  @wren.advance(@hall.room, @arms.pull, heading.sign * body.running_speed)
  if @wren.footing != :floor { @landing = none }
  if @wren.footing == :floor and not was_standing { speed } else { none }
}

fn Game.touch_down(edit self, impact: Int) -> Event {
  proved require @wren.footing == :floor

  if GentleSpeed.of(impact) is some(speed) {
    @landing = Landing { speed, passengers: @arms.held }
  } else if @arms.has_pupil() {
    @bumps += 1
    @shake_pupils_loose()
    return :bumped(impact)
  }

  :landed(impact)
}

fn Game.shake_pupils_loose(edit self) {
  claim not @arms.has_pupil() and @landing is none
  claim every thing: Thing {
    @arms.held.count_of(:thing(thing)) == old @arms.held.count_of(:thing(thing))
  }

  @landing = none
  while @arms.held.find_where(piece => piece.is_pupil()) is some(slot) {
    // Each one bounces off in a different direction.
    bouncing = Body { ..@wren, speed_x: (slot - 1) * body.running_speed, speed_y: -gentle_speed }
    @loose.push(Loose {
      piece: @arms.remove(slot),
      body: bouncing,
      ticks_out_of_reach: dizzy_ticks,
      is_dizzy: true,
    })
  }
}

// Finds a pupil who has landed gently and whose own desk she's standing at, and seats them.
fn Game.seat_whoever_is_at_their_desk(edit self) -> Pupil? {
  desk = try @hall.desks.first_where(
    it => it.area.overlaps(@wren.area()) and @has_landed(:pupil(it.owner))
  )
  @seat(desk.owner)
  desk.owner
}

// Moves a pupil from her arms to the register. It's for the caller to see that their desk is near.
fn Game.seat(edit self, pupil: Pupil) {
  proved require @has_landed(:pupil(pupil))

  seated = @arms.remove(@arms.held.find(:pupil(pupil)) else panic("a passenger is in her arms"))
  edit landing = @landing else panic("they have landed")
  landing.passengers.retain(other => other != seated)
  @register.push(Rescue { pupil, landing_speed: landing.speed })
}
