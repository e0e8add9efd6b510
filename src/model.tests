// A slow model of the yard, which makes up requests and says what their replies have to be. It
// shares no code with the server, and sees things from the ground: each vehicle has a place on a
// track that runs from west to east, and doors and platforms are to the north or the south. So a
// change of leading end alters one flag here, and a split leaves the platform alone.
import random { Rng }

type Compass = north | south

data Car {
  name: Text,
  west: Int = 0,  // Where its west end is.
  length: Int,
  faces_east: Bool = true,
  open: Compass? = none,
  is_coach: Bool,
  watts: Int,  // A coach's heater, or a locomotive's supply.
  destination: Text,
  is_heated: Bool = true,
  watt_hours: Int,
  spent: Int = 0,  // The watt-minutes that its battery lacks.
  faults: List<Text> = [],
}

const parts: List<Text> = ["door-left", "door-right", "heater", "battery", "supply", "line"]

data Quay { side: Compass, west: Int, east: Int }

// The cars are in no particular order.
data Rake { id: Int, cars: List<Car>, heads_east: Bool = true, speed: Int = 0, quay: Quay? = none }

pub type Model { rng: Rng, rakes: List<Rake> = [], last_id: Int = 0 }

pub data Exchange { request: Text, reply: Text }

pub fn Model.new(seed: u64) -> Model { Model { rng: random.new(seed) } }

fn Car.works(self, part: Str) -> Bool { not @faults.has(part) }

// ## Geometry

fn Car.east(self) -> Int { @west + @length }

fn Rake.west(self) -> Int { @cars.map(car => car.west).sorted()[0] }
fn Rake.east(self) -> Int { @west() + @cars.sum(car => car.length) }

fn Rake.position(self, car: Car) -> Int {
  @cars.count(other => if @heads_east { other.west >= car.west } else { other.west <= car.west })
}

fn Rake.in_order(self) -> List<Car> { @cars.sorted_by(car => @position(car)) }
fn Rake.coaches(self) -> List<Car> { @in_order().filter(car => car.is_coach) }
fn Rake.is_open(self) -> Bool { @cars.any(car => car.open is not none) }

fn Rake.is_at_quay(self, car: Car) -> Bool {
  @quay is some(quay) and quay.west <= car.west and car.east() <= quay.east
}

// Someone who faces east has the north on their left.
fn hand(faces_east: Bool, side: Compass) -> Text {
  if faces_east == (side is :north) { "left" } else { "right" }
}

fn Car.door_to(self, side: Compass) -> Text { "door-{hand(@faces_east, side)}" }

fn Rake.describe_quay(self, quay: Quay, separator: Str) -> Text {
  (from, to) = if @heads_east {
    (@east() - quay.east, @east() - quay.west)
  } else {
    (quay.west - @west(), quay.east - @west())
  }

  [hand(@heads_east, quay.side), "{from}", "{to}"].join(separator)
}

// ## Power

// Returns the watts for its essentials, its heating and its charging.
fn Car.wants(self) -> List<Int> {
  heating = if @is_heated and @works("heater") { @watts } else { 0 }
  [2000, heating, if @works("battery") { min(5000, @spent) } else { 0 }]
}

// Returns the cars that have a sound line all the way to this one, its own and theirs included.
fn Rake.wired_to(self, car: Car) -> List<Car> {
  @cars.filter(other => @cars.all(each => {
    each.works("line") or not (min(car.west, other.west) <= each.west <= max(car.west, other.west))
  }))
}

fn strongest(cars: [Car]) -> Int {
  cars.filter(car => not car.is_coach and car.works("supply")).map(car => car.watts).max() else 0
}

// Each section is counted at its westernmost car.
fn Rake.supply(self) -> Int {
  @cars.sum(car => {
    wired = @wired_to(car)
    if wired.all(other => other.west >= car.west) { strongest(wired) } else { 0 }
  })
}

fn Rake.gets(self, coach: Car) -> List<Int> {
  wired = @wired_to(coach)
  if wired.is_empty() { return [0, 0, 0] }
  wants = wired.filter(each => each.is_coach).map(each => each.wants())
  List.filled_by(3, rank => {
    spare = max(0, strongest(wired) - wants.sum(each => each[..rank].sum()))
    total = wants.sum(each => each[rank])
    if total <= spare { coach.wants()[rank] } else { coach.wants()[rank] * spare / total }
  })
}

// ## Reports

fn listing(request: Str, facts: Str, rows: [Text]) -> Exchange {
  Exchange { request, reply: "OK {rows.size}{facts}{rows.map(row => "\n{row}").join("")}" }
}

fn Rake.train_report(self) -> Exchange {
  rows = @in_order().map(car => {
    kind = if car.is_coach { "coach" } else { "loco" }
    facing = if car.faces_east == @heads_east { "forward" } else { "backward" }
    "{@position(car)} {car.name} kind={kind} facing={facing} length={car.length}"
  })

  platform = @quay.map(quay => @describe_quay(quay, ",")) else "none"
  listing("TRAIN t-{@id}", " length={@east() - @west()} speed={@speed} platform={platform}", rows)
}

fn Rake.doors_report(self) -> Exchange {
  rows = @coaches().map(car => {
    alongside = if @is_at_quay(car) { "yes" } else { "no" }
    released = car.open.map(side => hand(@heads_east, side)) else "none"
    own = car.open.map(side => hand(car.faces_east, side)) else "none"
    "{@position(car)} {car.name} alongside={alongside} released={released} own_side={own}"
  })

  listing("DOORS t-{@id}", "", rows)
}

fn Rake.power_report(self) -> Exchange {
  var rows = List<Text>(), wanted = 0, used = 0
  for car in @coaches() {
    gets = @gets(car)
    wanted += car.wants().sum()
    used += gets.sum()
    rows.push(
      "{@position(car)} {car.name} heater={if car.is_heated { "on" } else { "off" }}"
        + " essentials={gets[0]} heating={gets[1]} charging={gets[2]}"
        + " battery={car.watt_hours - car.spent.ceil_div(60)} capacity={car.watt_hours}"
    )
  }

  listing("POWER t-{@id}", " supply={@supply()} wanted={wanted} used={used}", rows)
}

fn Rake.destinations_report(self) -> Exchange {
  var places = List<Text>()
  for car in @coaches() { places.push_unique(car.destination) }

  rows = places.map(place => {
    bound = @coaches().filter(car => car.destination == place)
    place + bound.map(car => " {@position(car)}:{car.name}").join("")
  })

  listing("DESTINATIONS t-{@id}", "", rows)
}

fn Rake.faults_report(self) -> Exchange {
  rows = @in_order().flat_map(car => parts.filter(part => not car.works(part)).map(part => {
    side = Compass.all.first_where(each => car.door_to(each) == part)
    "{@position(car)} {car.name} {part}{side.map(it => " side={hand(@heads_east, it)}") else ""}"
  }))

  listing("FAULTS t-{@id}", "", rows)
}

// Returns everything that a caller could ask now.
pub fn Model.reports(self) -> List<Exchange> {
  var reports = List<Exchange>(), rows = List<Text>()
  for rake in @rakes {
    reports.extend([
      rake.train_report(),
      rake.doors_report(),
      rake.power_report(),
      rake.destinations_report(),
      rake.faults_report(),
    ])
    for car in rake.cars {
      reports.push(Exchange { request: "FIND {car.name}", reply: "OK t-{rake.id}" })
    }

    rows.push("t-{rake.id} {rake.in_order().map(car => car.name).join(" ")}")
  }

  reports + [listing("TRAINS", "", rows)]
}

// ## Commands

// Makes up a command, and carries it out.
pub fn Model.step(edit self) -> Exchange {
  if @rakes.sum(rake => rake.cars.size) < 7 { return @add() }
  at = @rng.below(@rakes.size)
  match @rng.below(33) {
    0..=4 => @couple(at, @rng.below(@rakes.size))
    5..=6 => @split(at)
    7..=8 => @reverse(at)
    9 => @set_speed(at)
    10..=12 => @set_platform(at)
    13..=15 => @release(at)
    16 => @advance()
    17 => {
      place = ["Wien", "Roma", "Zürich"][@rng.below(3)]
      @edit_coaches(at, "ROUTE", place, car => { car.destination = place })
    }
    18 => {
      is_on = @toss()
      @edit_coaches(at, "HEAT", if is_on { "on" } else { "off" }, car => { car.is_heated = is_on })
    }
    19 => @remove(at)
    20 => @reuse_name(at)
    21 => @use_stale_id(at)
    22..=27 => @fail_or_repair(at)
    28..=30 => @turn(at)
    else => @edit_coaches(at, "LOCK", "", car => { car.open = none })
  }
}

fn Model.toss(edit self) -> Bool { @rng.below(2) == 0 }

fn Model.any_side(edit self) -> Compass {
  if @toss() { :north } else { :south }
}

fn Model.register(edit self, rake: Rake) -> Text {
  @last_id += 1
  @rakes.push(Rake { ..rake, id: @last_id })
  "t-{@last_id}"
}

// Lengths are tiny, so that a platform often ends exactly where a coach does.
fn Model.add(edit self) -> Exchange {
  car = Car {
    name: "car{@last_id}",
    length: 1 + @rng.below(3),
    is_coach: @rng.below(4) > 0,
    watts: @rng.below([1, 5_000, 20_000, 60_000][@rng.below(4)]),
    destination: "Wien",
    watt_hours: 1 + @rng.below(500),
  }

  request = if car.is_coach {
    "COACH {car.name} {car.length} Wien {car.watts} {car.watt_hours}"
  } else {
    "LOCO {car.name} {car.length} {car.watts}"
  }

  Exchange { request, reply: "OK {@register(Rake { id: 0, cars: [car] })}" }
}

fn Model.remove(edit self, at: Int) -> Exchange {
  Exchange { request: "REMOVE t-{@rakes.remove(at).id}", reply: "OK" }
}

fn Model.reuse_name(edit self, at: Int) -> Exchange {
  index = @rng.below(@rakes[at].cars.size)
  Exchange { request: "LOCO {@rakes[at].cars[index].name} 1 0", reply: "ERR name_taken" }
}

// The id is one that has been retired, is yet to be given out, or is from another run.
fn Model.use_stale_id(edit self, at: Int) -> Exchange {
  live = @rakes[at].id
  var ids: List<Text> = ["other-{live}"]
  for id in 1..=@last_id + 1 {
    if @rakes.all(rake => rake.id != id) { ids.push("t-{id}") }
  }

  forms: List<Text> = [
    "REMOVE ?",
    "COUPLE ? rear t-{live} front",
    "COUPLE t-{live} rear ? front",
    "COUPLE ? rear ? front",
    "SPLIT ? 1",
    "REVERSE ?",
    "TURN ? 1",
    "SPEED ? 1",
    "PLATFORM ? left 0 9",
    "RELEASE ? all left",
    "LOCK ? all",
    "HEAT ? all off",
    "ROUTE ? all Praha",
    "TRAIN ?",
    "DOORS ?",
    "POWER ?",
    "DESTINATIONS ?",
    "FAULTS ?",
  ]
  form = forms[@rng.below(forms.size)]
  Exchange { request: form.replace("?", ids[@rng.below(ids.size)]), reply: "ERR stale" }
}

fn shunting_refusal(rakes: [Rake]) -> Text? {
  if rakes.any(rake => rake.speed > 0) { return "ERR moving" }
  if rakes.any(rake => rake.is_open()) { "ERR doors_released" } else { none }
}

fn Model.couple(edit self, at: Int, other_at: Int) -> Exchange {
  rake = @rakes[at]
  other = @rakes[other_at]
  (at_east, other_at_east) = (@toss(), @toss())
  end = if at_east == rake.heads_east { "front" } else { "rear" }
  other_end = if other_at_east == other.heads_east { "front" } else { "rear" }
  request = "COUPLE t-{rake.id} {end} t-{other.id} {other_end}"
  if at == other_at { return Exchange { request, reply: "ERR same_train" } }
  if shunting_refusal([rake, other]) is some(reply) { return Exchange { request, reply } }

  // Each car keeps its distance from the coupler, on a turntable if need be.
  moved = other.cars.map(car => {
    distance = if other_at_east { other.east() - car.east() } else { car.west - other.west() }
    west = if at_east { rake.east() + distance } else { rake.west() - distance - car.length }
    Car { ..car, west, faces_east: car.faces_east != (at_east == other_at_east) }
  })

  @rakes.retain(each => each.id != rake.id and each.id != other.id)
  joined = Rake { ..rake, cars: rake.cars + moved, quay: none }
  Exchange { request, reply: "OK {@register(joined)}" }
}

fn Model.split(edit self, at: Int) -> Exchange {
  rake = @rakes[at]
  position = @rng.below(rake.cars.size + 1)
  request = "SPLIT t-{rake.id} {position}"
  if shunting_refusal([rake]) is some(reply) { return Exchange { request, reply } }

  front = Rake { ..rake, cars: rake.cars.filter(car => rake.position(car) <= position) }
  rear = Rake { ..rake, cars: rake.cars.filter(car => rake.position(car) > position) }
  if front.cars.is_empty() or rear.cars.is_empty() {
    return Exchange { request, reply: "ERR no_such_position" }
  }

  _ = @rakes.remove(at)
  Exchange { request, reply: "OK {@register(front)} {@register(rear)}" }
}

fn Model.reverse(edit self, at: Int) -> Exchange {
  request = "REVERSE t-{@rakes[at].id}"
  if @rakes[at].speed > 0 { return Exchange { request, reply: "ERR moving" } }
  rake = @rakes.remove(at)
  Exchange { request, reply: "OK {@register(Rake { ..rake, heads_east: not rake.heads_east })}" }
}

fn Model.turn(edit self, at: Int) -> Exchange {
  rake = @rakes[at]
  position = @rng.below(rake.cars.size + 2)
  request = "TURN t-{rake.id} {position}"
  if rake.speed > 0 { return Exchange { request, reply: "ERR moving" } }
  index = rake.cars.find_where(car => rake.position(car) == position)
    else return Exchange { request, reply: "ERR no_such_position" }
  if rake.cars[index].open is not none { return Exchange { request, reply: "ERR doors_released" } }

  var turned = @rakes.remove(at)
  turned.cars[index].faces_east = not turned.cars[index].faces_east
  Exchange { request, reply: "OK {@register(turned)}" }
}

fn Model.set_speed(edit self, at: Int) -> Exchange {
  speed = [0, 0, 0, 1][@rng.below(4)]
  edit rake = @rakes[at]
  request = "SPEED t-{rake.id} {speed}"
  if speed > 0 and rake.is_open() { return Exchange { request, reply: "ERR doors_released" } }
  if speed > 0 { rake.quay = none }
  rake.speed = speed
  Exchange { request, reply: "OK" }
}

fn Model.set_platform(edit self, at: Int) -> Exchange {
  west = @rakes[at].west() - 2 + @rng.below(6)
  quay = Quay { side: @any_side(), west, east: west + 1 + @rng.below(12) }
  edit rake = @rakes[at]
  request = "PLATFORM t-{rake.id} {rake.describe_quay(quay, " ")}"
  if shunting_refusal([rake]) is some(reply) { return Exchange { request, reply } }
  rake.quay = quay
  Exchange { request, reply: "OK" }
}

data Target { word: Text, coaches: List<Car> = [], refusal: Text? = none }

fn Model.any_target(edit self, at: Int) -> Target {
  if @toss() { return Target { word: "all", coaches: @rakes[at].coaches() } }
  position = @rng.below(@rakes[at].cars.size + 2)
  word = "{position}"
  cars = @rakes[at].in_order()
  car = cars.get(position - 1) else return Target { word, refusal: "ERR no_such_position" }
  if car.is_coach {
    Target { word, coaches: [car] }
  } else {
    Target { word, refusal: "ERR not_a_coach" }
  }
}

fn Model.edit_coaches(
  edit self,
  at: Int,
  verb: Str,
  value: Str,
  make_edit: fn(edit Car),
) -> Exchange {
  target = @any_target(at)
  for edit car in @rakes[at].cars {
    if target.coaches.has(car) { make_edit(edit car) }
  }

  request = "{verb} t-{@rakes[at].id} {target.word} {value}"
  Exchange { request, reply: target.refusal else "OK" }
}

fn Model.release(edit self, at: Int) -> Exchange {
  target = @any_target(at)
  side = @any_side()
  edit rake = @rakes[at]
  request = "RELEASE t-{rake.id} {target.word} {hand(rake.heads_east, side)}"
  if target.refusal is some(reply) { return Exchange { request, reply } }
  if rake.speed > 0 { return Exchange { request, reply: "ERR moving" } }
  quay = rake.quay else return Exchange { request, reply: "ERR no_platform" }
  if quay.side != side { return Exchange { request, reply: "ERR wrong_side" } }

  alongside = target.coaches.filter(car => rake.is_at_quay(car))
  if alongside.is_empty() { return Exchange { request, reply: "ERR off_platform" } }
  stuck = alongside.filter(car => not car.works(car.door_to(side)))
  if stuck == alongside { return Exchange { request, reply: "ERR door_fault" } }
  for edit car in rake.cars {
    if alongside.has(car) and not stuck.has(car) { car.open = side }
  }

  positions = stuck.map(car => "{rake.position(car)}").join(",")
  Exchange { request, reply: if stuck.is_empty() { "OK" } else { "OK failed={positions}" } }
}

fn Model.fail_or_repair(edit self, at: Int) -> Exchange {
  verb = if @rng.below(3) > 0 { "FAULT" } else { "REPAIR" }
  part = parts.get(@rng.below(parts.size + 1)) else "wheel"
  index = @rng.below(@rakes[at].cars.size)
  is_known = @rng.below(10) > 0
  edit car = @rakes[at].cars[index]
  request = "{verb} {if is_known { car.name } else { "nobody" }} {part}"
  if part == "wheel" { return Exchange { request, reply: "ERR bad_value" } }
  if not is_known { return Exchange { request, reply: "ERR no_such_vehicle" } }
  if part != "line" and car.is_coach == (part == "supply") {
    return Exchange { request, reply: "ERR no_such_part" }
  }

  if verb == "FAULT" { car.faults.push(part) } else { car.faults.retain(each => each != part) }
  if verb == "FAULT" and car.open is some(side) and car.door_to(side) == part { car.open = none }
  Exchange { request, reply: "OK" }
}

fn Model.advance(edit self) -> Exchange {
  minutes = 1 + @rng.below(5)
  for _ in 0..minutes {
    for edit rake in @rakes {
      rake.cars = rake.cars.map(car => {
        if not car.is_coach or not car.works("battery") { return car }
        gets = rake.gets(car)
        Car { ..car, spent: min(car.spent + 2000 - gets[0] - gets[2], car.watt_hours * 60) }
      })
    }
  }

  Exchange { request: "ADVANCE {minutes}", reply: "OK" }
}
