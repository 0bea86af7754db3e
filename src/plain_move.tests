// Plays random moves on the server and on a plain model of NOTES.md, and compares what each accepts
// and what people are shown. The model shares no logic with the server, and keeps a list of boxes
// for each load, where the server keeps a list of loads for each box.
import calls { Edit, Seen }
import random
import server/scenarios { Reply, wait }
import ./box_details { BoxDetails }
import ./boxes { Label }
import ./fetching { Pickup }
import ./hauls { ShownBox }
import ./loads { Closing, Drop }
import ./main { play }
import ./office { Office }
import ./records { BoxNumber }
import ./searches { Search, Spot }
import ./sightings
import ./stages { Stage }
import ./verdicts

// These are in name order. Boxes, loads and rooms are all counted from 0 here.
const room_names: List<Text> = ["kitchen", "Room 2", "Room 10"]
const box_count = 6

// The numbers go down, so that a list which forgets to sort them is noticed.
fn number_of(box: Int) -> BoxNumber { BoxNumber.of(12 - box) else panic("there are six boxes") }

type Said = nothing | missing | found | elsewhere(room: Int)

// Ann owns every box, Bo is a colleague and Mo is a mover.
type Person = ann | bo | mo | coordinator

type Step =
  | tick(load: Int, box: Int, is_aboard: Bool)
  | leave(load: Int, box: Int, room: Int?)
  | close(load: Int)
  | say(box: Int, said: Said)
  | search(load: Int, box: Int, room: Int)
  | see(box: Int, room: Int, who: Person)
  | give(box: Int, room: Int)
  | take_all(load: Int, room: Int, shown: List<Int>)

data Cart { is_open: Bool = true, boxes: List<Int> = [], left_in: Map<Int, Int> = Map() }

data Model {
  carts: List<Cart> = [],
  ticks: List<(Int, Int)> = [],  // a load and a box, oldest first
  said: List<Said> = List.filled(box_count, Said.nothing),
  searched: List<(Int, Int, Int)> = [],  // a load, a box and a room
  homes: List<Int> = List.filled(box_count, 0),
  sightings: Map<Int, (Int, Person)> = Map(),  // a box, its room and who saw it

  // The ticks that had been made when each box's verdict or sighting was, and are still there.
  before_said: List<(Int, Int)> = [],
  before_seen: List<(Int, Int)> = [],
}

fn Model.latest_load(self, box: Int) -> Int? {
  @ticks.last_where(it => it.1 == box).map(it => it.0)
}

// Returns whether the step is accepted.
fn Model.apply(edit self, step: Step) -> Bool {
  match step {
    :tick(load, box, is_aboard) => return @tick(load, box, is_aboard)
    :leave(load, box, room) => {
      if not @carts[load].boxes.has(box) { return false }
      _ = @carts[load].left_in.swap_remove(box)
      if room is some(it) { @carts[load].left_in[box] = it }
    }
    :close(load) => @carts[load].is_open = false
    :say(box, said) => {
      if said is :elsewhere(room) and (@said[box] == :found or room == @homes[box]) { return false }
      if said is :found | :elsewhere(_) { _ = @sightings.swap_remove(box) }
      @said[box] = said
      @before_said = @before_said.filter(it => it.1 != box) + @ticks.filter(it => it.1 == box)
      @searched.retain(it => it.1 != box)
    }
    :search(load, box, room) => {
      if @said[box] != :missing or @latest_load(box) != load { return false }
      @searched.push((load, box, room))
    }
    :see(box, room, who) => {
      if room == @homes[box] {
        _ = @sightings.swap_remove(box)
        if @said[box] == :found { return true }
        if who is :ann | :coordinator { return @apply(:say(box, :found)) }
      }

      @sightings[box] = (room, who)
      @before_seen = @before_seen.filter(it => it.1 != box) + @ticks.filter(it => it.1 == box)
    }
    :give(box, room) => {
      if @said[box] == :found { return false }
      @homes[box] = room
    }
    :take_all(load, room, shown) => {
      if not @carts[load].is_open { return false }
      for box in shown {
        if @to_fetch_from(room).has(box) { _ = @tick(load, box, true) }
      }
    }
  }

  true
}

fn Model.tick(edit self, load: Int, box: Int, is_aboard: Bool) -> Bool {
  if not @carts[load].is_open { return false }
  if @carts[load].boxes.has(box) == is_aboard { return true }
  if is_aboard {
    if @said[box] == :found or @carts.any(it => it.is_open and it.boxes.has(box)) { return false }
    @carts[load].boxes.push(box)
    @ticks.push((load, box))
    @searched.retain(it => (it.0, it.1) != (load, box))
  } else {
    if @carts[load].left_in.has(box) { return false }
    @carts[load].boxes.retain(it => it != box)
    @ticks.retain(it => it != (load, box))
    @before_said.retain(it => it != (load, box))
    @before_seen.retain(it => it != (load, box))
  }

  true
}

fn Model.has_later_tick(self, box: Int, earlier: [(Int, Int)]) -> Bool {
  @ticks.any(it => it.1 == box and not earlier.has(it))
}

fn Model.found_in(self, box: Int) -> Int? {
  :elsewhere(room) = @said[box] else return none
  if @has_later_tick(box, @before_said) { none } else { room }
}

// A room, and what placed the box there on whose word.
fn Model.last_known(self, box: Int) -> (Int, Text)? {
  if @sightings.get(box) is some((room, who)) and not @has_later_tick(box, @before_seen) {
    return (room, "seen by {if who is :coordinator { "Coordinator" } else { who.name }}")
  }

  if @found_in(box) is some(room) { return (room, "found by ann") }
  if @said[box] == :missing { return none }
  (try @carts[try @latest_load(box)].left_in.get(box), "left by mo")
}

// In order of number.
fn Model.to_fetch_from(self, room: Int) -> List<Int> {
  List.filled_by(box_count, box => box).reversed().filter(box => {
    @said[box] != :found and @homes[box] != room and @last_known(box)?.0 == room
  })
}

fn Model.fetch_lines(self) -> List<Text> {
  var lines = List<Text>()
  for room, name in room_names {
    for box in @to_fetch_from(room) {
      is_held = @carts.any(it => it.is_open and it.boxes.has(box))
      about = "{number_of(box)} for {room_names[@homes[box]]}, {@last_known(box)?.1 else ""}"
      lines.push("{name}: {about}, missing: {@said[box] == :missing}, held: {is_held}")
    }
  }

  lines
}

fn shown_fetch_lines(pickup: Pickup) -> List<Text> {
  pickup.boxes.map(it => {
    about = "{it.number} for {it.belongs_in}, {it.clue.name} by {it.said_by}"
    "{pickup.room.name}: {about}, missing: {it.is_missing}, held: {it.obstacle is not none}"
  })
}

fn Model.stage(self, box: Int) -> Stage {
  if @said[box] == :found { return :found }
  if @said[box] == :missing { return :missing }
  if @found_in(box) is some(room) {
    return if room == @homes[box] { :delivered } else { :elsewhere }
  }

  cart = @carts[@latest_load(box) else return :packed]
  room = cart.left_in.get(box) else return if cart.is_open { :on_cart } else { :unrecorded }
  if room == @homes[box] { :delivered } else { :wrong_room }
}

fn Model.search_lines(self, box: Int) -> List<Text> {
  if @said[box] != :missing { return [] }
  load = @latest_load(box) else return []
  others = @carts[load].boxes.filter(it => it != box)
  var lines: List<Text> = ["load {load + 1}, with {others.size}"]
  for count in reverse 1..box_count {
    for room, name in room_names {
      numbers =
        others.filter(it => @carts[load].left_in.get(it) == room).map(it => Int(number_of(it)))
      if numbers.size == count {
        lines.push(line(name, count, numbers.sorted(), @searched.has((load, box, room))))
      }
    }
  }

  lines
}

// The movers' part of a box's journey.
fn Model.trip_lines(self, box: Int) -> List<Text> {
  var lines = List<Text>()
  for (load, _) in @ticks.filter(it => it.1 == box) {
    lines.push("Ticked onto load {load + 1}")
    if @carts[load].left_in.get(box) is some(room) { lines.push("Left in {room_names[room]}") }
  }

  lines
}

fn Model.seen_step(self, box: Int) -> Text? {
  @sightings.get(box).map(it => "Seen in {room_names[it.0]}")
}

fn seen_step(details: BoxDetails) -> Text? {
  details.journey.first_where(step => step.what.starts_with("Seen in"))?.what
}

fn shown_lines(shown: Search?) -> List<Text> {
  search = shown else return []
  var lines: List<Text> = ["load {search.load}, with {search.companions}"]
  for it in search.rooms {
    lines.push(line(it.room.name, it.companions, it.numbers, it.searched_by is not none))
  }

  lines
}

fn line(room: Str, count: Int, numbers: [Int], is_searched: Bool) -> Text {
  "{room}: {count} ({numbers.map(it => "{it}").join(" ")}), searched: {is_searched}"
}

// Takes a step on the server, from a screen that shows what the model does unless the step says.
fn send(move: Office, ids: [Text], model: Model, step: Step) -> Reply {
  room_ids = room_names.map(name => move.room_id(name))
  match step {
    :tick(load, box, is_aboard) =>
      move.mo.post_call(Server.loads.set_aboard(ids[box], load + 1, is_aboard))
    :leave(load, box, room) => {
      room_id = model.carts[load].left_in.get(box).map(it => copy room_ids[it])
      seen = Seen.of(Drop { load: load + 1, box_id: ids[box], room_id })
      move.mo.post_call(Server.loads.record_room(seen, room.map(it => copy room_ids[it])))
    }
    :close(load) => {
      cart = model.carts[load]
      unrecorded = cart.boxes.filter(it => not cart.left_in.has(it)).map(number_of).sorted()
      move.mo.post_call(Server.loads.close(Seen.of(Closing { load: load + 1, unrecorded })))
    }
    :say(box, said) => {
      seen = move.standing(ids[box])
      move.ann.post_call(match said {
        :nothing => Server.verdicts.take_back(seen)
        :missing => Server.verdicts.report_missing(seen)
        :found => Server.verdicts.confirm_found(seen)
        :elsewhere(room) => Server.verdicts.report_elsewhere(seen, room_ids[room])
      })
    }
    :search(load, box, room) => {
      spot = Spot { box_id: ids[box], load: load + 1, room_id: room_ids[room] }
      move.ann.post_call(Server.searches.set_searched(spot, true))
    }
    :see(box, room, who) => {
      sender = match who {
        :ann => move.ann
        :bo => move.bo
        :mo => move.mo
        :coordinator => move.coordinator
      }

      sender.post_call(Server.sightings.report(number_of(box), room_ids[room]))
    }
    :give(box, room) => {
      label = Label { number: number_of(box), room_id: room_ids[model.homes[box]] }
      change = Edit.of(label, Label { ..label, room_id: room_ids[room] })
      move.ann.post_call(Server.boxes.relabel(ids[box], change))
    }
    :take_all(load, room, shown) => {
      on_screen = shown.map(box => ShownBox { id: ids[box], number: number_of(box) })
      move.mo.post_call(Server.hauls.take_all(room_ids[room], on_screen, :open_load(load + 1)))
    }
  }
}

// Most steps fill and empty the open carts, so that boxes have several companions and loads.
fn random_step(edit rng: random.Rng, model: Model) -> Step {
  open = List.filled_by(model.carts.size, i => i).filter(i => model.carts[i].is_open)
  load = if rng.below(5) == 0 { rng.below(model.carts.size) } else { open[rng.below(open.size)] }
  (box, room) = (rng.below(box_count), rng.below(room_names.size))
  who = Person.all[rng.below(Person.all.size)]
  match rng.below(38) {
    0..=6 => :tick(load, box, true)
    7 => :tick(load, box, false)
    8..=15 => :leave(load, box, some(room))
    16 => :leave(load, box, none)
    17 => :close(load)
    18..=19 => :say(box, :missing)
    20 => :say(box, [Said.nothing, Said.missing, Said.found][rng.below(3)])
    21..=23 => :say(box, :elsewhere(room))
    24..=25 => :see(box, room, who)
    26 => :give(box, room)
    27 => :tick(model.latest_load(box) else load, box, false)

    // The screen may be behind, so it can lack a box that's there and show one that isn't.
    28..=30 => :take_all(load, room, List.filled_by(box_count, it => it).filter(it => it != box))

    // Few boxes stay confirmed found for long, so these seek one out.
    31..=34 => :see(model.said.find(:found) else box, room, who)
    else => :search(load, box, room)
  }
}

test "the server accepts and shows what a plain model of the move does" (seed: u32) with scenarios {
  set_time_limit(5m)
  play(() => {
    move = Office()
    ids = List.filled_by(box_count, box => move.pack(move.ann, number_of(box), room_names[0]))
    var rng = random.new(seed), model = Model {}
    for _ in 0..140 {
      while model.carts.count(it => it.is_open) < 2 {
        model.carts.push(Cart {})
        expect move.start_load() == model.carts.size
      }

      step = random_step(edit rng, model)
      wait(1s)  // A tick in the same instant as a sighting ends it for good.
      status = send(move, ids, model, step).status()
      is_accepted = model.apply(step)
      expect status == if is_accepted { 200 } else { 400 }

      expect move.mo.send(Server.fetching.list()).flat_map(shown_fetch_lines) == model.fetch_lines()
      expect move.ann.send(Server.boxes.mine()).reversed().map(row => row.box.stage)
        == List.filled_by(box_count, box => model.stage(box))

      if step is :see(box, _, _) {
        expect seen_step(move.ann.send(Server.box_details.get(ids[box]))) == model.seen_step(box)
      }

      reports = move.mo.send(Server.searches.missing())
      expect reports.size == model.said.count(it => it == :missing)
      for box, id in ids {
        expect shown_lines(reports.first_where(it => it.box.id == id)?.search)
          == model.search_lines(box)
      }
    }

    for box, id in ids {
      details = move.ann.send(Server.box_details.get(id))
      expect shown_lines(details.search) == model.search_lines(box)
      by_movers =
        details.journey.filter(step => step.who == "mo" and not step.what.starts_with("Seen in"))
      expect by_movers.map(step => copy step.what) == model.trip_lines(box)
      expect seen_step(details) == model.seen_step(box)
    }
  })
}
