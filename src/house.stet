// Which sensor is in which room, and what has been acknowledged. All of it comes from the owner,
// and none from the radio.
import json { Json }
import unicode
import ./sensor { SensorId }
import ./subject { Subject }

pub type Room = Text where is_room_name(it), "must be a name on one line"

fn is_room_name(name: Str) -> Bool {
  not unicode.trim(name).is_empty() and name.chars.all(char => not char.is_unsafe_to_print())
}

pub type House {
  pub readonly rooms: Map<SensorId, Room> = Map(),
  // For each identifier that a sensor used to have, the one that it has now. They're in the order
  // that they were replaced, here and in the file.
  pub readonly replaced_by: Map<SensorId, SensorId> = Map(),
  // This is none until it's first used, so that a file with only rooms doesn't mention it.
  pub readonly acknowledged: Map<Subject, Moment>? = none,
}

pub House is Json { is_saved = true }

pub fn House.new() -> House {
  claim result.rooms.is_empty() and result.replaced_by.is_empty() and result.acknowledged is none

  House {}
}

pub type Refusal = has_room(SensorId, Room) | has_no_room(SensorId) | other_kind(SensorId, SensorId)

pub Refusal is Shown {
  fn text(self) -> Text {
    match self {
      :has_room(id, room) => "{id} is already in {room}; forget it first"
      :has_no_room(id) => "{id} isn't assigned to a room"
      :other_kind(id, former) => "{id} is a {id.kind.noun}, but {former} is a {former.kind.noun}"
    }
  }
}

// Moving a sensor takes two steps, so that a mistyped identifier can't leave a room unwatched.
// Giving a replaced identifier its old room undoes a `confirm`, so it takes its past back.
pub fn House.assign(edit self, id: SensorId, room: Room) {
  claim fails == ((old @rooms).get(id) is some(other) and other != room)
  claim if succeeds { @rooms.get(id) == room } else { identical(self, old self) }
  claim every other: SensorId {
    if other != id { @rooms.get(other) == (old @rooms).get(other) }
  }

  claim if succeeds {
    every other: SensorId {
      @replaced_by.get(other) == (old self).successor_after(:assign(id, room), other)
    }
  }

  if @rooms.get(id) is some(other) and other != room { fail Refusal.has_room(id, other) }
  if @is_replaced(id) and @former_room(id) == room {
    taken_back = @predecessors(id)
    for done, former in taken_back {
      invariant every other: SensorId {
        @replaced_by.get(other)
          == if taken_back[..done].has(other) { id } else { (old @replaced_by).get(other) }
      }

      @replaced_by[former] = id
    }
  }

  @rooms[id] = room
  @replaced_by.retain((former, _) => former != id)
}

// The identifiers that a sensor had before this replaced one.
fn House.predecessors(self, id: SensorId) -> List<SensorId> {
  claim every other: SensorId { result.has(other) == @came_before(other, id) }

  formers = @replaced_by.keys()
  place = formers.find(id) else return []
  formers[..place].filter(former => @replaced_by.get(former) == @replaced_by.get(id))
}

// Whether one sensor gave up both of these identifiers, in this order.
spec fn House.came_before(self, earlier: SensorId, later: SensorId) -> Bool {
  @replaced_by.get(earlier) == @replaced_by.get(later)
    and @replaced_by.keys().find(earlier) is some(first)
    and @replaced_by.keys().find(later) is some(second)
    and first < second
}

// The owner says that the sensor that was `former` is now `id`, so its room goes with it.
pub fn House.confirm(edit self, id: SensorId, former: SensorId) {
  claim succeeds
    == ((old @rooms).has(former) and not (old @rooms).has(id) and id.kind == former.kind)
  claim if fails { identical(self, old self) }
  claim if succeeds {
    @rooms.get(id) == (old @rooms).get(former) and not @rooms.has(former)
  }

  claim every other: SensorId {
    if other != id and other != former { @rooms.get(other) == (old @rooms).get(other) }
  }

  claim if succeeds {
    every other: SensorId {
      @replaced_by.get(other) == (old self).successor_after(:confirm(id, former), other)
    }
  }

  claim if succeeds { @replaced_by.keys().last() == former }

  room = @rooms.get(former) else fail Refusal.has_no_room(former)
  if @rooms.get(id) is some(other) { fail Refusal.has_room(id, other) }
  if id.kind != former.kind { fail Refusal.other_kind(id, former) }

  @rooms[id] = room
  @rooms.retain((other, _) => other != former)
  @replaced_by.retain((other, _) => other != id and other != former)
  @replaced_by[former] = id
  for _, edit current in @replaced_by {
    if current == former { current = id }
  }
}

pub fn House.forget(edit self, id: SensorId) {
  claim fails == not (old @rooms).has(id)
  claim not @rooms.has(id)
  claim every other: SensorId {
    if other != id { @rooms.get(other) == (old @rooms).get(other) }
  }

  if not @rooms.has(id) { fail Refusal.has_no_room(id) }
  @rooms.retain((other, _) => other != id)
  @replaced_by.retain((_, current) => current != id)
}

// Confirming a new identifier and undoing that as README.md says leaves nothing changed, so it
// can't lose an incident. The program doesn't call this.
pub fn confirm_is_undone(home: House, id: SensorId, former: SensorId, room: Room) -> House {
  proved require home.rooms.get(former) == room and not home.replaced_by.has(former)
  proved require id.kind == former.kind and not home.rooms.has(id) and not home.replaced_by.has(id)
  proved require every other: SensorId { home.replaced_by.get(other) != id }

  claim succeeds and every other: SensorId {
    result.rooms.get(other) == home.rooms.get(other)
      and result.replaced_by.get(other) == home.replaced_by.get(other)
  }

  claim succeeds and result.acknowledged == home.acknowledged

  var changed = home
  changed.confirm(id, former)
  changed.assign(former, room)
  changed.forget(id)
  changed
}

// This replaces the subject's time even if that was later, so that a mistake can be undone.
pub fn House.acknowledge(edit self, subject: Subject, until: Moment) {
  var times = @acknowledged.take() else Map()
  times[subject] = until
  @acknowledged = times
}

pub fn House.acknowledged_until(self, subject: Subject) -> Moment? { @acknowledged?.get(subject) }

// Whether the owner's time for this subject has reached the second in which something ended.
pub spec fn House.has_acknowledged(self, subject: Subject, ended: Moment) -> Bool {
  @acknowledged_until(subject) is some(time) and ended.seconds() <= time.seconds()
}

// What the owner can ask for.
pub type Change =
  | assign(SensorId, Room)
  | confirm(SensorId, former: SensorId)
  | forget(SensorId)
  | acknowledge(Subject, until: Moment)

pub fn House.apply(edit self, change: Change) {
  claim succeeds == (old self).allows(change)
  claim if succeeds { (old self).becomes(self, change) }

  match change {
    :assign(id, room) => @assign(id, room)
    :confirm(id, former) => @confirm(id, former)
    :forget(id) => @forget(id)
    :acknowledge(subject, until) => @acknowledge(subject, until)
  }
}

pub spec fn House.allows(self, change: Change) -> Bool {
  match change {
    :assign(id, room) => not @rooms.has(id) or @rooms.get(id) == room
    :confirm(id, former) => @rooms.has(former) and not @rooms.has(id) and id.kind == former.kind
    :forget(id) => @rooms.has(id)
    :acknowledge(_, _) => true
  }
}

// The two houses differ by this change, and by nothing else.
pub spec fn House.becomes(self, after: House, change: Change) -> Bool {
  (every id: SensorId {
    after.rooms.get(id) == @room_after(change, id)
      and after.replaced_by.get(id) == @successor_after(change, id)
  })
    and every subject: Subject {
      after.acknowledged_until(subject) == @acknowledged_after(change, subject)
    }
}

spec fn House.room_after(self, change: Change, id: SensorId) -> Room? {
  match change {
    :assign(named, room) if id == named => room
    :confirm(named, former) if id == named => @rooms.get(former)
    :confirm(_, former) if id == former => none
    :forget(named) if id == named => none
    else => @rooms.get(id)
  }
}

spec fn House.successor_after(self, change: Change, id: SensorId) -> SensorId? {
  had = @replaced_by.get(id)
  match change {
    :assign(named, _) | :confirm(named, _) if id == named => none
    :assign(named, room)
      if @is_replaced(named) and @former_room(named) == room and @came_before(id, named) => named
    :confirm(named, former) if id == former or had == former => named
    :forget(named) if had == named => none
    else => had
  }
}

spec fn House.acknowledged_after(self, change: Change, subject: Subject) -> Moment? {
  match change {
    :acknowledge(named, until) if subject == named => until
    else => @acknowledged_until(subject)
  }
}

pub fn House.former_room(self, id: SensorId) -> Room? { @rooms.get(try @replaced_by.get(id)) }

pub fn House.is_replaced(self, id: SensorId) -> Bool {
  not @rooms.has(id) and @former_room(id) is not none
}

// Whether it has a room, or was replaced by a sensor that has. Any other may be a neighbor's.
pub fn House.is_watched(self, id: SensorId) -> Bool {
  // Other claims use this name too, so here it's held to what's on file.
  claim result
    == (@rooms.has(id) or (@replaced_by.get(id) is some(current) and @rooms.has(current)))

  @rooms.has(id) or @is_replaced(id)
}

// Returns every identifier that this sensor has had, or nothing if it isn't one of the house's.
pub fn House.aliases(self, id: SensorId) -> List<SensorId> {
  current = if @rooms.has(id) { id } else { @replaced_by.get(id) else return [] }
  @replaced_by.keys().filter(former => @replaced_by.get(former) == current) + [current]
}

// Returns the sensors that have rooms, and then those of `others` that don't.
pub fn House.own_sensors_and(self, others: [SensorId]) -> List<SensorId> {
  @rooms.keys() + others.filter(id => not @rooms.has(id))
}
