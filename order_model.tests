// A slow, plain model of which orders are allowed, which lists each command's sectors.

import ./requests { Request }

type Nearby = Int where 0 <= it < 12
type SmallSize = Int where 0 <= it <= 4096
type Due = Int where 0 <= it <= 40
type Patience = Int where 0 <= it <= 6

// A command in one of two small areas, so that clashes, ties and missed deadlines are all common.
pub data Crowded {
  is_far: Bool,
  sector: Nearby,
  bytes: SmallSize,
  is_write: Bool,
  due_milliseconds: Due?,
  patience: Patience?,
}

pub fn Crowded.request(self) -> Request {
  Request {
    first_sector: u64(@sector + if @is_far { 1_000_000 } else { 0 }),
    bytes: u64(@bytes),
    is_write: @is_write,
    deadline: @due_milliseconds.map(due => u64(due) * 1_000_000) else u64.max_value(),
    patience: @patience.map(count => u64(count)) else u64.max_value(),
    is_urgent: false,
  }
}

// The commands, with those at these positions marked as urgent.
pub fn with_urgent(requests: [Request], urgent: [Size]) -> List<Request> {
  List.filled_by(requests.size, at => Request { ..requests[at], is_urgent: urgent.has(at) })
}

pub fn sectors_of(request: Request) -> List<u64> {
  List.filled_by((Int(request.bytes) + 511) / 512, index => request.first_sector + u64(index))
}

fn must_keep_order(a: Request, b: Request) -> Bool {
  if a.is_write and b.is_write and (a.bytes == 0 or b.bytes == 0) { return true }
  (a.is_write or b.is_write) and sectors_of(a).any(sector => sectors_of(b).has(sector))
}

pub fn positions_of(requests: [Request]) -> List<Size> {
  List.filled_by(requests.size, index => index)
}

// The commands that may follow those that have `gone`.
pub fn allowed_next(requests: [Request], gone: [Size]) -> List<Size> {
  waiting = positions_of(requests).filter(position => not gone.has(position))
  waiting.filter(next => waiting.all(passed => {
    passed >= next
      or (gone.count(position => position > passed) < requests[passed].patience
        and not must_keep_order(requests[passed], requests[next]))
  }))
}

// The seek of each command in an order.
pub fn seeks_of(requests: [Request], order: [Size], start: u64) -> List<u64> {
  var head = start, seeks = List<u64>()
  for position in order {
    first = requests[position].first_sector
    seeks.push(if first > head { first - head } else { head - first })
    head = first + u64(sectors_of(requests[position]).size)
  }

  seeks
}

pub fn soonest_due_first(requests: [Request], start: [Size]) -> List<Size> {
  always_least(requests, start, (_, next) => requests[next].deadline)
}

pub fn shortest_seek_first(requests: [Request], start: [Size], head: u64) -> List<Size> {
  always_least(requests, start, (gone, next) => seeks_of(requests, gone + [next], head)[gone.size])
}

fn always_least(
  requests: [Request],
  start: [Size],
  measure: fn([Size], Size) -> u64,
) -> List<Size> {
  var gone = copy start
  while gone.size < requests.size {
    gone.push(allowed_next(requests, gone).map(next => (measure(gone, next), next)).sorted()[0].1)
  }

  gone
}

// Adds the commands one at a time, and tries every place for each. A tie goes to the later place.
pub fn least_detours(requests: [Request], start: [Size], time_of: fn([Size]) -> u64) -> List<Size> {
  var order = copy start
  for position in positions_of(requests).filter(each => not start.has(each)) {
    behind = positions_of(requests).filter(each => each > position and not start.has(each))
    places = positions_of(requests)[start.size..=order.size].reversed()
    tries = places.map(place => order[..place] + [position] + order[place..])
    allowed = tries.filter(longer => is_allowed(requests, longer + behind))
    order = allowed.min_by(longer => time_of(longer)) else panic("it may always go last")
  }

  order
}

// The places that an order gives the urgent commands, taken in the queue's order.
fn urgent_places(requests: [Request], order: [Size]) -> List<Size> {
  positions_of(requests).filter(at => requests[at].is_urgent).filter_map(at => order.find(at))
}

// Searches every order for the one with the urgent commands earliest, in the queue's order. A tie
// goes to the lower positions, which leaves the rest as they were.
pub fn plain_by_search(requests: [Request]) -> List<Size> {
  allowed = all_orders(requests).filter(order => is_allowed(requests, order))
  placed = allowed.map(order => (urgent_places(requests, order), order))
  placed.filter(((places, _)) => places.is_sorted()).sorted()[0].1
}

// The order, up to its last urgent command.
pub fn start_of(requests: [Request], order: [Size]) -> List<Size> {
  last = order.find_last_where(position => requests[position].is_urgent) else return []
  order[..=last]
}

pub fn is_allowed(requests: [Request], order: [Size]) -> Bool {
  order.size == requests.size
    and positions_of(requests)
      .all(place => allowed_next(requests, order[..place]).has(order[place]))
}

// Every order of the commands, allowed or not.
pub fn all_orders(requests: [Request]) -> List<List<Size>> {
  var orders: List<List<Size>> = [[]]
  for position in positions_of(requests) {
    orders = orders.flat_map(order => {
      List.filled_by(order.size + 1, place => order[..place] + [position] + order[place..])
    })
  }

  orders
}
