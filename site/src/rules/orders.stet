// Which lists of orders the arm can carry out. This is only for proofs, which show that the booth
// accepts just these, and that nothing can spoil an order between its click and its turn.
import ./strip { Station, following }

// `stations` says where each strip is, oldest first, and `held` which of them is on the arm.
pub spec fn can_work(stations: [Station], held: Int?, orders: [Station]) -> Bool {
  to = orders.first() else return true
  rest = orders[1..]
  i = held
    else return to != :slot and stations.has(to) and can_work(stations, stations.find(to), rest)

  from = stations.get(i) else return false
  if to == from { return can_work(stations, none, rest) }
  has_room = to == :slot or not stations.has(to)
  to == following(from) and has_room and can_work(moved(stations, i, to), none, rest)
}

pub spec fn moved(stations: [Station], i: Int, to: Station) -> [Station] {
  require 0 <= i < stations.size

  stations[..i] + [to] + stations[i + 1..]
}

// A new strip at the camera never gets in the way of orders that were given before it came.
pub proof fn new_strip_keeps_orders(stations: [Station], held: Int?, orders: [Station]) {
  require can_work(stations, held, orders)
  claim can_work(stations + [Station.camera], held, orders)

  if orders.first() is some(to) {
    if held is some(i) {
      if to == stations[i] {
        new_strip_keeps_orders(stations, none, orders[1..])
      } else {
        new_strip_keeps_orders(moved(stations, i, to), none, orders[1..])
      }
    } else {
      new_strip_keeps_orders(stations, stations.find(to), orders[1..])
    }
  }
}
