// A plain model of the order of turns. Devices are named by their indexes.

import ./trees { Node }

// The turns of a recovery or a restore that covers these devices. Each urgent device goes as soon
// as its multiplexers have, and then come the rest.
pub fn turn_order(devices: [Node], covered: [Int]) -> List<Int> {
  var order = List<Int>()
  for device in covered.filter(index => devices[index].is_urgent) + covered {
    for step in path_to(devices, device) {
      if covered.has(step) { order.push_unique(step) }
    }
  }

  order
}

// A device's multiplexers, outermost first, and then the device.
pub fn path_to(devices: [Node], device: Int) -> List<Int> {
  mux = devices[device].mux else return [device]
  path_to(devices, mux) + [device]
}
