// Generated trees of devices. Each device is named by its index.

import reinit { Device, Handler, Supervisor }

// A device as it's drawn. `driver` is whatever else a test needs to know about it.
pub data Part<Driver> { mux: MuxPick?, is_urgent: Bool, driver: Driver }

// This chooses among the earlier devices, and can reach any of them in a tree of up to 40.
pub type MuxPick = Int where 0 <= it < 40

// A device's place in its tree.
pub data Node { mux: Int?, is_urgent: Bool }

pub fn tree_of<Driver>(parts: [Part<Driver>]) -> List<Node> {
  List.filled_by(parts.size, index => Node {
    mux: if index == 0 { none } else { parts[index].mux.map(pick => pick % index) },
    is_urgent: parts[index].is_urgent,
  })
}

pub fn register_tree(
  edit supervisor: Supervisor,
  tree: [Node],
  handler_of: fn(Int) -> Handler,
) -> List<Device> {
  var devices = List<Device>()
  for index, node in tree {
    behind = node.mux.map(mux => devices[mux])
    devices.push(supervisor.register("{index}", behind, urgent: node.is_urgent, handler_of(index)))
  }

  devices
}

pub fn indexes(size: Int) -> List<Int> { List.filled_by(size, index => index) }
