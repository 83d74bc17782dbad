// Generated trees of devices, some urgent and some suspended, against a plain model of their turns.

import reinit { Bus, Device, supervise }
import ./helpers/order_model { Marked, path_to, turn_order }
import ./helpers/rig { configure }

with reinit

// Sorts often treat a short list differently, so these can be long.
type Pick = Int where 0 <= it < 40
data Part { mux: Pick?, is_urgent: Bool }
type Parts = List<Part> where 1 <= it.size <= 40

fn tree_of(parts: [Part]) -> List<Marked> {
  List.filled_by(parts.size, index => Marked {
    mux: if index == 0 { none } else { parts[index].mux.map(pick => pick % index) },
    is_urgent: parts[index].is_urgent,
  })
}

fn names(indexes: [Int]) -> List<Text> { indexes.map(index => "{index}") }

fn setups_since(start: Size) -> List<Text> {
  Bus.events[start..].filter_map(event => if event is :transfer(name, _) { name } else { none })
}

test "a recovery, and then a restore, set devices up in the model's order" (
  parts: Parts,
  pick: Pick,
) {
  tree = tree_of(parts)
  root = pick % tree.size
  everything = List.filled_by(tree.size, index => index)
  branch = everything.filter(index => path_to(tree, index).has(root))
  supervise(supervisor => {
    var devices = List<Device>()
    for index, part in tree {
      mux = part.mux.map(at => devices[at])
      devices.push(supervisor.register("{index}", behind: mux, urgent: part.is_urgent, configure))
    }

    expect supervisor.recover().resumed == names(everything)
    expect setups_since(0) == names(turn_order(tree, everything))

    // A suspension changes no other device's place.
    supervisor.suspend(devices[root])
    var start = Bus.events.size
    expect supervisor.recover().paused.map(paused => paused.name) == names(branch)
    expect setups_since(start)
      == names(turn_order(tree, everything).filter(index => not branch.has(index)))

    start = Bus.events.size
    expect supervisor.restore(devices[root]).resumed == names(branch)
    expect setups_since(start) == names(turn_order(tree, branch))
  })
}
