// Generated trees of devices, some urgent and some suspended, against a plain model of their turns.

import reinit { Bus, supervise }
import ./helpers/order_model { path_to, turn_order }
import ./helpers/rig { configure }
import ./helpers/trees { Part, indexes, register_tree, tree_of }

with reinit

// Sorts often treat a short list differently, so these can be long.
type Pick = Int where 0 <= it < 40
type Driver = sound
type Parts = List<Part<Driver>> where 1 <= it.size <= 40

fn names(devices: [Int]) -> List<Text> { devices.map(index => "{index}") }

fn setups_since(start: Size) -> List<Text> {
  Bus.events[start..].filter_map(event => if event is :transfer(name, _) { name } else { none })
}

test "a recovery, and then a restore, set devices up in the model's order" (
  parts: Parts,
  pick: Pick,
) {
  tree = tree_of(parts)
  root = pick % tree.size
  everything = indexes(tree.size)
  branch = everything.filter(index => path_to(tree, index).has(root))
  supervise(supervisor => {
    devices = register_tree(edit supervisor, tree, _ => configure)
    expect supervisor.recover().resumed == names(everything)
    expect setups_since(0) == names(turn_order(tree, everything))

    // A suspension changes no other device's place.
    supervisor.suspend(devices[root])
    var start = Bus.events.size
    expect supervisor.recover().paused.map(paused => paused.name) == names(branch)
    expect setups_since(start)
      == names(turn_order(tree, everything).filter(index => not branch.has(index)))

    start = Bus.events.size
    expect supervisor.restore(devices[root]).resumed == names(branch)
    expect setups_since(start) == names(turn_order(tree, branch))
  })
}
