// The order in which a recovery or a restore gives the devices their turns.

part of roster

// Puts these devices in the order of their turns. The urgent ones go first, each just after those
// of its multiplexers that haven't gone yet, and the rest follow.
pub fn Roster.run_order(self, positions: [Size]) -> List<Size> {
  require positions.is_sorted() and positions.all(position => position < @devices.size)

  claim is_permutation(result, positions)
  claim if every position in positions { not @devices[position].is_urgent } { result == positions }

  // No device goes before a multiplexer that it's behind.
  claim every at, later in result {
    every earlier in result[..at] {
      earlier == later or not is_in_branch(@devices, earlier, later)
    }
  }

  // Ahead of an urgent device go only the earlier urgent ones, their multiplexers and its own.
  claim every at, later in result {
    if @devices[later].is_urgent {
      every earlier in result[..at] { earlier <= later and @leads_to_urgent(earlier, up_to: later) }
    }
  }

  // A device overtakes another only for the sake of an urgent one in its branch.
  claim every at, later in result {
    every earlier in result[..at] {
      earlier <= later or @leads_to_urgent(earlier, up_to: @devices.size)
    }
  }

  var order = copy positions
  if positions.any(position => @devices[position].is_urgent) {
    // The sort is stable, so a multiplexer stays ahead of the devices that it ties with.
    first_urgent = @first_urgent_in_branches()
    order.sort_by_int(position => first_urgent[position])
    prove every j in 0..order.size {
      every i in 0..j {
        first_urgent[order[i]] < first_urgent[order[j]]
          or (first_urgent[order[i]] == first_urgent[order[j]] and order[i] <= order[j])
      }
    }
  }

  order
}

// Whether a device's branch has an urgent device whose position is at most `up_to`.
spec fn Roster.leads_to_urgent(self, root: Size, up_to: Int) -> Bool {
  any position in 0..@devices.size { position <= up_to and @is_urgent_in_branch(position, root) }
}

spec fn Roster.is_urgent_in_branch(self, position: Size, root: Size) -> Bool {
  position < @devices.size
    and @devices[position].is_urgent
    and is_in_branch(@devices, position, root)
}

// For each device, the position of the first urgent one in its branch. If there's none, it's the
// number of devices, which is past every position.
fn Roster.first_urgent_in_branches(self) -> List<Size> {
  claim result.size == @devices.size
  claim every root, found in result { found == @devices.size or @is_urgent_in_branch(found, root) }
  claim every position, device in @devices {
    if device.is_urgent { result[position] <= position }
  }

  claim every root in 0..@devices.size {
    every position in 0..@devices.size {
      if is_in_branch(@devices, position, root) { result[root] <= result[position] }
    }
  }

  var first = List.filled(@devices.size, Size(@devices.size))
  for position, device in reverse @devices {
    invariant every root, found in first {
      found == @devices.size or @is_urgent_in_branch(found, root)
    }

    // A device's answer is final once it's reached, since all that's behind it came later.
    invariant every at in position..@devices.size {
      (not @devices[at].is_urgent or first[at] <= at)
        and (@devices[at].mux is not some(mux) or first[mux] <= first[at])
    }

    if device.is_urgent { first[position] = position }
    if device.mux is some(mux) {
      proof branch_is_in_mux_branch(@devices, first[position], position, mux)
      first[mux] = min(first[mux], first[position])
    }
  }

  prove every root in 0..@devices.size {
    every position in 0..@devices.size {
      if is_in_branch(@devices, position, root) { first[root] <= first[position] }
    }
  } by {
    ranks_rise_along_branch(@devices, first, position, root)
  }

  first
}

// What's in a device's branch is in its multiplexer's too.
proof fn branch_is_in_mux_branch(devices: [Entry], position: Size, root: Size, mux: Size) {
  require root < devices.size and devices[root].mux == mux and mux < root

  claim if is_in_branch(devices, position, root) { is_in_branch(devices, position, mux) }
}

// If no multiplexer ranks after a device that's just behind it, none ranks after any in its branch.
proof fn ranks_rise_along_branch(devices: [Entry], ranks: [Size], position: Size, root: Size) {
  require ranks.size == devices.size and position < devices.size and root < devices.size
  require every at, device in devices {
    device.mux is not some(mux) or (mux < at and ranks[mux] <= ranks[at])
  }

  decreases position

  claim if is_in_branch(devices, position, root) { ranks[root] <= ranks[position] }

  if devices[position].mux is some(mux) { ranks_rise_along_branch(devices, ranks, mux, root) }
}
