// The tests of rings are in shift.tests, since it takes a running line to make one.

// Searches from every outlet that leads to the same station or an earlier one, in file order.
pub fn plain_next_ring(floor: Floor, neighbors: [Neighbors]) -> List<Size>? {
  scene = Scene { floor, neighbors }
  for at in 0..floor.machines.size {
    buffer = scene.only_obstacle(at) else continue
    if not floor.machines[..at + 1].any(taker => taker.needs.any(need => need.buffer == buffer)) {
      continue
    }

    if scene.find_ring(LoopEnd { station: at, buffer }) is :found(ring) { return ring }
  }

  none
}
