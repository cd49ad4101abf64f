// The slots between stations, and the machines that are blocked because those slots are full.

pub type Buffer {
  pub readonly capacity: Size,
  pub readonly parts: Size = 0,
  // Each of these stations still holds a finished part for this buffer. The first goes in next.
  pub readonly blocked: List<Int> = [],
}
  // A buffer never holds more parts than it has slots.
  claim @parts <= @capacity
  // No machine is kept waiting while a slot is free.
  claim @blocked.is_empty() or @parts == @capacity

pub fn Buffer.new(capacity: Size) -> Buffer {
  claim result.capacity == capacity and result.present() == 0

  Buffer { capacity }
}

// The parts that the next station can have at once. They include those in blocked machines, which
// is how parts get across a buffer with no slots.
pub fn Buffer.present(self) -> Int { @parts + @blocked.size }

// Takes a station's finished part if there's room. Otherwise the station keeps it, and is blocked.
pub fn Buffer.offer(edit self, station: Int) {
  claim @capacity == old @capacity and @present() == old @present() + 1
  claim @blocked == if old @parts < @capacity { old @blocked } else { old @blocked + [station] }

  if @parts < @capacity { @parts += 1 } else { @blocked.push(station) }
}

// Hands parts to the next station. Each one makes room for the part of one blocked machine.
pub fn Buffer.withdraw(edit self, count: Size) {
  require count <= @present()
  claim @capacity == old @capacity and @present() == old @present() - count
  claim @blocked == (old @blocked)[min(count, (old @blocked).size)..]

  admitted = min(count, @blocked.size)
  @blocked.remove_range(0, admitted)
  @parts -= count - admitted
}

// Makes a blocked station's part the next to go in.
pub fn Buffer.move_to_front(edit self, station: Int) {
  claim @capacity == old @capacity and @present() == old @present()
  claim is_permutation(@blocked, old @blocked)

  // The others keep their order.
  claim (old @blocked).find(station) is some(was)
    and @blocked == [station] + (old @blocked).without(was)

  at = @blocked.find(station) else panic("only a blocked station is moved")
  _ = @blocked.remove(at)
  @blocked.insert(0, station)
}
