// The account of where parts went over some period.

pub type Ledger {
  pub readonly opening: Int,      // on the line at the start
  pub readonly started: Int = 0,  // from raw material
  pub readonly shipped: Int = 0,
  pub readonly scrapped: Int = 0,
  pub readonly joined: Int = 0,  // built into another part, so joining five parts counts four
  pub readonly closing: Int,     // on the line at the end
}
  // No part appears or vanishes.
  claim @opening + @started == @shipped + @scrapped + @joined + @closing

pub fn Ledger.new(on_line: Int) -> Ledger { Ledger { opening: on_line, closing: on_line } }

pub fn Ledger.start(edit self) {
  @started += 1
  @closing += 1
}

pub fn Ledger.ship(edit self) {
  @shipped += 1
  @closing -= 1
}

pub fn Ledger.scrap(edit self) {
  @scrapped += 1
  @closing -= 1
}

// Records that this many parts became one.
pub fn Ledger.join(edit self, parts: Int) {
  @joined += parts - 1
  @closing -= parts - 1
}

pub fn Ledger.plus(self, other: Ledger) -> Ledger {
  Ledger {
    opening: @opening + other.opening,
    started: @started + other.started,
    shipped: @shipped + other.shipped,
    scrapped: @scrapped + other.scrapped,
    joined: @joined + other.joined,
    closing: @closing + other.closing,
  }
}
