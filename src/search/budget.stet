// The memory that a step of a search may take.

pub data Budget {
  room: Int,         // All that's free.
  cap: Int? = none,  // A step that only saves time is given up at this size, though there's room.
}

// Leaves out some bytes that the caller is keeping.
pub fn Budget.without(self, kept: Int) -> Budget { Budget { ..self, room: @room - kept } }

// A forecast of this size takes about a tenth of a second, so it's always worth a try.
const least_cap = 16_000_000

// A shortcut may be far larger than any forecast that's needed. So it's given up once it costs more
// than the forecasts that it would save.
pub fn Budget.for_shortcut(self, saving: Int) -> Budget {
  Budget { ..self, cap: max(saving, least_cap) }
}

pub fn Budget.bytes(self) -> Int {
  if @cap is some(cap) { min(cap, @room) } else { @room }
}

pub fn Budget.is_all_of_room(self) -> Bool { @bytes() == @room }
