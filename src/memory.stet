// The limit on a run's memory.
//
// Memory is estimated from the sizes of the data, and never measured, so that a cellar file gets
// the same answer on every machine. slow/memory.sh compares the estimates with what's really used.
import big { Nat }

// This leaves some of the 4 GB for what isn't counted, such as memory that was only just freed.
pub const limit = 3_600_000_000

// A step would take more than the bytes that are left for it, which are called its room.
pub data OutOfRoom {}

// The run is refused, since it ran out of room in this week of this schedule.
pub data TooLarge { schedule_name: Text, week: Int }

pub fn spend(edit room: Int, bytes: Int) {
  if bytes > room { fail OutOfRoom {} }
  room -= bytes
}

// Returns the bytes for a list of so many words. It has a header, and the allocator rounds its
// size up by as much as a quarter.
pub fn for_words(count: Int) -> Int {
  if count == 0 { 24 } else { 32 + 10 * count }
}

pub fn for_number(number: Nat) -> Int { for_words(number.limbs.size) }
