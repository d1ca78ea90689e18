// The limit on a run's memory, and the estimates that are counted against it.
//
// Memory is estimated from the sizes of the data, and never measured, so that a cellar file gets
// the same answer on every machine. A change to any number here changes which files are refused.
// They're round and cautious, and slow/memory.sh compares them with what's really used.
import big { Nat }

// This leaves some of the 4 GB for what isn't counted, such as memory that was only just freed.
pub const limit = 3_600_000_000

// A step would take more than the bytes that are left for it, which are called its room.
pub data OutOfRoom {}

// The run is refused, since it ran out of room in this week of this schedule.
pub data TooLarge { schedule_name: Text, week: Int }

pub fn spend(edit room: Int, bytes: Int) {
  if bytes > room { fail OutOfRoom {} }
  room -= bytes
}

const list_header = 24       // Where its items are, how many it has, and how many it could hold.
const allocation_header = 8  // For a list that has any items.
const bytes_per_word = 10    // The allocator rounds a word's 8 bytes up by as much as a quarter.

// Returns the bytes for a list of so many words.
pub fn for_words(count: Int) -> Int {
  if count == 0 { list_header } else { list_header + allocation_header + bytes_per_word * count }
}

pub fn for_number(number: Nat) -> Int { for_words(number.limbs.size) }

// A fraction has two numbers, each of which is taken to be as long as this denominator.
fn for_fractions(count: Int, denominator: Nat) -> Int { 2 * count * for_number(denominator) }

// A digit and a space can become a word in several lists, and each line becomes a record in a map.
const bytes_per_byte_read = 32

// Returns the bytes for what a line of this length is read into, apart from any odds of orders.
pub fn for_line(length: Int) -> Int { bytes_per_byte_read * length }

const mixture_overhead = 48  // Its week, its window and its place in a map.

// Returns the bytes for a mixture of so many wheels, apart from its weights.
pub fn for_mixture(unripe: Int, ready: Int) -> Int {
  mixture_overhead + for_words(unripe) + for_words(ready)
}

const summary_overhead = 256  // Its whole numbers, and its line of rounded figures in the report.
const fractions_per_summary = 6

// Returns the bytes to keep a week's summary, and to report on it.
pub fn for_summary(denominator: Nat) -> Int {
  summary_overhead + for_fractions(fractions_per_summary, denominator)
}

// A plan's exact figures and its choice take more as digits than as words, and the digits are
// copied as the report is put together. This is how many times their own size they take.
pub const written_out_factor = 4

// A plan's name is copied into its titles and its row, where it's padded to the longest one's
// length, and those are copied as the report is put together.
const copies_of_a_name = 10

pub fn for_names_in_report(plans: Int, longest_name: Int) -> Int {
  plans * copies_of_a_name * longest_name
}

const group_overhead = 512     // Its record, and as much again for an agenda that has just doubled.
const lists_per_group = 2      // Its bottom and its top.
const fractions_per_group = 2  // Its floor and its bottom's waste.

// Returns the bytes for a group of choices that's on a search's agenda.
pub fn for_group(ranges: Int, denominator: Nat) -> Int {
  group_overhead
    + lists_per_group * for_words(ranges)
    + for_fractions(fractions_per_group, denominator)
}

// A search's agenda stops growing at one of so many equal parts of its room, so that the groups
// that are waiting can't crowd out a choice that it has to follow.
const parts_for_agenda = 16

pub fn agenda_share(room: Int) -> Int { room / parts_for_agenda }
