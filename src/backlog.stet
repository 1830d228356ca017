// How much of a connection's input has to run before it releases a teammate's login.
import ./protocol
import ./roster { Turn }

// These count bytes, from the start of the next line. Until all that had arrived has been looked
// at, there's only a bound. After that, it's known where the last change in it ends.
type Extent = at_most(Size) | exactly(Size)

pub type Backlog { pub readonly turn: Turn, extent: Extent }

// No more than `bound` bytes had arrived when the login took its turn.
pub fn Backlog.new(turn: Turn, bound: Size) -> Backlog { Backlog { turn, extent: :at_most(bound) } }

// Returns how much input `measure` needs, or none if it's been called.
pub fn Backlog.unmeasured(self) -> Size? {
  match @extent {
    :at_most(bound) => bound
    :exactly(_) => none
  }
}

// `arrived` has all of the input within the bound that has arrived, and may have more.
pub fn Backlog.measure(edit self, arrived: [u8]) {
  bound = @unmeasured() else return
  @extent = :exactly(end_of_last_change(arrived.first_items(bound)))
}

// Counts a line that's been taken from the input, with its ending.
pub fn Backlog.advance(edit self, size: Size) {
  @extent = match @extent {
    :at_most(bound) => :at_most(max(bound - size, 0))
    :exactly(left) => :exactly(max(left - size, 0))
  }
}

pub fn Backlog.is_done(self) -> Bool { @extent is :at_most(0) | :exactly(0) }

pub fn has_change(input: [u8]) -> Bool { end_of_last_change(input) > 0 }

// Returns where the last whole line that may change what's on file ends, or 0 if there's none.
fn end_of_last_change(input: [u8]) -> Size {
  var end = end_of_last_line(input)
  while end > 0 {
    start = end_of_last_line(input[..end - 1])
    if (protocol.parse(input[start..end]).may_change_file() catch _ { false }) { break }
    end = start
  }

  end
}

fn end_of_last_line(input: [u8]) -> Size { (input.find_last('\n') else return 0) + 1 }
