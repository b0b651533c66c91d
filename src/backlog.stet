// Stands between the terminal and term_ui, so that waiting keys can't keep the program from hearing
// that it has been stopped. By itself, term_ui reads thousands of keys and handles them all before
// it looks for a signal.
//
// It also copies the program's state and draws the view for each key, so it's given only the first
// key of a long text. The view takes the rest from here.
import screen_io { ScreenIo }
import tasks
import extra/tui
import ./text_keys { TextKey, leading_keys, leading_size }

// Keys that are handed on together are drawn as one frame. After a stop, each of them still costs a
// copy of the program's state.
const keys_per_turn = 32

// The parser here only finds where keys end, so it needn't hold a long paste in one piece.
const max_sequence_bytes = 4096

pub shared port Backlog = WaitingInput { has_input, add_input, next_keys, take_text, end_sequence }

default Backlog = WaitingInput {}

type WaitingInput {
  input: List<u8> = [],
  position: Size = 0,        // How much of the input has been handed on.
  is_in_text: Bool = false,  // Whether all that was last handed on is one key of a long text.
  parser: tui.InputParser = tui.InputParser.new(max_sequence_bytes),
}

fn WaitingInput.has_input(self) -> Bool { @position < @input.size }

fn WaitingInput.add_input(edit self, bytes: [u8]) {
  (@input, @position) = (@input[@position..] + bytes, 0)
}

// Returns the bytes of the next few keys and pastes, or as much of them as has come. The first key
// of a long text goes by itself, so that whoever handles it knows that the rest comes next.
fn WaitingInput.next_keys(edit self) -> List<u8> {
  start = @position
  @is_in_text = @is_at_long_text()
  var count = 0
  while count < keys_per_turn and @has_input() {
    if count > 0 and (@is_in_text or @is_at_long_text()) { break }
    bytes = @input[@position..].first_items(@parser.bytes_to_end_paste() else 1)
    @parser.push(bytes)
    @position += bytes.size
    while @parser.next() is not none { count += 1 }
  }

  @input[start..@position]
}

fn WaitingInput.is_at_long_text(self) -> Bool {
  @parser.bytes_to_end_paste() is none
    and @parser.next_timeout() is none
    and leading_size(@input[@position..].first_items(2 * keys_per_turn)) > keys_per_turn
}

// Returns the text that's waiting straight after the key that's being handled, if there's a lot.
fn WaitingInput.take_text(edit self) -> List<TextKey> {
  if not @is_in_text { return [] }
  start = @position
  @position += leading_size(@input[start..])
  leading_keys(@input[start..@position])
}

// Nothing more has come, so an Esc was a key by itself.
fn WaitingInput.end_sequence(edit self) {
  @parser.flush()
  while @parser.next() is not none {}
}

// Gives a few keys at a time, and none after a stop.
pub data PacedInput {}

pub PacedInput is ScreenIo {
  forward size, palette, is_full_screen, hold, release, draw, write, wait_for_resize

  // Ctrl-Z is undo. It only gets this far after a stop, when the view takes no more keys.
  fn suspend(self) -> ScreenIo.suspend { :unavailable }

  fn read(self, max_bytes: Size) -> ScreenIo.read {
    if not tasks.yield_now() { return :canceled }
    if not Backlog.has_input() {
      answer = ScreenIo.read(max_bytes)
      :bytes(bytes) = answer else {
        Backlog.end_sequence()
        return answer
      }

      Backlog.add_input(bytes)
    }

    :bytes(Backlog.next_keys())
  }
}
