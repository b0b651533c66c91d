// Stands between term_ui and the terminal, so that one that's taking no output can't keep the
// program from hearing that it has been stopped. By itself, term_ui waits for its last output to be
// taken before it returns.

pub shared port Unsent = UnsentBytes { add, take_all }

default Unsent = UnsentBytes {}

type UnsentBytes { bytes: List<u8> = [] }

fn UnsentBytes.add(edit self, bytes: [u8]) { @bytes.extend(bytes) }

fn UnsentBytes.take_all(edit self) -> List<u8> { replace(edit @bytes, []) }

// Waits for the terminal only until a stop, and holds on to what that hasn't taken. So follow it
// with `finish`.
pub data HeldOutput {}

pub HeldOutput is Stdout {
  fn write(self, data: [u8]) { Unsent.add(data) }

  fn flush(self) -> Stdout.flush { :done }

  fn write_unbuffered(self, data: [u8], _more_ms: Int) -> Stdout.write_unbuffered {
    output = Unsent.take_all() + data
    match Stdout.write_unbuffered(output, 0) {
      :done | :failed(_) => {}
      :torn(count) => Unsent.add(output[count..])
      :canceled | :timed_out | :malformed => Unsent.add(output)
    }

    :done
  }
}

// Blocks the whole program until the terminal has taken the output that's held.
pub fn finish() { Stdout.write(Unsent.take_all()) }
