// The solvers' logs and the worker's own, on their way to standard error. They wait here while
// that's full, so that neither a solver nor the worker is blocked by it.
import exec
import net
import tasks
import unix

// This keeps a runaway solver from using up the worker's memory while nobody reads its log.
const max_unsent_bytes = 16 << 20

// A pipe takes all of a write that's no larger than this, or none of it.
const atomic_write_bytes = 4096

pub type LogQueue { stream: net.ConnId?, unsent: List<u8> = [], dropped_bytes: Int = 0 }

pub fn LogQueue.new() -> LogQueue {
  LogQueue { stream: if Exec.standard_stream(:error) is :ok(stream) { stream } else { none } }
}

// Once the queue overflows, it takes nothing until it's empty, so that the log has a single gap.
pub fn LogQueue.add(edit self, bytes: [u8]) {
  if @stream is none {
    // The stream couldn't be opened, or has failed. A plain write may block, but may also work.
    _ = Stderr.write(bytes)
  } else if @dropped_bytes > 0 or @unsent.size + bytes.size > max_unsent_bytes {
    @dropped_bytes += bytes.size
  } else {
    @unsent.extend(bytes)
  }
}

pub fn LogQueue.send_line(edit self, line: LogLine) {
  @add("{line}\n")
  @send_some()
}

// Sends as much as there's room for, without waiting.
pub fn LogQueue.send_some(edit self) {
  stream = @stream else return
  var sent = 0
  while sent < @unsent.size {
    :sent(count) = Net.write_some(stream, next_piece(@unsent[sent..])) else {
      self = LogQueue { stream: none }
      return
    }

    if count == 0 { break }
    sent += count
  }

  @unsent.remove_range(0, sent)
  if @unsent.is_empty() and @dropped_bytes > 0 {
    @unsent.extend("\nrecheck: {@dropped_bytes} bytes of log were dropped\n")
    @dropped_bytes = 0
  }
}

// Ends with a whole line if it can, since a reply may be the next thing in the same pipe.
fn next_piece(unsent: [u8]) -> [u8] {
  piece = unsent.first_items(atomic_write_bytes)
  if piece.find_last('\n') is some(end) { piece[..end + 1] } else { piece }
}

// With nothing to send, this waits until it's canceled.
pub fn LogQueue.wait_for_room(self) {
  if @stream is some(stream) and not @unsent.is_empty() {
    _ = Net.wait_for_any([], [stream])
  } else {
    _ = tasks.sleep(forever)
  }
}

pub fn LogQueue.send_all(edit self) {
  while not @unsent.is_empty() {
    @wait_for_room()
    @send_some()
  }
}
