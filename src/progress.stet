// Lines of progress, on standard error. A task of their own writes them, so a reader that has
// stopped, such as a pager, holds nothing else up.
import exec { Exec }
import io
import net { Net }
import queue { Queue }
import tasks
import unix { Stderr }

// How long the lines that are left may take, once the work is over. The report says it all again.
const time_for_last_lines = 2s

// The lines that are still to be written.
pub shared port Backlog = Queue<Text> { handle }

pub fn empty_backlog() -> Queue<Text> { Queue<Text>.new(Size.largest()) }

fn backlog(take request: queue.Request<Text>) -> queue.Response<Text> { Backlog.handle(request) }

// Adds a line for `print_during` to write, and never waits.
pub fn say(line: Str) { _ = queue.try_put(backlog, line) }

// Runs `work`, and writes what it says meanwhile.
pub fn print_during<R: Owned>(work: fn() -> R) -> R {
  tasks.cancel_when(
    () => {
      result = work()
      queue.close(backlog)
      _ = tasks.sleep(time_for_last_lines)  // Writing the last line cuts this short.
      result
    },
    () => {
      stream = Exec.standard_stream(:error)
      while queue.pop(backlog) is :ok(line) { print(stream, line) }
    },
  )
}

// If a line can't be written, the work goes on without it.
pub fn print(stream: Exec.standard_stream, line: Str) {
  // A print that blocks is the last resort.
  claim if stream is :ok(_) { Stderr.write never called }

  match stream {
    :ok(connection) => _ = Net.write(connection, "{line}\n")
    :failed(_) => io.print_error(line)
  }
}
