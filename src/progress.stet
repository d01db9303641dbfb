// Lines of progress, on standard error. A task of their own writes them, so a reader that has
// stopped, such as a pager, holds nothing else up.
import exec { Exec }
import io
import net { Net }
import queue { Queue }
import tasks
import unix { Stderr }

// How long the lines that are left may take, once the work is over. The report says it all again.
const time_for_last_lines = 2s

// Runs `work`, and gives it a function that prints a line and never waits.
pub fn print_during<R: Owned>(work: fn(concurrent fn(Str)) -> R) -> R {
  Queue<Text>.new(Size.largest()).with_handle(
    lines => tasks.cancel_when(
      () => {
        result = work(line => _ = queue.try_put(lines, line))
        queue.close(lines)
        _ = tasks.sleep(time_for_last_lines)  // Writing the last line cuts this short.
        result
      },
      () => {
        stream = Exec.standard_stream(:error)
        while queue.pop(lines) is :ok(line) { print(stream, line) }
      },
    )
  )
}

// If a line can't be written, the work goes on without it.
pub fn print(stream: Exec.standard_stream, line: Str) {
  // A print that blocks is the last resort.
  claim if stream is :ok(_) { Stderr.write never called }

  match stream {
    :ok(connection) => _ = Net.write(connection, "{line}\n")
    :failed(_) => io.print_error(line)
  }
}
