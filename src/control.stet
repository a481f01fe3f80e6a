// The socket by which the other commands reach the running keeper. A connection carries one request
// and its answer, each a line of JSON.
import error
import json { Json }
import net
import streams
import system
import tasks
import ./calls { Request }
import ./desk { Answer }
import ./order

// An order grows when it's written again: defaults are filled in, and an escape can take six bytes
// for one.
const max_request_bytes = 8 * order.max_bytes
const request_time = 10s
const answer_time = 30s

// Serves each client in a task of its own, so that a slow one doesn't hold up the others.
pub fn serve(listener: net.Conn) {
  tasks.workers(
    max_tasks: 256,
    () => listener.next_client(),
    client => {
      serve_client(client) catch e { Log.line("a request got no answer: {e}") }
    },
  )
}

fn serve_client(client: net.Conn) {
  request = receive<Request>(client, max_request_bytes, request_time)
  client.add("{json.encode(calls.ask(request))}\n")
}

// If this fails, the keeper may or may not have acted on the request.
pub fn ask(socket: Path, request: Request) -> Answer {
  keeper = tasks.limit_waits(answer_time, () => net.connect_at(socket))
  keeper.add("{json.encode(request)}\n")
  receive<Answer>(keeper, system.no_limit, answer_time)
}

fn receive<T: Json + Owned>(connection: net.Conn, max_bytes: Size, time: Duration) -> T {
  var lines = streams.LineReader.new_fail_fast(max_bytes)
  has_line = tasks.limit_waits(time, () => connection.next_line(edit lines))
  error.check(has_line, "the connection was closed")
  json.decode_strict<T>(lines.line())
}
