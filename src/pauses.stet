// Keeps a run from calling a server that has asked it to wait.
import web { Http }

pub type Server = warehouse | carrier

pub data Pause { status: u16, until: MonotonicTime }

type Waits { by_server: Map<Server, Pause> = Map() }

// The calls of a batch share this, so that one isn't tried again once another has been turned away.
pub shared port Pauses = Waits { of, begin, end_those_due, first_end }
default Pauses = Waits {}

fn Waits.of(self, server: Server) -> Pause? { @by_server.get(server) }

fn Waits.begin(edit self, server: Server, pause: Pause) {
  if @by_server.get(server) is some(earlier) and earlier.until > pause.until { return }
  @by_server[server] = pause
}

// Pauses only end between rounds, so that a round decides who gets the server's first calls.
fn Waits.end_those_due(edit self, now: MonotonicTime) {
  @by_server.retain((_, pause) => pause.until > now)
}

fn Waits.first_end(self) -> MonotonicTime? { @by_server.map((_, pause) => pause.until).min() }

// Passes on each try of a call to this server, unless it's paused.
pub data Polite { server: Server }

pub Polite is Http {
  fn send(self, url: Url, via: web.Route, request: web.Request) -> Http.send {
    claim before Http.send(_, _, _) { last Pauses.of(server) returned none and server == @server }

    // The client gives up at once on this result, where it would sit out a Retry-After.
    turned_away = web.SendResult.not_sent(:not_granted)
    if Pauses.of(@server) is not none { return :ok(turned_away) }

    answer = Http.send(url, via, request)
    :ok(:response(response)) = answer else return answer
    pause = pause_for(response) else return answer
    Pauses.begin(@server, pause)
    :ok(turned_away)
  }

  forward send_listed, send_public, count_try, new_call, read, write, finish, close, socket_headers
  forward accept_socket, run_socket, receive, send_message, unsent_bytes, wait_until_sent
  forward close_socket, wait_to_retry
}

fn pause_for(response: web.Response) -> Pause? {
  if response.status is not 429 | 503 { return none }
  wait = try response.retry_after(Clock.now(), limit: forever)
  if wait > 0s {
    Pause { status: response.status, until: Clock.monotonic() + wait }
  } else {
    none
  }
}
