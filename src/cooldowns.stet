// Keeps a run from calling a server that has asked it to wait.
import web { Http }

pub type Server = warehouse | carrier

// The wait that a server has asked for, with a Retry-After.
pub data Cooldown { status: u16, until: MonotonicTime }

type SharedCooldowns { by_server: Map<Server, Cooldown> = Map() }

// The calls of a batch share this, so that one isn't tried again once another has been turned away.
pub shared port Cooldowns = SharedCooldowns { of, begin, end_those_due, first_end }
default Cooldowns = SharedCooldowns {}

fn SharedCooldowns.of(self, server: Server) -> Cooldown? { @by_server.get(server) }

fn SharedCooldowns.begin(edit self, server: Server, cooldown: Cooldown) {
  if @by_server.get(server) is some(earlier) and earlier.until > cooldown.until { return }
  @by_server[server] = cooldown
}

// Cooldowns only end between rounds, so that a round decides who gets the server's first calls.
fn SharedCooldowns.end_those_due(edit self, now: MonotonicTime) {
  @by_server.retain((_, cooldown) => cooldown.until > now)
}

fn SharedCooldowns.first_end(self) -> MonotonicTime? {
  @by_server.map((_, cooldown) => cooldown.until).min()
}

// Passes on each try of a call to this server, unless that has asked for a wait.
pub data Polite { server: Server }

pub Polite is Http {
  fn send(self, url: Url, via: web.Route, request: web.Request) -> Http.send {
    claim before Http.send(_, _, _) {
      last Cooldowns.of(server) returned none and server == @server
    }

    // The client gives up at once on this result, where it would sit out a Retry-After.
    turned_away = web.SendResult.not_sent(:not_granted)
    if Cooldowns.of(@server) is not none { return :ok(turned_away) }

    answer = Http.send(url, via, request)
    :ok(:response(response)) = answer else return answer
    cooldown = cooldown_for(response) else return answer
    Cooldowns.begin(@server, cooldown)
    :ok(turned_away)
  }

  forward send_listed, send_public, count_try, new_call, read, write, finish, close, socket_headers
  forward accept_socket, run_socket, receive, send_message, unsent_bytes, wait_until_sent
  forward close_socket, wait_to_retry
}

fn cooldown_for(response: web.Response) -> Cooldown? {
  if response.status is not 429 | 503 { return none }
  wait = try response.retry_after(Clock.now(), limit: forever)
  if wait > 0s {
    Cooldown { status: response.status, until: Clock.monotonic() + wait }
  } else {
    none
  }
}
