// How the warehouse and the carrier are called.
import backoff
import error
import web
import ./cooldowns { Cooldowns, Server }

const max_attempts = 3

// Every call is a GET, a PUT or a DELETE that names its subject, so any of them can be repeated.
pub fn with_retries(api: web.Client) -> web.Client {
  web.Client { ..api, retry: web.Retry { max_attempts, statuses: [429, 500, 502, 503, 504] } }
}

// Reads a reply that may take until `time_limit` to arrive, so long as it doesn't fall silent.
pub fn download(
  api: web.Client,
  path: Url,
  call: web.Request,
  time_limit: Duration,
) -> web.Response {
  // The client only tries again until the reply has begun.
  var retries = backoff.Backoff(max_attempts)
  loop {
    reply = api.open(path, call, time_limit) catch sent { return sent.require_success(call) }
    return read_whole(reply) catch sent {
      if sent is :truncated(_, why) and why is not :out_of_time and retries.wait() { continue }
      sent.require_success(call)
    }
  }
}

fn read_whole(take reply: web.Call) -> web.Response {
  var body = List<u8>(), piece = List<u8>()
  while reply.next(edit piece) { body.extend(piece) }
  web.Response { ..reply.response, body }
}

// Succeeds only once the call is done. A 202 says that it's yet to be.
pub fn complete(api: web.Client, path: Url, call: web.Request) {
  response = api.request(path, call)
  if response.status == 202 { fail error.other("it has been accepted, but isn't done yet") }
}

pub fn delete(api: web.Client, path: Url) {
  claim before web.Client.request(_, sent_to, call) { sent_to == path and call.method == "DELETE" }
  claim if succeeds {
    last web.Client.request returned response and response.status != 202
  }

  complete(api, path, web.Request { method: "DELETE" })
}

// - `refused`: the server said no, or asking again in this run would do no good.
// - `failed`: it answered with an error that may pass, or with something unreadable.
// - `silent`: it didn't answer.
// - `busy`: it's taking no more calls for now.
pub type Cause = refused | failed | silent | busy

pub data Trouble { cause: Cause, message: Text }

pub fn cause_of(failure: error.Error) -> Cause {
  match failure.code.to_int() {
    some(408) => :failed
    some(429) => :busy
    some(400..=499) => :refused
    none if failure.cause is :down | :gone | :timed_out | :unknown => :silent
    else => :failed
  }
}

// `action` completes "can't …".
pub fn trouble(server: Server, action: Str, failure: error.Error) -> Trouble {
  cause = cause_of(failure)
  if cause is not :refused and Cooldowns.of(server) is some(cooldown) {
    message =
      "can't {action}: the {server.name} is busy, and has asked for a wait: {cooldown.status}"
    return Trouble { cause: :busy, message }
  }

  Trouble { cause, message: "can't {action}: {failure.operator_message()}" }
}
