// How the warehouse and the carrier are called.
import web

// Every call is a GET, a PUT or a DELETE that names its subject, so any of them can be repeated.
pub fn with_retries(api: web.Client) -> web.Client {
  web.Client { ..api, retry: web.Retry { max_attempts: 3, statuses: [429, 500, 502, 503, 504] } }
}
