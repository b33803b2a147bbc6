// How both servers are called.
import web

// A customer is waiting at the desk, so a call soon gives up and leaves its work for a later run.
pub fn with_retries(take api: web.Client) -> web.Client {
  web.Client { ..api, timeout: 5s, retry: web.Retry { max_attempts: 3 } }
}

// A server acts only once on each key, and repeats its answer after that.
pub fn post_once(api: web.Client, path: Url, key: Str, body: Str) -> web.Response {
  claim before web.Client.request(client, to, request) {
    identical(client, api)
      and to == path
      and request.method == "POST"
      and request.headers == [("idempotency-key", key)]
      and request.body is :json(sent)
      and sent == body
  }

  claim if succeeds {
    last web.Client.request returned response and identical(response, result)
  }

  claim never uses network except [web.Client.request]

  api.request(path, web.Request {
    method: "POST",
    headers: [("idempotency-key", key)],
    body: :json(body),
  })
}
