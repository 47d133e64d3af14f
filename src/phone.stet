// Commands from the owner's phone, which come as `POST /command`.
import error
import net
import queue
import system
import tasks
import server/auth
import server/http { SignedIn }
import server/mailbox
import server/verbs { Verbs }
import ./commands { Command }
import ./secret { Secret }

const max_body_bytes = 4096

// Callers mustn't use up the sockets that the devices need. Beyond this, an idle one is closed.
const max_connections = 100

pub data Phone { address: net.Address, secret: Secret }

// A command goes in, and the lines that answer it come out.
pub shared port Calls = mailbox.Mailbox<Command, Text>

// Carries one item: the reason that the server couldn't start, or none once it's listening.
shared port Started = queue.Queue<error.Error?> { handle }

fn started(take request: queue.Request<error.Error?>) -> queue.Response<error.Error?> {
  Started.handle(request)
}

// Runs `work` once the address is being listened on, and ends the program with its exit code. It
// doesn't return, because a server that's canceled waits for callers who sent half a request.
pub fn Phone.serve_until_exit(self, work: fn() -> u8) -> never {
  with Started = queue.Queue<error.Error?>.new(1) {
    _ = tasks.all(
      () => {
        if queue.pop(started) is :ok(some(problem)) { fail problem }
        tasks.quit(work())
      },
      () => @serve() catch e { _ = queue.try_put(started, e) },
    )
  }

  panic("the work ends the program")
}

fn Phone.serve(self) {
  config = http.Config {
    max_body: max_body_bytes,
    max_connections,
    max_path_bytes: 32_768,  // Any path that fits among the headers gets as far as the secret.
    any_host: http.any_host(),  // The phone may know this machine by any name.
    unlimited_guesses: http.allow_unlimited_guesses(),  // A wrong secret always gets 401.
  }

  with Log = Unheeded {}, net.Signal = Unheeded {} {
    http.serve(
      @address.host,
      @address.port,
      config,
      request => @sign_in(request),
      refuse_stranger,
      router => {
        router.ignore_idempotency_keys()
        router.on_ready(_ => { _ = queue.try_put(started, none) })
        router.write("POST /command", obey)
      },
      order: SecretFirst {},
    )
  }
}

// The server's log would block if nobody read it, and signals are the guard's to act on.
type Unheeded {}

Unheeded is Log {
  fn line(self, _line: LogLine) {}
  fn record(self, _record: system.LogRecord) {}
  fn is_enabled(self, _level: system.LogLevel) -> Bool { false }
}

Unheeded is net.Signal {
  fn wait_for_term(self) -> net.Signal.wait_for_term {
    _ = tasks.sleep(forever)
    :canceled
  }
}

fn Phone.sign_in(self, request: http.SignInRequest) -> auth.SignIn<Text> {
  claim if result is :known(_) { Secret.has_hash returned true }

  auth.by_hash(request.bearer(), hash => {
    if @secret.has_hash(hash) { :found("owner", 0) } else { :unknown }
  })
}

data SecretFirst {}

SecretFirst is http.Order<Text> {
  fn answer(self, edit arrived: http.Arrived<Text>, steps: http.OrderSteps<Text>) -> http.Response {
    arrived.require_caller()
    route = arrived.require_route() catch _ {
      return http.text(404, "Send commands as POST /command.\n")
    }

    arrived.run(steps, route) catch e {
      if e.status >= 500 { fail e }
      no_command()
    }
  }
}

// Gets what was refused before the secret had been seen, and the server's own failures.
fn refuse_stranger(_request: http.Request, failure: error.Error) -> http.Response {
  if failure.status >= 500 and http.refusal_of(failure) is none {
    return http.empty(failure.status)
  }

  http.text(401, "The secret is wrong or missing.\n")
}

fn obey(_: SignedIn<Text>, body: http.Body) -> http.Response {
  // The phone can give only the owner's commands, and a cancel has to name its warning.
  claim before mailbox.call<Command, Text>(_, given, _) {
    given is :status | :cancel_id(_) | :tell(:snooze(_) | :resume | :reset)
  }

  command = parse(body.bytes) else return no_command()

  // The phone may be behind, so a cancel from there has to name its warning.
  if command is :tell(:cancel) {
    return http.text(400, "From your phone, send `cancel ID`, with the id that the warning gave.\n")
  }

  http.text(200, mailbox.call(Calls, command))
}

fn no_command() -> http.Response { http.text(400, "{commands.help}\n") }

fn parse(body: [u8]) -> Command? {
  line = (try body.utf8()).trim()
  command = commands.parse(line)
  if line.has('\n') or command is :help { none } else { command }
}
