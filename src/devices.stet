// The meter, the floor sensors, the valve and the receiver of alerts. Each is one HTTP address.
import json { Json }
import web
import ./flow { Rate }

// Why a device gave no usable answer.
pub type Fault = too_slow | unreachable | status(u16) | garbled

pub fn Fault.describe(self) -> Text {
  match self {
    :too_slow => "it took too long"
    :unreachable => "it can't be reached"
    :status(code) => "it answered with status {code}"
    :garbled => "its answer can't be understood"
  }
}

// Neither has a default, so an answer that leaves out its value can't pass for "no flow" or "dry".
data MeterAnswer is Json { liters_per_minute: F64 }
data FloorAnswer is Json { wet: Bool }

pub type Device { api: web.Client }

// Each call is tried once, and given up after `timeout`.
pub fn Device.new(address: Url, timeout: Duration) -> Device {
  // A small device may serve one connection at a time, so one that was kept open between readings
  // would shut out the valve's.
  network = web.Network { reuse: :never }
  Device { api: web.Client { site: web.site(address), timeout, network } }
}

pub fn Device.rate(self) -> Rate {
  // A meter may send -1 or "NaN" for an error of its own.
  Rate.of(@read<MeterAnswer>().liters_per_minute) else fail Fault.garbled
}

pub fn Device.is_wet(self) -> Bool { @read<FloorAnswer>().wet }

// Succeeding means that the valve accepted the request, and not that it closed.
pub fn Device.close(self) { @post(`{"state":"closed"}`) }

// Fails unless it's answered with a 2xx.
pub fn Device.post(self, body: json.Whole) {
  _ = @call(web.Request { method: "POST", body: :json(body), status_only: true })
}

fn Device.read<T: Json + Owned>(self) -> T {
  response = @call(web.Request { headers: [("cache-control", "no-cache")] })
  response.parse_json<T>() catch _ { fail Fault.garbled }
}

fn Device.call(self, request: web.Request) -> web.Response {
  match take @api.send("/", request) {
    :response(response) => if response.ok() { response } else { fail Fault.status(response.status) }
    :timed_out | :not_sent(:timed_out) | :canceled(_) => fail Fault.too_slow
    :truncated(_, :timed_out | :stalled | :out_of_time) => fail Fault.too_slow
    :not_sent(_) | :invalid(_) | :lost(_) => fail Fault.unreachable
    :too_large(_, _) | :truncated(_, _) => fail Fault.garbled
  }
}
