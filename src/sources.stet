// Where events come from: the gauges and the barges, which are polled, and the operator.
import error
import io
import settings
import system
import tasks
import web
import ./answers
import ./events { Event, Source }
import ./fleet { Answer }
import ./site { Site }

pub type Feed { source: Source, api: web.Client }

fn Feed.new(take source: Source, address: system.Setting) -> Feed {
  url = settings.parse_url(address)
    else fail error.other("{source.label()} needs an http or https URL")
  Feed { source, api: web.Client { site: web.site(url), timeout: 10s } }
}

pub fn feeds_of(harbour: Site) -> List<Feed> {
  harbour.gauges.map(gauge => Feed.new(:gauge(gauge.name), gauge.url))
    + harbour.barges.map(barge => Feed.new(:barge(barge.name), barge.url))
}

pub fn Feed.poll(self) -> Event {
  @fetch() catch e { Event.no_answer(@source, e.operator_message()) }
}

fn Feed.fetch(self) -> Event {
  match @source {
    :gauge(name) => :reading(name, @api.get_json<answers.FromGauge>("/").reading())
    :barge(name) => :answer(name, @fetch_answer())
  }
}

fn Feed.fetch_answer(self) -> Answer {
  request = web.Request { headers: [("accept", "application/json")], decompress: true }
  response = @api.request("/", request)
  report = response.parse_json<answers.FromBarge>().report() catch e {
    fragment = answers.salvage(response.body) else fail e
    return :faulty(fragment, e.operator_message())
  }

  :sound(report)
}

// Passes on each line of standard input. The keeper carries on without it once it has ended.
pub fn read_commands(send: fn(take Event) -> Bool) {
  io.each_stdin_line(line => {
    if not send(:command(line.utf8_lossy())) { fail error.other("the keeper has stopped") }
  }) catch e {
    if not tasks.is_canceled() { Log.line("keeper: no more commands can be read: {e}") }
  }
}
