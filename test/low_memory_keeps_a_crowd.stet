// Checks that nothing a crowd of benches does can cost one its handles, when memory is short.
import tasks
import ./fill
import ./harness { request, share_sum, start_small_server }

// Each way in which a bench can make the server take memory, and how many replies it's owed.
table Load     | replies: Int {
  new_handles  | 20
  estimates    | 20
  certificates | 200
  simulations  | 8
  costly_lines | 3
  bad_lines    | 2000
  long_line    | 1
}

fn Load.lines(self, handle: Int) -> Text {
  match self {
    :new_handles => request(0, "add", "'left':{handle},'right':{handle}").repeat(@replies)
    :estimates => request(0, "estimate", "'handle':{handle}").repeat(@replies)
    :certificates => request(0, "certify", "'handle':{handle}").repeat(@replies)
    :simulations => List
      .filled_by(@replies, id => request(id, "simulate", "'handle':{handle},'trials':19999"))
      .join("")
    :costly_lines => request(0, "exp", "'handle':{"[".repeat(2000)}{"]".repeat(2000)}")
      + request(0, "average", "'readings':[{"1,".repeat(2000)}2],'unit':'1'")
      + request(0, "x".repeat(4000), "'handle':0")
    :bad_lines => "{"x".repeat(40)}\n".repeat(@replies)
    :long_line => " ".repeat(100_000) + "\n"
  }
}

// A whole crowd sends each load at once, stops inside the next line, and pauses before it reads.
// The benches with the most to lose go on working meanwhile.
fn check_every_load(benches: Int, is_full: Bool) {
  (server, port) = start_small_server()
  var crowd = share_sum(port, 8, benches), fillers = fill.until_a_newcomer_is_refused(port)
  if not is_full { _ = fillers.remove(0) }

  for load in Load.all {
    for edit bench in crowd {
      bench.client.send_text(load.lines(bench.handle) + " ".repeat(4000))
    }

    for _ in 0..15 {
      for edit filler in fillers { filler.check_intact() }
      _ = tasks.sleep(100ms)
    }

    for edit bench in crowd {
      for _ in 0..load.replies { _ = bench.client.receive_any() }
      bench.check_intact()
    }
  }

  harness.stop_server(server)
}

fn main() {
  check_every_load(600, is_full: true)
  check_every_load(300, is_full: false)
}
