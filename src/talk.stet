// Handles one connection. A write gets its reply only once it's on disk.
import error
import net
import server/auth_throttle
import server/config
import server/listener
import server/rules
import server/saved_state
import server/store
import ./fitting
import ./history
import ./inspection
import ./intervals
import ./protocol { Request }
import ./rejection { Rejection }
import ./replies
import ./state { database, State, Strike }
import ./work

const max_line_size = 4_096

pub const options: listener.Options = listener.Options {
  idle_timeout: 30m,
  request_read_timeout: 30s,
  shutdown_timeout: 4s,
  memory_per_connection: 1 << 20,  // A report holds all of a piano's readings.
}

pub fn handle_connection(edit connection: listener.Connection, tokens: config.Tokens) {
  // Nothing is read or written for a client whose token wasn't accepted.
  claim before respond(_) { auth_throttle.verify_token_text returned :valid(_) }
  claim never uses saved_state.Store except [respond]

  if not sign_in(edit connection, tokens) { return }
  loop {
    connection.mark_idle()  // A shutdown doesn't wait for a connection that is between requests.
    line = connection.read_line(max_line_size)
    reply = respond(protocol.parse(line)) catch e {
      match e {
        // The client may be speaking some other protocol, so the connection ends here.
        Rejection(:unknown_command) => return connection.send("ERR unknown_command\n")
        Rejection(reason) => "ERR {reason.name}"
        error.Error(failure) => {
          Log.line("the store failed: {failure}")
          "ERR try_again"
        }
      }
    }

    connection.send("{reply}\n")
  }
}

// Whoever can record a retuning can clear a slipping string, so every client needs a token.
fn sign_in(edit connection: listener.Connection, tokens: config.Tokens) -> Bool {
  connection.mark_idle()
  outcome = match protocol.parse_token(connection.read_line(max_line_size)) {
    some(token) => auth_throttle.verify_token_text(connection.socket, token, tokens)
    none => :invalid
  }

  connection.send(match outcome {
    :valid(_) => "OK\n"
    :invalid => "ERR not_signed_in\n"
    :try_later => "ERR try_again\n"
  })

  outcome is :valid(_)
}

fn respond(request: Request) -> Text {
  // What's stored is what was asked for, and a strike's measurement is that of its own peaks.
  claim before State.add_piano(_, serial, strings) {
    request is :piano(asked, listed) and asked == serial and listed == strings
  }

  claim before State.retune(_, serial, scope, at, _) {
    request is :retune(asked, time, named) and asked == serial and time == at and named == scope
  }

  claim before State.add_strike(_, serial, string, at, strike, _) {
    request is :strike(asked, struck, time, peaks)
      and asked == serial
      and struck == string
      and time == at
      and identical(peaks, strike.peaks)
      and strike.measurement == fitting.measure(string.note, peaks)
      and not strike.is_withdrawn
  }

  claim before State.withdraw(_, serial, string, at) {
    request is :withdraw(asked, struck, time)
      and asked == serial
      and struck == string
      and time == at
  }

  // No write is skipped. The claim on a strike's reply, below, says that of a strike.
  claim if succeeds and request is :piano(..) { State.add_piano returned _ }
  claim if succeeds and request is :withdraw(..) { State.withdraw returned _ }
  claim if succeeds and request is :retune(..) { State.retune returned _ }

  // A write is only confirmed once the store has confirmed it.
  claim if succeeds and request is :piano(..) | :strike(..) | :withdraw(..) | :retune(..) {
    saved_state.Database.change returned _
  }

  // A strike's reply describes what's on record, so a repeat gets the same one.
  claim if succeeds and request is :strike(_, string, _, _) {
    any State.add_strike(_, _, _, _, _, _) returned recorded {
      result == replies.strike(string.note, recorded)
    }
  }

  // The report that's sent is the one for the piano that was named.
  claim if succeeds and request is :report(serial) {
    any inspection.report_on(_, asked) returned found {
      asked == serial and result == replies.report(found)
    }
  }

  // So is the work list, and asking for it stores nothing.
  claim if succeeds and request is :work(serial) {
    any work.list_on(_, asked) returned list {
      asked == serial and result == replies.work_list(list)
    }
  }

  claim if request is :work(_) { saved_state.Database.change never called }

  // The same goes for a history.
  claim if succeeds and request is :history(serial, string) {
    any history.entries_of(_, asked, struck) returned entries {
      asked == serial
        and struck == string
        and result == replies.string_history(string.note, entries)
    }
  }

  claim if request is :history(..) { saved_state.Database.change never called }

  match request {
    :piano(serial, strings) => {
      database.change(rules.no_caller(), (state, _) => state.add_piano(serial, strings))
      "OK strings={strings.size}"
    }
    :strike(serial, string, at, peaks) => {
      // The fit is made outside the change, so that other rigs' writes don't wait for it.
      strike = Strike { peaks, measurement: fitting.measure(string.note, peaks) }
      recorded = database.change(
        rules.no_caller(),
        (state, tx) => state.add_strike(serial, string, at, strike, tx.now),
      )
      replies.strike(string.note, recorded)
    }
    :withdraw(serial, string, at) => {
      database.change(rules.no_caller(), (state, _) => state.withdraw(serial, string, at))
      "OK"
    }
    :retune(serial, at, scope) => {
      database.change(rules.no_caller(), (state, tx) => state.retune(serial, scope, at, tx.now))
      "OK"
    }
    :report(serial) => {
      report = store.read_state(database.state(), state => inspection.report_on(state, serial))
      replies.report(report)
    }
    :work(serial) => {
      list = store.read_state(database.state(), state => work.list_on(state, serial))
      replies.work_list(list)
    }
    :beats(serial) => {
      predicted =
        store.read_state(database.state(), state => intervals.predict(state.tracks_of(serial)))
      replies.beats(predicted)
    }
    :history(serial, string) => {
      entries =
        store.read_state(database.state(), state => history.entries_of(state, serial, string))
      replies.string_history(string.note, entries)
    }
  }
}

pub fn send_goodbye(socket: net.Conn, reason: listener.EndReason) {
  match reason {
    :full => _ = Net.write(socket, "ERR try_again\n")
    :too_long => _ = Net.write(socket, "ERR line_too_long\n")
    :draining | :idle | :stopped(_) | :closed | :aborted => {}
  }
}
