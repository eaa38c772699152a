// Handles one connection. A change gets its reply only once it's safely on disk.
import error
import net
import server/listener
import server/rules
import ./lab
import ./protocol
import ./rejection { Rejection }
import ./state { database }

pub const options: listener.Options = listener.Options {
  idle_timeout: 5m,
  request_read_timeout: 2m,
  shutdown_timeout: 4s,
}

pub fn handle_connection(edit connection: listener.Connection) {
  loop {
    connection.mark_idle()  // A shutdown doesn't wait for a connection that is between requests.
    answer_lab(edit connection) catch e {
      match e {
        Rejection(reason) => {
          connection.send("ERR {reason.name}\n")
          if reason.ends_connection() { return }
        }
        error.Error(failure) => {
          Log.line("can't save a change: {failure}")
          connection.send("ERR down\n")
        }
        listener.EndReason(reason) => fail reason
      }
    }
  }
}

fn answer_lab(edit connection: listener.Connection) {
  match protocol.read_lab_request(edit connection) {
    :record(manifest) => {
      database.change(rules.no_caller(), (state, _) => lab.record(edit state, manifest))
      connection.send("OK\n")
    }
  }
}

pub fn send_goodbye(socket: net.Conn, reason: listener.EndReason) {
  match reason {
    :full => _ = Net.write(socket, "ERR busy\n")
    :too_long => _ = Net.write(socket, "ERR bad\n")
    :draining | :idle | :stopped(_) | :closed | :aborted => {}
  }
}
