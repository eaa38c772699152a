// Handles one connection. A change gets its reply only once it's safely on disk.
import cores
import error
import net
import server/auth_throttle
import server/config
import server/listener
import server/rules
import ./agents
import ./background
import ./blocks { Block }
import ./lab
import ./manifest { Name }
import ./protocol
import ./rejection { Rejection }
import ./repair { Job }
import ./reports
import ./scrubber
import ./state { database, State }

pub const options: listener.Options = listener.Options {
  idle_timeout: 5m,
  request_read_timeout: 2m,
  shutdown_timeout: 4s,
}

// The token with this name is the lab's. Every other token belongs to the drive that it names.
const lab_name = "lab"

pub fn handle_connection(
  edit connection: listener.Connection,
  tokens: config.Tokens,
  scrub_every: Duration?,
) {
  caller = sign_in(edit connection, tokens) catch Rejection(reason) {
    return connection.send("ERR {reason.name}\n")
  }

  connection.send("OK {caller}\n")
  loop {
    connection.mark_idle()  // A shutdown doesn't wait for a connection that is between requests.
    answer(edit connection, caller, scrub_every) catch e {
      match e {
        Rejection(reason) => {
          connection.send("ERR {reason.name}\n")
          if reason.ends_connection() { return }
        }
        error.Error(failure) => {
          Log.line("can't save a change: {failure}")
          connection.send("ERR down\n")
        }
        listener.EndReason(reason) => fail reason
      }
    }
  }
}

fn sign_in(edit connection: listener.Connection, tokens: config.Tokens) -> Name {
  connection.mark_idle()
  token = protocol.read_token(edit connection)
  match auth_throttle.verify_token_text(connection.socket, token, tokens) {
    :valid(name) => Name.of(name) else panic("main has checked the tokens' names")
    :invalid | :try_later => fail Rejection.denied
  }
}

type Reply = done | listing(List<Text>) | block(Block)

fn answer(edit connection: listener.Connection, caller: Name, scrub_every: Duration?) {
  reply = if caller == lab_name {
    answer_lab(protocol.read_lab_request(edit connection), scrub_every)
  } else {
    answer_agent(caller, protocol.read_agent_request(edit connection))
  }

  match reply {
    :done => connection.send("OK\n")
    :listing(lines) => connection.send("OK {lines.size}\n" + lines.map(line => "{line}\n").join(""))
    :block(block) => {
      connection.send("OK {block.bytes.value.size}\n")
      connection.send(block.bytes.value)
    }
  }
}

fn answer_lab(request: protocol.LabRequest, scrub_every: Duration?) -> Reply {
  match request {
    :record(manifest, homes) => confirm(state => lab.record(edit state, manifest, homes))
    :forget(grid) => confirm(state => lab.forget(edit state, grid))
    :retire(drive, successor) => confirm(state => lab.retire(edit state, drive, successor))
    :drives => :listing(reports.drives(database.state()))
    :status(grid) => :listing(reports.status(database.state(), grid))
    :scrub(grid) => confirm(state => scrubber.request(edit state, grid))
    :scrubs => :listing(reports.scrubs(database.state(), scrub_every, Clock.now()))
    :findings(grid) => :listing(reports.findings(database.state(), grid))
    :grids => long_listing(reports.grids)
    :kept => long_listing(reports.kept)
  }
}

// The report may look at every grid, so other connections take turns with it.
fn long_listing(report: pure fn(State) -> List<Text> uses nothing) -> Reply {
  state = database.state()
  :listing(cores.compute(() => report(state)) else fail listener.EndReason.aborted)
}

fn answer_agent(drive: Name, request: protocol.AgentRequest) -> Reply {
  match request {
    :inventory(room, blocks) =>
      confirm(state => agents.take_inventory(edit state, drive, room, blocks))
    :poll => :listing(change(state => agents.poll(edit state, drive)).map(job => job_line(job)))
    :send(block) => {
      // The change has to succeed either way, so that damage is remembered.
      is_sound = change(state => agents.receive(edit state, drive, block))
      background.wait_for_scrub(block.id)
      if is_sound { :done } else { fail Rejection.checksum }
    }
    :damaged(id) => confirm(state => agents.report_damage(edit state, drive, id))
    :collect(id) => :block(change(state => agents.release(edit state, drive, id)))
    :stored(id) => confirm(state => agents.confirm_stored(edit state, drive, id))
  }
}

fn job_line(job: Job) -> Text {
  match job {
    :read(id) => "SEND {id.name()}"
    :collect(id) => "TAKE {id.name()}"
  }
}

// Runs `apply` on a draft of the State, and waits until its edits are on disk. If it fails, they're
// discarded.
fn change<T: Copy + Owned>(apply: pure fn(edit State) -> T fails Rejection uses nothing) -> T {
  database.change(rules.no_caller(), (state, _) => apply(edit state))
}

// If the change lets a scrub start or end, it has done so by the reply.
fn confirm(apply: pure fn(edit State) fails Rejection uses nothing) -> Reply {
  now = Clock.now()
  change(state => {
    apply(edit state)
    scrubber.advance(edit state, now)
  })

  :done
}

pub fn send_goodbye(socket: net.Conn, reason: listener.EndReason) {
  match reason {
    :full => _ = Net.write(socket, "ERR busy\n")
    :too_long => _ = Net.write(socket, "ERR bad\n")
    :draining | :idle | :stopped(_) | :closed | :aborted => {}
  }
}
