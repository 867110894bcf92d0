// Handles one connection: it reads each frame, and sends the reply.
import net
import tasks
import server/listener
import ./modbus
import ./state

pub const options: listener.Options = listener.Options {
  files_per_connection: 0,
  idle_timeout: 60s,
  shutdown_timeout: 4s,
  limits: tasks.Limits { cpu: :per_slice(10s), memory: 1 << 20 },
}

pub fn handle_connection(edit connection: listener.Connection) {
  loop {
    connection.mark_idle()  // A shutdown doesn't wait for a connection that is between requests.

    // A bad header closes the connection, since the client may be speaking some other protocol.
    header = modbus.parse_header(connection.read_exact(modbus.header_size)) else return
    body = connection.read_exact(header.body_size)
    connection.send(header.frame_reply(state.answer(body)))
  }
}

// A Modbus server only ever speaks in reply, so it has no way to say why it's closing.
pub fn send_goodbye(_socket: net.Conn, _reason: listener.EndReason) {}
