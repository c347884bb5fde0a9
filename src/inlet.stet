// A track's two UDP sockets. Senders put RTCP either on the port after RTP's (RFC 3550) or on the
// same one (RFC 5761), so both sockets take both kinds. Nothing is ever sent from them.
import net
import tasks

const max_datagram_size = 65_535

// A batch is limited so that a flood can't hold up the other tracks. But it's larger than a
// socket's buffer, which also charges for each datagram's overhead, so it takes all that was
// waiting.
const max_batch_bytes = 4 << 20
const datagram_overhead = 512

pub type Inlet { media: net.Socket, control: net.Socket }

pub data SocketFailed {}

SocketFailed is Shown {
  fn text(self) -> LogLine { "a socket failed" }
}

pub fn open(host: Host, port: Int) -> Inlet {
  require 0 < port < 65_535

  Inlet {
    media: net.listen_udp(host, net.Port(port)),
    control: net.listen_udp(host, net.Port(port + 1)),
  }
}

fn next_datagram(socket: net.Socket) -> List<u8>? {
  var bytes = List<u8>()
  if Udp.receive(socket, edit bytes, max_datagram_size) is :ok(_, _) { bytes } else { none }
}

// Waits up to `limit` for a datagram at either socket, and passes on what it gets.
pub fn Inlet.wait(self, limit: Duration, handle: fn([u8])) {
  (media, control) = tasks.limit_waits(limit, () => {
    tasks.race(() => next_datagram(@media), () => next_datagram(@control))
  })

  if media is some(bytes) { handle(bytes) }
  if control is some(bytes) { handle(bytes) }
}

// Passes on every datagram that has already arrived.
pub fn Inlet.drain(self, handle: fn([u8])) fails SocketFailed {
  drain_socket(@media, handle)
  drain_socket(@control, handle)
}

fn drain_socket(socket: net.Socket, handle: fn([u8])) fails SocketFailed {
  var bytes = List<u8>(), taken = 0
  while taken < max_batch_bytes {
    bytes.clear()
    match Udp.receive_now(socket, edit bytes, max_datagram_size) {
      :ok(_, _) => handle(bytes)
      :empty => return
      :refused | :closed => fail SocketFailed {}
    }

    taken += bytes.size + datagram_overhead
  }
}
