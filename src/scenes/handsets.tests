// A client that reads only when it's told to. The simulated network holds 32 KB at each end of a
// connection that isn't being read.
import net
import server/scenarios { close, wait }
import /src/main { token_of }

pub type Handset { socket: net.Conn, pub readonly heard: List<u8> = [] }

pub fn Handset.new(name: Str) -> Handset {
  close(name)
  handset = Handset { socket: net.connect("127.0.0.1", 8090) }
  handset.send("HELLO {token_of(name)}\n")
  wait(100ms)
  handset
}

pub fn Handset.send(self, lines: Str) { expect Net.write(@socket, lines) is :sent }

pub fn Handset.read(edit self, max_bytes: Int) {
  goal = @heard.size + max_bytes
  while Net.read_some(@socket, edit @heard, goal - @heard.size) is :ok(count) and count > 0 {}
}

pub fn Handset.has_heard(self, notice: Str) -> Bool { @heard.contains("\n{notice}") }

// It asks for more than the network can hold and reads none of it, which holds up a shutdown.
pub fn Handset.jam(self) { @send("?\n".repeat(9_000)) }
