// Receives hosts' datagrams, and acknowledges each one once it's on disk.
import net
import settings
import tasks
import server/rules
import server/saved_state
import ./datagram
import ./register { database, Receipt, Register }
import ./report { Name, Number, Part }

// Larger than any report may be, so that one that's too large gets a refusal and not silence.
const max_receive_size = 65_535

// While this many datagrams wait for the disk, others queue in the socket, and then are dropped.
const max_in_progress = 1_024

data Arrival { sender: net.Peer, bytes: List<u8> }

// The secret as the operator gave it, which is what hosts' keys are made from. A setting's text
// won't do, since it has an escape for each byte that isn't UTF-8, and for each character that
// looks like such an escape. That text would pass for UTF-8, have the wrong size and give other
// keys.
pub fn secret_bytes(fleet_secret: settings.Secret) -> List<u8> {
  fleet_secret.expose().exact_bytes()
}

// Returns when it's canceled, or if the socket fails.
pub fn serve(socket: net.Socket, fleet_secret: settings.Secret) {
  tasks.workers<Arrival>(
    max_tasks: max_in_progress,
    limits: tasks.request_limits,
    () => next_arrival(socket),
    arrival => handle_arrival(socket, arrival, fleet_secret),
  )
}

fn next_arrival(socket: net.Socket) -> tasks.Next<Arrival> {
  var bytes = List<u8>()
  match Udp.receive(socket, edit bytes, max_receive_size) {
    :ok(_, sender) => :ok(Arrival { sender, bytes })
    :refused | :timed_out => :not_yet
    :closed | :canceled | :malformed => :done
  }
}

fn handle_arrival(socket: net.Socket, arrival: Arrival, fleet_secret: settings.Secret) {
  // **A sender's address can be forged.** So a datagram that isn't signed gets no reply, and one
  // that is gets a single reply that's shorter than it.
  claim before Udp.reply(_, to, sent) {
    datagram.open(arrival.bytes, fleet_secret.expose().exact_bytes()) is not none
      and to == arrival.sender
      and sent.size < arrival.bytes.size
  }

  claim Udp.reply.calls.size <= 1

  // A host that signs correctly is never left to resend forever.
  claim after datagram.open(_, _) returned some(_) { Udp.reply called }

  signed = datagram.open(arrival.bytes, secret_bytes(fleet_secret)) else return
  reply = match Name.of(signed.host) {
    some(host) => save(host, signed.number, signed.part)
    none => "refused {signed.host} {signed.number} bad-name"
  }

  // If the reply is lost, the host sends its datagram again.
  _ = Udp.reply(socket, arrival.sender, "{reply}\n")
}

// Returns the reply.
fn save(host: Name, number: Number, part: Part?) -> Text {
  claim result.size < 70 + host.size

  // A part is acknowledged only once the store has said that it's on disk.
  claim if result.starts_with("saved") {
    any saved_state.Database<Register>.change<Receipt>(_, _, _) returned kept { kept is :saved(_) }
  }

  // The same goes for a refusal, and the gap or the conflict that it leaves.
  claim if result.starts_with("refused") {
    saved_state.Database<Register>.change<Receipt>(_, _, _) returned _
  }

  subject = "{host} {number}"
  receipt: Receipt = database.change(
    rules.no_caller(),
    (register, tx) => register.receive(host, number, part, tx.now),
  ) catch e {
    Log.line("can't save report {number} from {host}: {e}")
    return "try-later {subject}"
  }

  match receipt {
    :saved(position) => "saved {subject} {position}"
    :refused(why, highest) => "refused {subject} {why.word} highest {highest}"
    :too_many_hosts => "refused {subject} too-many-hosts"
  }
}
