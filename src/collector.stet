// Receives the loggers' batches over UDP. Every datagram, in either direction, is the hex of an
// HMAC-SHA-256, a space and the body that it signs.
import codec
import error
import keys { Key, Keys }
import net
import tasks
import server/rules
import server/saved_state
import ./batches { Refusal }
import ./state { database }

const max_datagram_size = 65_507
const max_batches_at_once = 64  // Others wait in the socket's buffer, or are lost and sent again.

// A reply names its batch by this many bytes of the batch's signature, so an old acknowledgment
// can't be played back to make a logger forget a new batch.
const batch_id_size = 8

data Datagram { sender: net.Peer, bytes: List<u8> }

// Returns when it's canceled, or if the socket fails.
pub fn serve(socket: net.Socket, key: Key) {
  tasks.workers<Datagram>(
    max_tasks: max_batches_at_once,
    limits: tasks.request_limits,
    () => next_datagram(socket),
    datagram => handle_datagram(socket, key, datagram) catch e {
      Log.line("can't check a batch's signature: {e}")
    },
  )
}

fn next_datagram(socket: net.Socket) -> tasks.Next<Datagram> {
  var bytes = List<u8>()
  match Udp.receive(socket, edit bytes, max_datagram_size) {
    :ok(_, sender) => :ok(Datagram { sender, bytes })
    :refused | :timed_out => :not_yet
    :closed | :canceled | :malformed => :done
  }
}

fn handle_datagram(socket: net.Socket, key: Key, datagram: Datagram) {
  // Only a body that's signed with the loggers' key is stored.
  claim before store_batch(stored) { keys.verify(key, stored, _) returned some(_) }

  // Only someone who sends such a body gets any reply.
  claim before Udp.reply(_, _, _) { keys.verify(key, _, _) returned some(_) }

  // A sender's address can be forged, so anything that isn't a signed batch gets no reply. That
  // includes one of this server's own replies, or two servers could answer each other forever.
  (hex, rest) = datagram.bytes.cut(' ')
  body = rest else return
  signature = codec.from_hex(hex) else return
  if not body.starts_with("BATCH ") or keys.verify(key, body, signature) is none { return }

  reply = answer(codec.hex(signature[..batch_id_size]), body)
  :ok(reply_signature) = Keys.sign(key, reply) else return Log.line("can't sign a reply")

  // If this is lost, the logger sends its batch again.
  _ = Udp.reply(socket, datagram.sender, "{codec.hex(reply_signature)} {reply}")
}

fn answer(batch_id: Str, body: [u8]) -> Text {
  claim result.starts_with("ACK") == (store_batch(body) returned _)

  added = store_batch(body) catch e {
    match e {
      Refusal(refusal) => return "ERR {batch_id} {refusal.fault.name} {refusal.line}\n"
      error.Error(failure) => {
        Log.line("can't save a batch: {failure}")
        return "ERR {batch_id} down\n"
      }
    }
  }

  "ACK {batch_id} {added}\n"
}

// Returns the number of new readings, once the whole batch is on disk.
fn store_batch(body: [u8]) -> Int {
  claim if succeeds { saved_state.Database.change returned _ }

  batch = batches.parse(body)
  database.change(rules.no_caller(), (state, tx) => state.add_batch(batch, tx.now))
}
