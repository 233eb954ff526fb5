// thaw --listen HOST:PORT --collect HOST:PORT [--data DIR]
//
// Tracks the frozen and thawed ground around strings of buried thermometers. README.md has the
// protocol. TOKENS holds the researchers' tokens, as `name:token,name:token`, and LOGGER_KEY
// holds the key that the loggers sign with.
import cli
import keys { Key, Keys }
import net
import serving
import settings
import system
import tasks
import server/config
import server/listener
import server/saved_state
import server/saved_state_disk
import ./collector
import ./state { database }
import ./talk

// The data is read and changed only through the two functions that check a token or a signature.
claim never uses talk.respond except [talk.handle_connection]
claim never uses collector.store_batch except [collector.handle_datagram]
claim never uses saved_state.Database.change except [talk.respond, collector.store_batch]
claim never uses saved_state.Database.state except [talk.respond]
claim never uses saved_state.Database.read
claim never uses saved_state.Database.write

data Options is cli.Cli {
  listen: net.Address,   // where researchers connect, over TCP
  collect: net.Address,  // where loggers send their batches, over UDP
  data: cli.File?,       // the folder that holds the data (data by default)
}

fn read_logger_key() -> Key {
  key = Keys.get_signing_key("LOGGER_KEY") else fail settings.invalid("LOGGER_KEY", "isn't set")
  if not keys.has_min_size(key, 16) { fail settings.invalid("LOGGER_KEY", "is under 16 bytes") }
  key
}

fn collect(socket: net.Socket, key: Key) {
  collector.serve(socket, key)
  if not tasks.is_canceled() {
    Log.line("the UDP socket failed")
    tasks.quit(1)
  }
}

fn serve(options: Options, tokens: config.Tokens, key: Key) {
  _serving = serving.begin()
  socket = net.listen_udp(options.collect.host, options.collect.port)
  has_listened = listener.serve(
    options.listen.host,
    options.listen.port,
    talk.options,
    port => Console.line("listening on {options.listen.line_with_port(port)}"),
    connection => talk.handle_connection(edit connection, tokens),
    talk.send_goodbye,
    background: () => collect(socket, key),
  )
  if not has_listened { tasks.quit(1) }
}

// The exit code is 2 for a bad setting, 3 if the data is in use, 4 if it's damaged, and 1 for any
// other failure.
fn main() {
  system.private_file_modes()  // so that this machine's other users can't read what it saves
  options = cli.read<Options>("thaw")
  tokens = config.tokens_from_env("TOKENS")
  key = read_logger_key()
  data: Path = options.data?.path() else "data"
  with saved_state.Store = saved_state_disk.open_in(database, data) {
    database.upkeep().run(() => serve(options, tokens, key))
  }
}
