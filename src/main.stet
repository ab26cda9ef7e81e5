// TOKENS=name:token,… minutes --listen HOST:PORT --config FILE --data DIR
//
// A call relay that meters simultaneous calls against one prepaid pot. README.md has the protocol.
import cli
import net
import settings
import system
import tasks
import server/config
import server/listener
import server/mailbox
import server/saved_state
import ./association { Association, Config }
import ./bookkeeper
import ./books { database, Books }
import ./disk
import ./relay { Live }
import ./talk
import ./commands
import ./secrecy
import ./statement
import ./exchange
import ./announcer

// Money is moved, and the statement is read, only where the client's role is checked.
claim never uses relay.Relay.pay except [commands.run]
claim never uses relay.Relay.allow except [commands.run]
claim never uses exchange.Exchange.pay except [relay.Relay.pay]
claim never uses exchange.Exchange.allow except [relay.Relay.allow]
claim never uses commands.run except [talk.handle_connection]
claim never uses statement.write except [talk.handle_connection]

// A call is placed, answered, spoken in, timed and hung up only by way of the functions that have
// the claims.
claim never uses relay.Relay.dial except [commands.run]
claim never uses relay.Relay.answer except [commands.run]
claim never uses relay.Relay.say except [commands.run]
claim never uses exchange.Exchange.dial except [relay.Relay.dial]
claim never uses exchange.Exchange.answer except [relay.Relay.answer]
claim never uses exchange.Exchange.hang_up except [relay.Relay.hang_up]
claim never uses exchange.Exchange.tick except [relay.Relay.tick, exchange.Exchange.dial]

// A waiting line is joined or left only where the member's name is checked.
claim never uses relay.Relay.join except [commands.run]
claim never uses relay.Relay.leave except [commands.run]

// Notices and bills leave the exchange by one way, so none is dropped before it's passed on.
claim never uses announcer.Announcer.take_messages except [exchange.Exchange.take_output]
claim never uses exchange.Exchange.take_output except [relay.Relay.commit]

data Options is cli.Cli {
  listen: net.Address,  // where phones and the treasurer connect
  config: cli.File,     // the association's families, phones and tariffs, in JSON
  data: cli.File,       // the folder that holds the books
}

// The exit code is 2 for a bad setting, 3 if the data is in use, 4 if it's damaged, and 1 for any
// other failure.
fn main() {
  system.private_file_modes()  // so that this machine's other users can't read what it saves
  options = cli.read<Options>("minutes")
  association = read_association(options.config.path())
  tokens = read_tokens(association)
  with saved_state.Store = database.open_in(options.data.path(), saved_state.Options {}) {
    disk.recover()
    saved = database.state()
    with disk.Batches = mailbox.new() {
      disk.run_beside(() => run_relay(options.listen, association, tokens, saved))
    }
  }
}

fn run_relay(
  address: net.Address,
  association: Association,
  tokens: config.Tokens,
  saved: Frozen<Books>,
) {
  // **A slow disk** can't hold up the calls, since their thread touches no file. Nor does it use
  // the store, whose lock is held during a write.
  claim never uses files
  claim never uses saved_state.Store

  with Live = relay.new(saved, association) {
    has_listened = listener.serve(
      address.host,
      address.port,
      talk.options,
      port => Console.line("listening on {address.line_with_port(port)}"),
      connection => talk.handle_connection(edit connection, association, tokens),
      talk.send_goodbye,
      background: () => _ = tasks.all(relay.keep_time, bookkeeper.keep_books),
    )
    if not has_listened { tasks.quit(1) }
    bookkeeper.save()  // The shutdown has ended the calls that were under way.
  }
}

fn read_association(file: Path) -> Association {
  given = settings.json_file<Config>(file)
  Association(given) catch problem { fail config.exit_error(2, "in the config, {problem}") }
}

fn read_tokens(association: Association) -> config.Tokens {
  tokens = config.tokens_from_env("TOKENS")
  if tokens.names().first_where(name => association.role_of(name) is none) is some(name) {
    fail config.exit_error(2, "TOKENS names {name}, who isn't in the config")
  }

  tokens
}
