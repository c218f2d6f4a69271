// underside --listen HOST:PORT [--turn-time 3m]
//
// The server for Town on the Underside. README.md has the rules and the commands.

import cli
import net
import tasks
import server/listener
import ./endings { Endings }
import ./game { Game }
import ./island { Island }
import ./outbox { Outboxes }
import ./secrets { Secrets }
import ./state { Shared }
import ./talk

// The towns are only looked at in the methods that secrecy.stet covers, and once the game is over.
claim never uses Secrets.on except [
  Island.admit,
  Island.remove,
  Island.act,
  Island.time_out,
  Island.ending,
]

// That lets each of those five read anything, so the next three lists narrow it. Only `act` and
// `ending` may read a log, which lists the rival's orders at the end. `remove` shows nobody a map,
// so it gets no view. Only `act` may ask if a move is refused, which tells what's on a column.
claim never uses Game.log except [Island.act, Island.ending]
claim never uses Game.view except [Island.admit, Island.act, Island.time_out, Island.ending]
claim never uses Game.refusal except [Island.act]

// Each of those has one caller, whose claims say what it may ask for and where the answer goes.
claim never uses Island.admit except [state.State.join]
claim never uses Island.remove except [state.State.leave]
claim never uses Island.act except [state.State.act]
claim never uses Island.time_out except [state.State.tick]
claim never uses Island.ending except [state.State.forget_if_due]

// A connection acts only from the seat that it was given, and collects only that seat's messages.
claim before state.State.act(_, _, seat, _) inside talk.handle_connection {
  any state.State.join returned given { given == seat }
}

claim before Outboxes.collect(_, id) inside talk.handle_connection {
  any state.State.join returned given { given.player.id == id }
}

// Whatever reaches a player's outbox was addressed to them.
claim never uses Outboxes.add except [state.State.deliver]

// Every ending that's kept comes from its own island.
claim never uses Endings.keep except [state.State.forget_if_due]

data Options is cli.Cli {
  listen: net.Address,       // where players connect
  turn_time: Duration = 3m,  // how long a team has to order once the other has
}

// The exit code is 2 for a bad option, and 1 for any other failure.
fn main() {
  Options { listen: address, turn_time } = cli.read<Options>("underside")
  if turn_time < 1s {
    fail cli.invalid("underside", "--turn-time has to be at least 1s")
  }

  with Shared = state.new(turn_time) {
    has_listened = listener.serve(
      address.host,
      address.port,
      talk.options,
      port => Console.line("listening on {address.line_with_port(port)}"),
      connection => talk.handle_connection(edit connection),
      talk.send_goodbye,
      background: state.keep_time,
    )
    if not has_listened { tasks.quit(1) }
  }
}
