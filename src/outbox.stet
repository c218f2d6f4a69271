// What each player has yet to be sent. Only a player's own task writes to their socket, so their
// messages stay in order, and a slow player doesn't delay the others.
import shared_state { Table, Tx, Visitor }
import tasks

const max_size = 64 << 10  // A player who falls further behind than this is disconnected.
const output_added = tasks.Notify.new()

// If `is_last` is set, the connection ends after this text.
pub data Outbox { text: Text = "", is_last: Bool = false }

pub type Outboxes { by_player: Table<Int, Outbox> = Table() }

pub fn Outboxes.new() -> Outboxes { Outboxes {} }

pub fn Outboxes.visit(edit self, edit visitor: Visitor) { @by_player.visit(edit visitor) }

pub fn Outboxes.open(edit self, player: Int) { @by_player.put(player, Outbox {}) }

pub fn Outboxes.is_open(self, player: Int) -> Bool { @by_player.has(player) }

pub fn Outboxes.close(edit self, player: Int) { @by_player.remove(player) }

// What a player's task waits on.
pub fn signal(player: Int) -> tasks.Notify { output_added.derive(player) }

pub fn Outboxes.add(edit self, edit tx: Tx, player: Int, text: Str) {
  claim every other: Int {
    other == player or @by_player.get(other) == (old @by_player).get(other)
  }

  edit outbox = @by_player.at_to_edit(player)
  if outbox.is_last { return }
  outbox.is_last = outbox.text.size + text.size > max_size
  outbox.text.add(if outbox.is_last { "You fell too far behind.\n" } else { text })
  tx.wake_all(signal(player))
}

pub fn Outboxes.has_output(self, player: Int) -> Bool { @by_player.at(player).text != "" }

pub fn Outboxes.collect(edit self, player: Int) -> Outbox {
  replace(edit @by_player.at_to_edit(player), Outbox {})
}
