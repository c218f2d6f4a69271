# Town on the Underside

Two teams build on opposite faces of one floating island, where each tower raised on one side sinks
a pit in the other. Each team sees only its own face, and has to guess at the other town from the
way the rock moves. This is the server, which players reach with any line-by-line TCP client.

    stet build
    tmp/main --listen 127.0.0.1:9000

## A first game
Connect, as with `nc 127.0.0.1 9000`, and type these to play the computer:

    join skye top ann
    rival easy
    down f3
    house f4

You've dug a pool and built beside it. In round 1 you felt e1 go down, which was the computer damming
a pool of its own. If you only pass from here, it wins 84 to 19, so keep building. The same island
name, face, level and shoves always bring the same orders from it, so pick a new name for a new
challenge.

To play between people, connect twice to a fresh server, and type these in turn:

| Ann                 | Cy                   |
|---------------------|----------------------|
| `join skye top ann` | `join skye under cy` |
| `down f3`           | `house c6`           |
| `house f4`          | `down c6`            |

Ann has dug a pool and built beside it. She felt Cy's shove, but doesn't know that he has just sunk
his own house:

    Round 2 is played. Your team: house f4. A rumble! The other side shoves c6 up.

         a   b   c   d   e   f   g   h
       +---------------------------------+
     1 | 5   3   4   2   5   2   3   5   |
     2 | 7   5   4   5   5   4   4   3   |
     3 | 6   5   4   5   5   3~  5   4   |
     4 | 4   5   4   5   3   4H  5   5   |
     5 | 3   3   4   5   3   4   3   4   |
     6 | 4   3   5   3   3   4   3   2   |
     7 | 5   4   4   3   3   4   3   1   |
     8 | 3   5   6   3   6   4   5   3   |
       +---------------------------------+
      ~ pool   H house (h: no water)   S stair   C cistern (c: empty)
    Round 3 of 20, top face: 1 of 1 house supplied, score 1. Your move.

Cy saw f3 rise. If he guesses why, `down f3` fills in her pool.

## Rules
- **Rounds.** There are 20. Both teams give one order, the two are played together, and it rains.
  Then each supplied house scores a point. The higher total wins.
- **Rock.** The digits are heights. A column has the same name on both faces, and its two heights
  add up to 8. Buildings ride on their columns. An island starts dry, and each team gets the same
  landscape, turned half way around.
- **Rain** fills every hollow until it spills. It runs off the edge, and never diagonally.
- **A house** is supplied if it's dry and within three steps of a pool, or of a cistern with water in
  it. People walk only on the level, and not diagonally or through a house or a cistern. A pool's
  level is its surface.
- **A stair** lets a step on or off it go up or down by one or two, unless it's flooded.
- **A cistern** fills to 3 when it rains, if it's in or beside a pool. Otherwise it loses 1.
- **Secrets.** You feel the other team's shoves, but see its town and score only at the end.

## The computer
It takes a face that has no team, for the whole game, and nobody can join it. It knows only what a
team there would. Each round is played as soon as you order, and no clock runs. It doesn't keep an
island in use once you've left.

- **Easy** passes in even rounds. In odd rounds it gives the allowed order that, as `try` would show
  it, leaves the most houses supplied. Of those, it takes the one that leaves the most empty, dry
  columns where one more house would be supplied. Remaining ties go to `pass`, `house`, `stair`,
  `cistern`, `down` and `up`, in that order, and then to the first column of a1, b1, … h1, a2, … h8.
- **Hard** plays in every round. It works out your pools from its own rock, guesses how many houses
  they supply, and spoils them when that's worth more than building.

## Commands
| Type | To |
|-|-|
| `join ISLAND top\|under NAME [KEY]` | Join a face. Its first player is given a key, which teammates need, and which gets you back into a game that's under way if you're cut off |
| `rival easy\|hard` | Have the computer take the other face, if it has no team |
| `up c4`, `down c4` | Order a shove of one step |
| `house c4`, `stair c4`, `cistern c4` | Order a building, on a dry and empty column |
| `pass` | Order nothing |
| `3 down c4` | Give any order for just that round, from 1 to 20. In any other, it's refused |
| `try ORDER` | See what an order would do if the other side stayed quiet |
| `look`, `water` | See your map, or each pool's height and each house's walk |
| `log` | List the rounds so far, during the game or after it |
| `say TEXT` | Talk to your own team |
| `who` | List the players on both faces |
| `rules`, `help`, `quit` | Read the rules, list the commands, or leave |

Any teammate can give or change the order until the round is played. Once one team has ordered, the
other has three minutes, or it passes. The server's `--turn-time 30s` changes that. A refusal begins
with `No.` and doesn't use up the turn. A line of over 512 bytes, not counting its ending, is refused
and ignored.

An order with no round counts for the round in which it arrives. So one that comes just after a
teammate's order or a timeout has ended a round is your order for the next. Name the round to be sure.

`log` gives a line for each round, with the orders that were played and your team's total after it:

    Round 1. You: down f3. They: quiet. Your score: 0.
    Round 2. You: house f4. They: up c6. Your score: 1.

Their shove is written the way that it pushed your face. `quiet` means that they built, passed or ran
out of time. Once the game is over, all their orders are listed. A team that ran out of time has `pass`.

Anyone who knows an island's name can take its empty face, so pick a name that's hard to guess.

Until round 1 is played, a team lasts only while it has a player on. When its last one leaves, its
face opens, its key stops working, its order is dropped, any clock stops, and the other team is told.
After round 1, a team keeps its face even with nobody on, and passes whenever its time runs out. Until
the game ends, the other team is told when it has nobody on, and when it's back.

When the last player leaves a finished game, its name is free at once, and its ending is kept for an
hour. To see it, `join` your old face with your old key, even if a new game has the name. Your team's
log follows it, and you're seated nowhere. While anyone is still on the finished island, your key
seats you there instead, and a `join` with no key is told to pick another name. To play on another
island, quit and connect again.

Games are kept only in memory, and the connection isn't encrypted.

## What's proved, and what's tested
**Proved of the game,** for every position:
- A column's two heights always add up to 8. A round moves the rock by the two teams' shoves and
  nothing else, and both count the same. Each team feels the other's shove, on the same column and
  the other way up, and feels nothing otherwise.
- No water stands where it could run off, and no hollow could hold more.
- In each round a team scores one point for each of its dry houses that has a walk to standing water
  by the rules above, and nothing else.
- A building appears only where its own team orders it, and stays. A new cistern is empty, and each
  round fills or drains every cistern once, after the shoves. So with no pool and no stored water, a
  team scores nothing.
- An order that names another round changes nothing, and only its sender is told. Any other that's
  in time is accepted exactly if the rules allow it. The game ends after 20 rounds.
- A team's log has one entry for each round played. That gives its order, its total after the round,
  and any shove that it felt. The other team's builds and passes appear only once the game is over.
- Both teams start dry, with the same landscape, no buildings and no score. Teams who swapped faces,
  each keeping its landscape, would get the same rounds and scores.

**Proved of the server:**
- Until the end, what an island tells a team doesn't depend on the other team's buildings, score,
  waiting order, talk or key. That covers joining, leaving, orders, refusals, timeouts, `try`,
  `look`, `water`, `log`, `say`, `who` and `rival`. It holds against the computer too: only its
  shoves are felt.
- No other code looks at a town, a score or an order before the end, whatever the command or round.
  The proofs refuse a change that does, whether through a map, the log or some new way to read a game.
- A connection acts only from the seat that it was given, and collects only that seat's messages. So
  it can't ask the island for the other face's map or log.
- Asking for the log changes nothing on the island, and its one reply is for the player who asked.
- A message is queued only for the player that it names, or for the team that it names on its own
  island.
- A team's key is 16 random bytes, and doesn't change while the team lasts. A face that has a key
  admits exactly those who give its key while there's room. A player's seat is on the face that
  admitted them, and they keep it until they leave. Nothing on other islands gets a join refused.
- On a finished island, a join with no key is refused because the game is over, on either face.
- A team whose last player leaves in round 1 leaves no key, order or clock behind, and the other team
  keeps its key and order. Any other team lasts as long as its island. A face with no team admits
  nobody who gives a key.
- While an island lasts, only four things change its game: an accepted order, a timeout, a team that
  leaves in round 1, and the computer's arrival while an order waits.
- The computer comes exactly when it's asked to a face that has no team. That face then has no key,
  and admits nobody.
- The computer always finds an allowed order, and its round is played at once, by the same rules as
  any other. No clock runs. Its order doesn't depend on your buildings, score, talk or waiting order.
- A round is played as soon as both teams have ordered. A clock runs exactly while a round waits for
  a face that has a team. It starts with the whole turn time, and is never made longer or shorter,
  though a team that leaves in round 1 and joins again gets a new clock.
- Once a clock has run out, the late team's orders change nothing until the round is played. It's the
  late team that's told "Time is up".
- A kept ending is just what `look` and `log` showed of one finished game. A join gets it only by
  naming that game's island, a face and that face's key. It gets that face's log, and nobody is
  seated or sent anything else.

**Where the proofs stop.** They say what's in a message and who may get it, but not when it's sent or
that it arrives. A team can see whether its rival has ordered, how long that took, and who is
connected. So a round that takes the whole turn time shows that the rival built nothing.
The computer repeats itself, so its town can be worked out from an earlier game with the
same island name. The proofs don't rule out an internal error (a panic), which would undo the change
that it happened in. They rely on src/secrets.stet giving just one way to read a team's secrets.

**Only tested:**
- That every message that's due is sent, and goes from its player's queue to that player's socket,
  and that the island is given the command that a player typed.
- That no copy of a team's messages or secrets is put aside by the code that may read them, and sent
  some other way. Two tests play games in which the rival builds and scores differently, and compare
  every byte that the other team is sent.
- Reading commands, the drawing of maps, the words that report a shove, previews, the ending,
  turning the log's entries into lines, and that `water` shows a shortest walk.
- Which order the computer picks. Easy is compared with its rule, worked out by `try`. From each
  face, over the islands `b0` to `b39`, hard has to average 120 against a team that passes, and win 24
  games against one that follows easy's rule in every round. It averages 164, and wins 33 or more.
- That answers take under a quarter of a second while 20 teams play the computer.
- That an order that names the current round is reported in the same words as one that doesn't.
- That a team is told when the other has nobody on, and when it's back.
- That a round is timed out when its clock runs out, and that `--turn-time` sets the clock.
- That every finished game's ending is kept, found by its keys, and sent to the one who asked.
- How long an ending or a deserted game is kept, whose address it counts against, and which one makes
  way when there are too many.
- That a line that's too long gets one refusal, is never taken as a command, and isn't kept in memory.
- Players who act at once, the limits on unread messages and silence, `quit`, and starting and
  stopping the server.

**Checked at run time:** that no round is played after the last, and that only an allowed order is
previewed.
