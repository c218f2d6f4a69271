# Town on the Underside

Two teams build on opposite faces of one floating island, where each tower raised on one side sinks
a pit in the other. Each team sees only its own face, and has to guess at the other town from the
way the rock moves. This program is the server, and players reach it with any line-by-line TCP
client.

It makes four promises, which are proved of the code. The last section says how far the proofs go.
- Every column keeps its thickness, so a step up on one face is exactly a step down on the other.
- A house scores exactly when it's dry and its people can walk to standing water.
- You feel the other team's shoves, but until the end, nothing else that the island tells you depends
  on what that team has built.
- Nobody joins your team without its key.

## A first game
Build the server, and start it:

    stet build
    tmp/main --listen 127.0.0.1:9000

Connect from another terminal, as with `nc 127.0.0.1 9000`. Then type these lines, which put Ann on
top of an island called skye, call in the computer as her rival, and play two rounds:

    join skye top ann
    rival easy
    down f3
    house f4

The last reply is:

    ann orders: house f4

    Round 2 is played. Your team: house f4. The other side is quiet.

         a   b   c   d   e   f   g   h
       +---------------------------------+
     1 | 5   3   4   2   4   2   3   5   |
     2 | 7   5   4   5   5   4   4   3   |
     3 | 6   5   4   5   5   3~  5   4   |
     4 | 4   5   4   5   3   4H  5   5   |
     5 | 3   3   4   5   3   4   3   4   |
     6 | 4   3   4   3   3   4   3   2   |
     7 | 5   4   4   3   3   4   3   1   |
     8 | 3   5   6   3   6   4   5   3   |
       +---------------------------------+
      ~ pool   H house (h: no water)   S stair   C cistern (c: empty)
    Round 3 of 20, top face: 1 of 1 house supplied, score 1. Your move.

You've dug a pool at f3 and built beside it. In round 1 you felt e1 go down, which was the computer
damming a pool of its own. If you only pass from here, it wins 84 to 19, so keep building.

To play between people, restart the server, connect twice, and type these in turn:

| Ann                 | Cy                   |
|---------------------|----------------------|
| `join skye top ann` | `join skye under cy` |
| `down f3`           | `house c6`           |
| `house f4`          | `down c6`            |

This time Ann is told `A rumble! The other side shoves c6 up.` She doesn't know that Cy has just sunk
his own house. Cy saw f3 rise, and if he guesses why, his `down f3` fills in her pool.

## Rules
- **Rounds.** There are 20. Both teams give one order, the two are played together, and it rains.
  Then each supplied house scores a point. The higher total wins.
- **Rock.** The digits are heights. A column has the same name on both faces, and its two heights
  add up to 8. Buildings ride on their columns. An island starts dry, and each team gets the same
  landscape, turned half way around.
- **Rain** fills every hollow until it spills. It runs off the edge, and never diagonally.
- **A house** is supplied if it's dry and within three steps of a pool, or of a cistern with water in
  it. People walk only on the level, and not diagonally or through a house or a cistern. A pool's
  level is its surface.
- **A stair** lets a step on or off it go up or down by one or two, unless it's flooded.
- **A cistern** fills to 3 when it rains, if it's in or beside a pool. Otherwise it loses 1.
- **Secrets.** You feel the other team's shoves, but see its town and score only at the end.

## Commands
| Type | To |
|-|-|
| `join ISLAND top\|under NAME [KEY]` | Start a team on a face, or join one by its key |
| `rival easy\|hard` | Have the computer take the other face, if it has no team |
| `up c4`, `down c4` | Order a shove of one step |
| `house c4`, `stair c4`, `cistern c4` | Order a building, on a dry and empty column |
| `pass` | Order nothing |
| `3 down c4` | Give any order for just that round, from 1 to 20. In any other, it's refused |
| `try ORDER` | See what an order would do if the other side stayed quiet |
| `look`, `water` | See your map, or each pool's height and each house's walk |
| `log` | List the rounds so far, during the game or after it |
| `say TEXT` | Talk to your own team |
| `who` | List the players on both faces |
| `rules`, `help`, `quit` | Read the rules, list the commands, or leave |

A refusal begins with `No.` and doesn't use up your turn. A line of over 512 bytes, not counting its
ending, is refused and ignored.

## Orders and the clock
Any teammate can give or change the order until the round is played. Once one team has ordered, the
other has three minutes, or it passes. Start the server with `--turn-time 30s` to change that.

An order with no round counts for the round in which it arrives. So one that comes just after a
teammate's order or a timeout has ended a round is your order for the next. Name the round to be
sure.

## The log
`log` gives a line for each round, with the orders that were played and your team's total after it:

    Round 1. You: down f3. They: quiet. Your score: 0.
    Round 2. You: house f4. They: up c6. Your score: 1.

Their shove is written the way that it pushed your face. `quiet` means that they built, passed or
ran out of time. Once the game is over, all their orders are listed. A team that ran out of time has
`pass`.

## Teams and keys
The first player on a face is given a key. Teammates need it to join, and it gets you back into a
game that's under way if you're cut off. Anyone who knows an island's name can take its empty face,
so pick a name that's hard to guess. To play on another island, quit and connect again.

## Leaving and coming back
Until round 1 is played, a team lasts only while it has a player on. When its last one leaves, its
face opens, its key stops working, its order is dropped, any clock stops, and the other team is
told. After round 1, a team keeps its face even with nobody on, and passes whenever its time runs
out. Until the game ends, the other team is told when it has nobody on, and when it's back.

## After the game
When the last player leaves a finished game, its name is free at once, and its ending is kept for an
hour. To see it, `join` your old face with your old key, even if a new game has the name. Your team's
log follows it, and you're seated nowhere. While anyone is still on the finished island, your key
seats you there instead, and a `join` with no key is told to pick another name.

## The computer
The computer takes a face that has no team, for the whole game, and nobody can join it. It knows
only what a team there would. Each round is played as soon as you order, and no clock runs. It
doesn't keep an island in use once you've left. The same island name, face, level and shoves always
bring the same orders from it, so pick a new name for a new challenge.

- **Easy** passes in even rounds. In odd rounds it gives the allowed order that, as `try` would show
  it, leaves the most houses supplied. Of those, it takes the one that leaves the most empty, dry
  columns where one more house would be supplied. Remaining ties go to `pass`, `house`, `stair`,
  `cistern`, `down` and `up`, in that order, and then to the first column of a1, b1, … h1, a2, … h8.
- **Hard** plays in every round. It works out your pools from its own rock, guesses how many houses
  they supply, and spoils them when that's worth more than building.

## Limits
- Games are kept only in memory, so a restart loses every game and every ending.
- The connection isn't encrypted.
- A player who has joined is never timed out, so idle players can fill the server.
- A team can stall round 1 by leaving and joining again, since that starts a new clock.
- Timing isn't secret. A team can see who is connected, whether its rival has ordered, and how long
  that took. So a round that takes the whole turn time shows that the rival built nothing.
- The computer repeats itself, so its town can be worked out from an earlier game with the same island
  name.

## What's proved, and what's only tested
`stet prove --thorough` proves the program's claims for every input, and `stet prove --list-claims`
gives each one exactly. `stet test --thorough --scripts` runs the tests.

### Proved
**Rock, rain and scores follow the rules.** A column's two heights always add up to 8, and only the
two teams' shoves move the rock. No water stands where it could run off, and no hollow could hold
more. A building appears only where its own team orders it, and stays. Cisterns start empty, and
fill or drain once a round. A team scores a point for each dry house that has a walk to standing
water, and nothing else.

**The game is fair.** Both teams start with the same dry landscape, and would get the same rounds and
scores if they swapped faces. An order that's in time is accepted exactly if the rules allow it, and
one that names another round changes nothing. A round is played as soon as both teams have ordered,
and the game ends after 20. A clock starts with the whole turn time and is never made longer or
shorter, though it stops if a team leaves in round 1. Once it has run out, the late team's orders
change nothing in that round.

**Your town is secret.** A team feels the other's shoves. Beyond that, and until the end, what an
island tells it doesn't depend on the other team's buildings, score, waiting order, talk or key.
That covers joining, leaving, timeouts and every command that the island answers, and no other code
looks at a town, a score or an order before the end. A connection acts only from its own seat, and
collects only what's addressed to that player or their team.

**Your face is yours.** A key is 16 random bytes, and doesn't change while its team lasts. A face
that has one admits exactly those who give it while there's room, and a player keeps their seat
until they leave. A team whose last player leaves in round 1 leaves no key, order or clock behind.

**The computer doesn't cheat.** It comes only to a face that has no team, and nobody can join it. It
always finds an allowed order, which doesn't depend on your buildings, score, talk or waiting order.
Its round is played at once, by the same rules as any other.

**The record is true.** The log has one entry for each round played, with your order, your total and
any shove that you felt. The other team's builds and passes appear only at the end, and asking for it
changes nothing. A kept ending is just what `look` and `log` showed of one finished game, and a join
gets it only with that game's island, a face and that face's key.

### Where the proofs stop
They say what's in a message and who may get it, but not when it's sent or that it arrives. They
don't rule out an internal error (a panic), which would undo the change that it happened in. They
also rely on src/secrets.stet giving just one way to read a team's secrets.

Two rules are checked each time as the server runs. No round is played after the last, and only an
allowed order is previewed.

### Only tested
**Reading and writing.** Tests check how a line is read as a command, that the island is given the
command that was typed, and that a line that's too long gets one refusal, is never taken as a command
and isn't kept in memory. They check the wording of replies, including maps, rumbles, previews,
the ending and the log's lines. They also check that `water` shows a shortest walk, and that naming
the current round doesn't change how an order is reported.

**Delivery.** Tests check that every message that's due reaches its player's socket, such as the news
that the other team has nobody on or is back. It's only tested that the code which may read a secret
doesn't put a copy aside and send it some other way. Two tests play games in which the rival builds
and scores differently, and compare every byte that the other team is sent.

**Time and room.** Tests check that a round is timed out when its clock runs out, and that
`--turn-time` sets the clock. They check that every finished game's ending is kept and sent to
whoever has its key, how long endings and deserted games last, and which one makes way when there
are too many. They also cover players who act at once, the limits on unread messages and silence,
`quit`, and starting and stopping the server.

**The computer's skill.** Easy's orders are compared with its rule, worked out by `try`. From each
face, over the islands `b0` to `b39`, hard has to average 120 against a team that passes, and win 24
games against one that follows easy's rule in every round. It averages 164, and wins 33 or more.
Answers have to take under a quarter of a second while 20 teams play the computer.
