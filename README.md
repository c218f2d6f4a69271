# Town on the Underside

Two teams build on opposite faces of one floating island, where each tower raised on one side sinks
a pit in the other. Each team sees only its own face, and has to guess at the other town from the
way the rock moves. This is the server, which players reach with any line-by-line TCP client.

    stet build
    tmp/main --listen 127.0.0.1:9000

## A first game
Connect twice, as with `nc 127.0.0.1 9000`, and type these in turn:

| Ann                 | Cy                   |
|---------------------|----------------------|
| `join skye top ann` | `join skye under cy` |
| `down f3`           | `house c6`           |
| `house f4`          | `down c6`            |

Ann has dug a pool and built beside it. She felt Cy's shove, but doesn't know that he has just sunk
his own house:

    Round 2 is played. Your team: house f4. A rumble! The other side shoves c6 up.

         a   b   c   d   e   f   g   h
       +---------------------------------+
     1 | 5   3   4   2   5   2   3   5   |
     2 | 7   5   4   5   5   4   4   3   |
     3 | 6   5   4   5   5   3~  5   4   |
     4 | 4   5   4   5   3   4H  5   5   |
     5 | 3   3   4   5   3   4   3   4   |
     6 | 4   3   5   3   3   4   3   2   |
     7 | 5   4   4   3   3   4   3   1   |
     8 | 3   5   6   3   6   4   5   3   |
       +---------------------------------+
      ~ pool   H house (h: no water)   S stair   C cistern (c: empty)
    Round 3 of 20, top face: 1 of 1 house supplied, score 1. Your move.

Cy saw f3 rise. If he guesses why, `down f3` fills in her pool.

## Rules
- **Rounds.** There are 20. Both teams give one order, the two are played together, and it rains.
  Then each supplied house scores a point. The higher total wins.
- **Rock.** The digits are heights. A column has the same name on both faces, and its two heights
  add up to 8. Buildings ride on their columns. An island starts dry, and each team gets the same
  landscape, turned half way around.
- **Rain** fills every hollow until it spills. It runs off the edge, and never diagonally.
- **A house** is supplied if it's dry and within three steps of a pool, or of a cistern with water in
  it. People walk only on the level, and not diagonally or through a house or a cistern. A pool's
  level is its surface.
- **A stair** lets a step on or off it go up or down by one or two, unless it's flooded.
- **A cistern** fills to 3 when it rains, if it's in or beside a pool. Otherwise it loses 1.
- **Secrets.** You feel the other team's shoves, but see its town and score only at the end.

## Commands
| Type | To |
|-|-|
| `join ISLAND top\|under NAME [KEY]` | Join a face. Its first player is given a key, which teammates need, and which gets you back in if you're cut off |
| `up c4`, `down c4` | Order a shove of one step |
| `house c4`, `stair c4`, `cistern c4` | Order a building, on a dry and empty column |
| `pass` | Order nothing |
| `try ORDER` | See what an order would do if the other side stayed quiet |
| `look`, `water` | See your map, or each pool's height and each house's walk |
| `say TEXT` | Talk to your own team |
| `who`, `rules`, `help`, `quit` | |

Any teammate can give or change the order until the round is played. Once one team has ordered, the
other has three minutes, or it passes. The server's `--turn-time 30s` changes that. A refusal begins
with `No.` and doesn't use up the turn.

Games are kept only in memory, and the connection isn't encrypted.

## What's proved, and what's tested
Proved, for every position:
- A column's two heights always add up to 8. A round moves the rock by the two teams' shoves and
  nothing else, and both count the same.
- No water stands where it could run off, and no hollow could hold more.
- In each round a team scores one point for each of its dry houses that has a walk to standing water
  by the rules above, and nothing else. Only its own order builds a house, and a house stays.
- Rain fills and drains cisterns as the rules say.
- Both teams start with the same landscape.
- A team's view of the game, and which of its orders are refused, don't depend on what the other
  team has built or scored. Until the end, the map is drawn from that view alone.
- Once a team has a key, it admits only those who give that key.

Only tested:
- That each message goes to the right players and gives nothing else away. One test plays two games
  in which the rival builds differently, and compares every byte that the other team is sent.
- That stairs and cisterns appear where they're ordered, that an island starts dry, and that teams
  who swapped faces would get the same game.
- Reading commands, the drawing of maps, previews, naming the winner, the turn clock, players who
  act at once, and the keeping and forgetting of islands.
