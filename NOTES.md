# Notes

## Rules that must always hold
1. Every column keeps its thickness: a step up on one face is exactly a step down on the other.
2. Rain stands in every hollow, up to where it would spill, and nowhere else.
3. A house scores if its people can walk to standing water, and never otherwise.
4. Until the game ends, nothing that we're told depends on what the other team has built, on its
   score, or on which order it has waiting.
5. Nobody gets onto our face without our team's key.
6. Each team gets one turn a round, and neither face has an advantage.
7. A key only seats a player in the team that it was made for, and a new team inherits nothing from
   one that left.
8. A kept ending is shown only to someone with a key of that game, and shows nothing of any other
   game. The log that comes with it is that key's own face's.
9. An order that names a round is never played in another.
10. The computer's order never depends on our buildings, score, talk or waiting order.
11. The computer plays by the same rules as we do, and its town is as secret as anyone's.
12. Nobody ever gets onto the computer's face, and it never takes a face that has a team.
13. The log has exactly one line for each round of this game that has been played, and says nothing
    untrue.
14. Asking for the log changes nothing, and only the one who asks is sent anything.
15. No part of a line that's too long is ever taken as a command, and it costs its sender nothing.

## Other rules that a player would notice
- Commands and names ignore case. A name is 1 to 20 letters, digits, dashes or underscores, and two
  players may share one, so that someone who was cut off can come straight back.
- An island's landscape comes from its name, so the same name gives the same start.
- If both teams shove one column, the shoves cancel or add up, and it stops at height 0 or 8.
- A building goes up even if the same round floods its column. It can't be removed.
- To the other team, a build, a pass and running out of time are reported in the same words. Only a
  finished game's log tells a build from a pass.
- Timing isn't secret. A round that takes the whole turn time shows that the rival built nothing.
- A round is played up to a second after its time runs out. Meanwhile the late team's orders are
  refused.
- A team can order before it has a rival. No clock runs until a rival team of people arrives.
- To break a tie, easy counts a column where a house would be supplied even if it cut another off.
- `who` names the players on both faces.
- A player who joins opposite a team that has nobody on is told so, just before the map. That's never
  said of the computer. Once the game is over, a team isn't told that the other has left or is back.
- When the last player leaves, a game that's under way is kept for an hour. One that has had no
  round played is forgotten at once. The computer doesn't count as a player.
- If the clock finishes a game after everyone has left, its ending's hour runs from when they left.
- A player who's on an island gets the same refusal for every `join`, even one that's mistyped or asks
  for an ending.
- A team has up to 16 players. Anyone who can connect can start an island.
- The server keeps up to 10,000 deserted games. Past that, the address that started the most of them
  loses the one that has been deserted longest. Players behind one proxy count as one address.
- If a game's first team leaves in round 1, it counts as started by the address that founded the team
  that stayed. A game against the computer counts against the people's address.
- It also keeps up to 10,000 endings, counted apart from those, which make way by the same rule. A game
  against the computer counts as one, like any other.
- A line is refused as soon as it's over 512 bytes, even if its ending hasn't arrived.
- A connection is closed for a wrong key, 64 KB of unread messages beyond what the network holds, or
  ten minutes of silence before it joins. A typo doesn't close it, and nor does a key for a face that
  has no team.
