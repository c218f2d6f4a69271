# Notes

## Rules that must always hold
1. Every column keeps its thickness: a step up on one face is exactly a step down on the other.
2. Rain stands in every hollow, up to where it would spill, and nowhere else.
3. A house scores if its people can walk to standing water, and never otherwise.
4. Until a game ends, nothing that a team is told depends on what the other has built, on its score,
   on its talk, or on which order it has waiting. Nor do the computer's orders. The computer's own
   town is as secret as anyone's, but only within one game, since it repeats itself in another.
5. A face belongs to one team at a time. Nobody gets onto it without that team's key, which seats a
   player in no other team, and a new team inherits nothing from one that left. The computer never
   takes a face that has a team, and nobody ever gets onto the computer's.
6. Each team gets one turn a round, by the same rules, even if it's the computer. Neither face has an
   advantage.
7. An order that names a round is never played in another.
8. The log has exactly one line for each round of this game that has been played, and says nothing
   untrue. Asking for it changes nothing, and only the one who asks is sent anything.
9. A kept ending is shown only to someone with a key of that game, and shows nothing of any other
   game. The log that comes with it is that key's own face's.
10. No part of a line that's too long is ever taken as a command, and it costs its sender nothing.

## Other rules that a player would notice
**Names and teams**
- Commands, names and keys ignore case. A name is 1 to 20 letters, digits, dashes or underscores, and
  two players may share one, so that someone who was cut off can come straight back.
- An island's landscape comes from its name, so the same name gives the same start.
- A team has up to 16 players. Anyone who can connect can start an island.
- A player who's on an island gets the same refusal for every `join`, even one that's mistyped or asks
  for an ending.
- A player who joins opposite a team that has nobody on is told so, just before the map. That's never
  said of the computer.

**Rounds**
- If both teams shove one column, the shoves cancel or add up, and it stops at height 0 or 8.
- A building goes up even if the same round floods its column. It can't be removed.
- A team can order before it has a rival. No clock runs until a rival team of people arrives.
- A round is played up to a second after its time runs out. Meanwhile the late team's orders are
  refused.
- A round's news tells the other team of a build, a pass and running out of time in the same words.
- To break a tie, easy counts a column where a house would be supplied even if it cut another off.

**Games that everyone has left**
- A game that's under way is kept for an hour. One that has had no round played is forgotten at once.
- If the clock finishes a game after everyone has left, its ending's hour runs from when they left.
- The server keeps up to 10,000 deserted games, and apart from those, up to 10,000 endings, one for
  each finished game. Past either limit, the address that started the most of them loses the one that
  has been deserted longest. Players behind one proxy count as one address.
- If a game's first team leaves in round 1, it counts as started by the address that founded the team
  that stayed. A game against the computer counts against the people's address.

**Connections**
- A line is refused as soon as it's over 512 bytes, even if its ending hasn't arrived.
- A connection is closed for a wrong key, 64 KB of unread messages beyond what the network holds, or
  ten minutes of silence before it joins. No other refusal closes it.
