# Reviews

## 2027-01-08, at ae573a6
**No bug was found.** All of this was tried on the built server, over real sockets:
- 750 drawn games against a separate model of README.md's rules, 150 of them against easy. Maps,
  rumbles, scores, refusals, `try`, `water`, `log`, easy's orders and kept endings all agreed, with
  players leaving and coming back along the way. README.md's first game ends 84 to 19, as it says.
- Odd text: control characters, bad UTF-8, CR LF, 512-byte and overlong lines, half-sent lines and a
  half-closed connection. Also odd values of `--turn-time`, and commands after the end.
- Strangers, wrong keys, a 17th player, a restart, and 200 races for a face, the computer and a round.
- 10,300 deserted games and then 10,300 endings from one address. It lost only its own oldest, and
  memory peaked at 41 MB. While others flooded the server with lines, `look` took at most 4 ms.

Not tried: the one-hour and ten-minute limits, which the project tests on a simulated clock.

### For the owner to decide
README.md or NOTES.md allows each of these, but each was seen, and could hurt a player.
1. **A stranger can spoil a game for good.** Ann joins `gr top` and orders `down f3` while she waits
   for Cy. A stranger joins `gr under`, passes and leaves. Cy is now refused for want of a key, and
   so is `rival easy`. Ann has to wait out 19 turn times, or start again under another name.
2. **The computer's town can be learned beforehand.** Play `skye top` against either level, and read
   the finished game's `log`. A second game with that name and the same shoves brings the same 20
   orders, builds included. Rule 11 calls that town as secret as anyone's.
3. **`log` gives less than its ticket asks.** During the game, the rival's builds and passes read
   `They: quiet.` This is NOTES.md's open question. SPEC.md's secrecy supports the choice.
4. **Someone who misses the end never gets the full log.** Once everyone has left, their key brings
   the ending, but `log` gets `No. First: join ISLAND top|under NAME`.
5. **Teammates can spend two rounds on one order.** Against the computer, two who both type
   `down f3` at once dig it in rounds 1 and 2. Only naming the round prevents it.
6. **A restart loses every game and ending,** and an old key gets `No. That face has no team.` A
   lone player who's cut off in round 1 gets the same, and loses their order.
7. **A team can stall round 1** by leaving and joining again, which starts a new clock. With
   `--turn-time 1s`, eight rejoins kept Ann's order waiting for over five seconds.
8. **Timing gives a little away.** A timeout is worded like a build, but takes the whole turn time,
   so it shows that nothing was built.
9. **Players who share an address share its limit.** One client deserted 10,300 games in 12 seconds,
   which erased that address's oldest. Behind a proxy, those would be other people's games.

### Gaps in the proofs
The program is right in both places. In a scratch copy with these two slips, `stet prove` still
passed all 194 claims:
- A new method of `Island` sent a player the other face's `Game.log`, with its builds and score, in
  mid-game. The same leak through `Game.view` is refused.
- `State.act` gave the island a `pass` when the player had asked for `log`.
