# Reviews

## 2027-01-08, at ae573a6
**No bug was found.** All of this was tried on the built server, over real sockets:
- 750 drawn games against a separate model of README.md's rules, 150 of them against easy. Maps,
  rumbles, scores, refusals, `try`, `water`, `log`, easy's orders and kept endings all agreed, with
  players leaving and coming back along the way. README.md's first game ends 84 to 19, as it says.
- Odd text: control characters, bad UTF-8, CR LF, 512-byte and overlong lines, half-sent lines and a
  half-closed connection. Also odd values of `--turn-time`, and commands after the end.
- Strangers, wrong keys, a 17th player, a restart, and 200 races for a face, the computer and a round.
- 10,300 deserted games and then 10,300 endings from one address. It lost only its own oldest, and
  memory peaked at 41 MB. While others flooded the server with lines, `look` took at most 4 ms.

Not tried: the one-hour and ten-minute limits, which the project tests on a simulated clock.

### For the owner to decide
README.md or NOTES.md allows each of these, but each was seen, and could hurt a player.
1. **A stranger can spoil a game for good.** Ann joins `gr top` and orders `down f3` while she waits
   for Cy. A stranger joins `gr under`, passes and leaves. Cy is now refused for want of a key, and
   so is `rival easy`. Ann has to wait out 19 turn times, or start again under another name.
2. **The computer's town can be learned beforehand.** Play `skye top` against either level, and read
   the finished game's `log`. A second game with that name and the same shoves brings the same 20
   orders, builds included. Rule 11 calls that town as secret as anyone's.
3. **`log` gives less than its ticket asks.** During the game, the rival's builds and passes read
   `They: quiet.` This is NOTES.md's open question. SPEC.md's secrecy supports the choice.
4. **Someone who misses the end never gets the full log.** Once everyone has left, their key brings
   the ending, but `log` gets `No. First: join ISLAND top|under NAME`.
5. **Teammates can spend two rounds on one order.** Against the computer, two who both type
   `down f3` at once dig it in rounds 1 and 2. Only naming the round prevents it.
6. **A restart loses every game and ending,** and an old key gets `No. That face has no team.` A
   lone player who's cut off in round 1 gets the same, and loses their order.
7. **A team can stall round 1** by leaving and joining again, which starts a new clock. With
   `--turn-time 1s`, eight rejoins kept Ann's order waiting for over five seconds.
8. **Timing gives a little away.** A timeout is worded like a build, but takes the whole turn time,
   so it shows that nothing was built.
9. **Players who share an address share its limit.** One client deserted 10,300 games in 12 seconds,
   which erased that address's oldest. Behind a proxy, those would be other people's games.

### Gaps in the proofs
The program is right in both places. In a scratch copy with these two slips, `stet prove` still
passed all 194 claims:
- A new method of `Island` sent a player the other face's `Game.log`, with its builds and score, in
  mid-game. The same leak through `Game.view` is refused.
- `State.act` gave the island a `pass` when the player had asked for `log`.

## 2027-01-08, a second review, at fb4a7dc
**No bug was found.** This looked where the first review didn't, again on the built server:
- **The limits, on the real clock.** A turn ran out at three minutes. Silence closed a connection at
  ten, counted from its last input, and a seated player lasted the hour. Deserted games and endings,
  even one that the clock finished, were there at 59:50 and gone at 60:05. Coming back renewed a
  game's hour, and reading an ending didn't.
- **Hard.** In 880 games from both faces, its orders were allowed, and the scores, last maps and kept
  endings agreed with a separate model. In 200 replays with our builds left out, its orders were the
  same. It averages 164 over `b0` to `b39`, as README.md says.
- **Orders at the deadline.** In 1,200 rounds with `--turn-time 1s`, each order was either played, or
  refused and logged as a pass. Turn times of up to 292 years start a clock without trouble.
- **Crowds.** Thirty clients took 35,000 seats on 12 island names, acted at once, and often reset
  their connections. There was no panic, stray key, skipped round or seat left behind.
- **Every store at once.** With 5,000 players on, 10,050 deserted games and 10,050 endings came from
  as many addresses. Just the oldest 50 of each went. Memory peaked at 136 MB, and `look` took 2 ms.
- A full server, a stalled reader, bursts of `say`, IPv6, stopping in mid-line, and first lines that
  resemble HTTP or begin with telnet's bytes or a byte-order mark.

### For the owner to decide
These follow the first review's nine. Each was seen, and breaks no written rule.

10. **Idle players can fill the server, and keep it full.** A player who has joined is never timed
    out. With 1,024 file descriptors, one address took all 704 places. Ten other addresses then got
    one connection each, but a second player at one of them got `The server is full.`, as did the
    next address. The limit is the server library's, and grows with the descriptors.
11. **Long talk in round 1 can cost a lone player the face.** Ann orders `down f3`, and then types
    `say` with 170 Chinese characters, which makes 514 bytes. She's disconnected, her order is
    dropped, and her key gets `No. That face has no team.` Neither `help` nor README.md gives the size.
12. **One player who lingers holds a finished game's name.** Ann leaves after the end, and Cy stays
    connected. Her `join` for a rematch is told to ask the team for its key, and not that the game is
    over. Cy can't join another game without reconnecting.
13. **Hard is much weaker against a team that undoes its shoves.** It beat a simple builder in all 200
    games. When that builder reversed each shove that it felt, hard won 95, drew 64 and lost 41.
