# Notes

## Open questions
SPEC.md is a short brief, so README.md's rules of play are decisions. These are the ones that the
owner is likeliest to want changed.

- **May a team see the other's score before the end?** Taken as no. A score counts houses, and the
  brief has teams infer the unseen town from its shoves.
- **Do the teams take turns one after the other?** Taken as no. Each has one turn a round, and both
  are played together, so that neither has the last word before the rain.
- **How far will a household walk?** The brief gives no limit. It's three steps here, or one pool
  would supply a whole face, and a shove would say nothing about where the houses are.
- **What does a cistern do?** It stores water from a pool beside it. If it made water by itself, a
  team would never have to shove, and the other would have nothing to infer from.
- **Does a game have to survive a restart of the server?** Taken as no. Nothing is saved.

## Rules that must always hold
1. Every column keeps its thickness: a step up on one face is exactly a step down on the other.
2. Rain stands in every hollow, up to where it would spill, and nowhere else.
3. A house scores if its people can walk to standing water, and never otherwise.
4. Until the game ends, nothing that we're told depends on what the other team has built.
5. Nobody gets onto our face without our team's key.
6. Each team gets one turn a round, and neither face has an advantage.
