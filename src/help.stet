// The fixed texts that teach the game.
import ./command { max_line_size }
import ./game { round_count }
import ./land { cistern_size, max_climb, max_steps }
import ./rock { thickness }

pub const greeting: Text = """
  TOWN ON THE UNDERSIDE
  An island floats in the sky, with a town on each face. You'll see only yours.
  To play: join ISLAND top|under NAME      To learn how: rules, help

  """

pub const commands: Text = """
  join ISLAND top|under NAME [KEY]    start a team, or join one by its key
  rival easy|hard                     have the computer take the other face
  Your team's order for the round, which any of you can change until it's played:
    up c4, down c4                    shove a column by one step
    house c4, stair c4, cistern c4    build on a dry, empty column
    pass
    3 down c4, 3 pass                 name the round, so it can't count for another
  These cost nothing:
    try ORDER    see what an order would do, if the other side stayed quiet
    look         your map and score
    water        each pool's height, and each house's walk
    log          the rounds so far, with only their shoves until the game ends
    say TEXT     talk to your own team
    who, rules, help, quit
  A line of over {max_line_size} bytes is ignored.

  """

pub const rules: Text = """
  ROUNDS    There are {round_count}. Both teams give one order, the two are played
            together, and it rains. Then each supplied house scores a point.
  ROCK      The digits are heights. A column's two heights add up to {thickness}, so
            your tower is their pit. Buildings ride on their columns.
  RAIN      It fills every hollow until it spills. It runs off the edge, and
            never diagonally. To make a pool, dig a pit in level ground.
  HOUSES    A house is supplied if it's dry and within {max_steps} steps of water. People
            walk only on the level, and not diagonally or through a house or
            a cistern. A pool's level is its surface.
  STAIRS    A step on or off a dry stair can go up or down by {max_climb} or less.
  CISTERNS  Rain fills one to {cistern_size} if it's in or beside a pool. Otherwise it loses
            1 a round. Until it's empty, people can walk to it for water.
  SECRETS   You feel their shoves, but see their town and score only at the end.
            A new peak on your face may be their pool. Push it down!

  """
