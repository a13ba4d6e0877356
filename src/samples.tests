// Layouts that several tests use.
import ./layout { Layout }
import ./reading { read_layout }

pub const oval_text: Str = embed "../layouts/oval.txt"
pub const balloon_text: Str = embed "../layouts/balloon.txt"
pub const wye_text: Str = embed "../layouts/wye.txt"
pub const dumbbell_text: Str = embed "../layouts/dumbbell.txt"
const dogbone_text: Str = embed "../layouts/dogbone.txt"
const staging_text: Str = embed "../layouts/staging.txt"

// The balloon's loop is 90 long.
pub fn balloon_with_train(train: Int) -> Text {
  "{balloon_text}length 30 north bend south\nlength 100 stem\nlength 20 fork\ntrain {train}\n"
}

// A dogbone whose west end is only long enough for the train if its siding is counted in.
pub const siding_text: Str = """
  turnout upper lower in out
  track lead1 near far lead2 east
  join upper.3 lower.3 A-B
  join upper.1 lead1.1 A-A
  join lead1.2 in.1    A-A
  join in.2    near.1  A-A
  join near.2  out.2   A-B
  join in.3    far.1   A-A
  join far.2   out.3   A-B
  join out.1   lead2.1 B-A
  join lead2.2 lower.2 A-A
  join lower.1 east.1  A-A
  join east.2  upper.2 A-A
  length 20 upper in out
  length 25 lower
  length 30 lead1 lead2
  length 60 near
  length 90 far
  length 300 east
  train 150
  """

// The dumbbell without its lengths or its train.
pub fn dumbbell_track() -> Text {
  lines = dumbbell_text.lines().filter(line => line.words().first() is not some("length" | "train"))
  "{lines.join("\n")}\n"
}

// Each loop is 180 long, and the two are 50 further apart than the main line is long.
pub fn dumbbell_with_train(main: Int, train: Int) -> Text {
  "{dumbbell_track()}length 25 west east\nlength {main} main\nlength 90 w1 w2 e1 e2\n"
    + "train {train}\n"
}

// Two balloon loops, each with a fork whose first end is open.
pub const twins_text: Str = """
  turnout east west
  track sunrise sunset
  join east.2 sunrise.1 A-A
  join sunrise.2 east.3 A-B
  join west.2 sunset.1 A-A
  join sunset.2 west.3 A-B
  """
pub const twins_open_ends: Str = "Nothing is joined to east.1, west.1.\n"

// Neither loop has room for the train.
pub fn tight_twins() -> Text {
  "{twins_text}\nlength 5 east west sunrise\nlength 7 sunset\ntrain 8"
}

// Two balloon loops, and a main line that stops just short of the east one.
pub const unjoined_loops_text: Str = """
  turnout west east
  track main w1 w2 e
  join west.1 main.1 A-A
  join west.2 w1.1   A-A
  join w1.2   w2.1   A-A
  join w2.2   west.3 A-B
  join east.2 e.1    A-A
  join e.2    east.3 B-A
  """

pub fn oval() -> Layout { read_layout(oval_text) }
pub fn balloon() -> Layout { read_layout(balloon_text) }
pub fn wye() -> Layout { read_layout(wye_text) }
pub fn dogbone() -> Layout { read_layout(dogbone_text) }
pub fn staging() -> Layout { read_layout(staging_text) }
