// The cases as the field guide lists them, and the learner's record at each.
import json { Json }
import ../rules/cases { Case }
import ../rules/trace { Repair }
import ./round { Mark }
import ./script { Script }

pub table Group | title: Str {
  avl           | "AVL tree"
  adding        | "Red-black tree, after adding"
  removing      | "Red-black tree, after removing"
}

// `done` and `next` are a script that leads to the case.
pub table Topic | group: Group | title: Str        | done: Str           | next: Str {
  left_left     | :avl         | "Left-Left"       | "50_30_70_20_40"    | "10"
  right_right   | :avl         | "Right-Right"     | "20_10_40_30_50"    | "60"
  left_right    | :avl         | "Left-Right"      | "50_20_60_10_40"    | "30"
  right_left    | :avl         | "Right-Left"      | "20_10_50_30_60"    | "40"
  red_root      | :adding      | "Red root"        | "20_10_30"          | "40"
  red_uncle     | :adding      | "Red uncle"       | "30_20_40"          | "10"
  triangle      | :adding      | "Triangle"        | "30_10"             | "20"
  line          | :adding      | "Line"            | "30_20"             | "10"
  red_heir      | :removing    | "Red replacement" | "30_20_40_10"       | "-20"
  red_sibling   | :removing    | "Red sibling"     | "10_20_30_40_50_60" | "-10"
  black_nephews | :removing    | "Black nephews"   | "20_10_30_40_-40"   | "-10"
  near_nephew   | :removing    | "Near red nephew" | "20_10_40_30"       | "-10"
  far_nephew    | :removing    | "Far red nephew"  | "20_10_30_40"       | "-10"
}

pub table summary(topic: Topic) -> Str {
  :left_left     => "Too tall on the left, in a straight line. The child rises."
  :right_right   => "Too tall on the right, in a straight line. The child rises."
  :left_right    => "A bend. The grandchild rises, which makes it Left-Left."
  :right_left    => "A bend. The grandchild rises, which makes it Right-Right."
  :red_root      => "Nothing rises. The root turns black."
  :red_uncle     => "Nothing rises. The red moves up to the grandparent."
  :triangle      => "Two reds in a bend, and no red uncle. The lower red rises."
  :line          => "Two reds in a line, and no red uncle. The upper red rises."
  :red_heir      => "Nothing rises. The red that moved up turns black."
  :red_sibling   => "The sibling rises, and another case follows."
  :black_nephews => "Nothing rises. The sibling turns red."
  :near_nephew   => "The nephew rises, which leaves a far red nephew."
  :far_nephew    => "The sibling rises, and the shortage is over."
}

pub table topic_of(case: Case) -> Topic {
  :straight(:left)  => :left_left
  :straight(:right) => :right_right
  :bent(:left)      => :left_right
  :bent(:right)     => :right_left
  :red_root         => :red_root
  :red_uncle(_)     => :red_uncle
  :triangle(_)      => :triangle
  :line(_)          => :line
  :red_heir(_)      => :red_heir
  :red_sibling(_)   => :red_sibling
  :black_nephews(_) => :black_nephews
  :near_nephew(_)   => :near_nephew
  :far_nephew(_)    => :far_nephew
}

pub fn Topic.script(self) -> Script { Script.built_in(@done, next: @next) }

// The guide's pictures come from the real trees, so they can't disagree with them.
pub fn Topic.example(self) -> Repair {
  session = Script.built_in("{@done}_{@next}").session()
  lanes = session.rounds[session.rounds.size - 1].lanes
  repairs = lanes.avl.trace.repairs + lanes.red_black.trace.repairs
  repairs.first_where(repair => topic_of(repair.case) == self) else panic("it leads to its case")
}

pub data Tally { right: u32 = 0, wrong: u32 = 0 }
pub Tally is Json

pub fn Tally.tries(self) -> Int { Int(@right) + @wrong }

// The tallies are kept by the names of their topics.
pub data Scores { tallies: Map<Text, Tally> = Map() }
pub Scores is Json

pub fn Scores.tally(self, topic: Topic) -> Tally { @tallies.get(topic.name) else Tally {} }

pub fn Scores.record(edit self, topic: Topic, outcome: Mark) {
  // Whatever was saved, a prediction adds one to its own count, if that has room, and to no other.
  claim never panics
  claim every other: Topic {
    (was, now) = ((old self).tally(other), @tally(other))
    is_counted(was.right, other == topic and outcome == :right, now.right)
      and is_counted(was.wrong, other == topic and outcome == :wrong, now.wrong)
  }

  tally = @tally(topic)
  match outcome {
    :right => @tallies[topic.name] = Tally { ..tally, right: tally.right.saturating_add(1) }
    :wrong => @tallies[topic.name] = Tally { ..tally, wrong: tally.wrong.saturating_add(1) }
    :watched => {}
  }
}

spec fn is_counted(before: u32, is_due: Bool, after: u32) -> Bool {
  after == if is_due and before < u32.max_value() { before + 1 } else { before }
}
