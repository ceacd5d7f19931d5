// The learner's scores, which are kept in the browser.
import storage
import ./lesson/round { Mark }
import ./lesson/topics { Scores, Topic }

live saved = storage.slot("scores", Scores {})

pub live scores = @saved.value
pub live right = Topic.all.sum(topic => Int(@scores.tally(topic).right))
pub live tries = Topic.all.sum(topic => @scores.tally(topic).tries())
pub live topics_solved = Topic.all.count(topic => @scores.tally(topic).right > 0)

pub fn add(topic: Topic, outcome: Mark) { @saved.change(it => it.record(topic, outcome)) }

pub fn erase() { @saved.set(Scores {}) }
