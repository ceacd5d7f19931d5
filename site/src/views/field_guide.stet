// A card for each case, with the learner's record at it and a button to practice it.
import widgets/dialog
import ../lab
import ../lesson/topics { Group, Topic }
import ../record
import ./glyph { Glyph }
import ./scrolling { show_panel }

pub view Score() {
  <a class="score" href="#guide">
    if record.tries == 0 {
      "{Topic.all.size} cases to learn"
    } else {
      "{record.right} of {record.tries} right · {record.topics_solved} of {Topic.all.size} cases"
    }
  </a>
}

pub view FieldGuide() {
  action erase() {
    skip if running

    if await dialog.confirm("Reset your scores?", accept: "Reset", is_destructive: true) {
      record.erase()
    }
  }

  <section class="chapter" id="guide">
    <header>
      <hgroup>
        <h2>"Field guide"</h2>
        <p>"Every repair is one of these, or its mirror image. Can you predict them all?"</p>
      </hgroup>
      <button class="ghost" disabled={record.tries == 0} on.click={erase()}>"Reset scores"</button>
    </header>
    for group in Group.all {
      <h3>{group.title}</h3>
      <ul>
        for topic in Topic.all if topic.group == group { <TopicCard topic={topic}/> }
      </ul>
    }
    <dialog.ConfirmDialog/>
  </section>
}

view TopicCard(topic: Topic) {
  live example = topic.example()
  live tally = record.scores.tally(topic)

  fn practice() {
    lab.start_practice(topic)
    show_panel(if topic.group == :avl { :avl } else { :red_black }, :replay_or_practice)
  }

  <li id="topic-{topic.name}" class.solved={@tally.right > 0}>
    <Glyph repair={@example}/>
    <h4>{topic.title}</h4>
    <p>{topics.summary(topic)}</p>
    <footer>
      <span class="tally">
        if @tally.tries() == 0 { "Not tried" } else { "{@tally.right} of {@tally.tries()} right" }
      </span>
      <button class="small" aria-label="Practice {topic.title}" on.click={practice()}>
        "Practice"
      </button>
    </footer>
  </li>
}
