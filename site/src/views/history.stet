// Every operation so far, with a button to replay each of its repairs.
import fields
import icons { Icon }
import extra/data_table { Query }
import ../lab
import ../lesson/round { Mark, mark }
import ../lesson/session { RepairId }
import ../lesson/wording
import ../rules/pair { Species }
import ./scrolling { show_panel }

const page_size = 5

// The row for a start from a given tree has no round.
pub data Entry { round: Int?, operation: Text }
pub Entry is fields.Fields

fn Entry.id(self) -> Text { @round.map(round => "{round}") else "start" }

pub view History() {
  var query = Query { page_size }
  live columns = [data_table.column("operation", "Operation", sortable: false, width: 120)]
    + Species.all.map(
      it => data_table.column(it.name, wording.tree_name(it), sortable: false, has_data: false)
    )
  live entries = List
      .filled_by(lab.session.rounds.size, round => {
        Entry { round, operation: wording.operation_name(lab.session.rounds[round].operation) }
      })
      .reversed()
    + if lab.session.given is none { [] } else { [Entry { round: none, operation: "Start" }] }
  live table =
    data_table.table(@entries, entry => entry.id(), @columns, @query, on.query: @query = value)

  <section class="chapter" id="history">
    <hgroup>
      <h2>"History"</h2>
      <p>"Newest first. Choose any repair to replay it backward."</p>
    </hgroup>
    <div class="ledger">
      <data_table.Table table={@table} label="History" empty="Nothing has been added yet.">
        view cell(entry, field) {
          match (Species.from_name(field), entry.round) {
            (some(species), some(round)) => <Repairs species={species} round={round}/>
            (some(species), none) => <Origin species={species}/>
            (none, _) => "{entry.operation}"
          }
        }
      </data_table.Table>
      if @entries.size > page_size { <data_table.Footer table={@table}/> }
    </div>
  </section>
}

view Origin(species: Species) {
  <div class="repairs muted">
    if lab.session.given?.species == species {
      "Given"
    } else {
      "Made from the given keys, row by row"
    }
  </div>
}

view Repairs(species: Species, round: Int) {
  fn replay(index: Int) {
    lab.replay(species, RepairId { round, index })
    show_panel(species, :replay_or_practice)
  }

  played = lab.session.rounds.get(round) else return
  lane = played.lanes.get(species)

  <div class="repairs">
    for index, repair in lane.shown_repairs() key index {
      (name, outcome) = (wording.case_name(repair.case), mark(lane.answers[index], repair))
      <button
        class="small {outcome.name}"
        aria-label="Replay {name} of {wording.operation_name(played.operation)}{remark(outcome)}"
        on.click={replay(index)}
      >
        match outcome {
          :right => <Icon name={icons.check}/>
          :wrong => <Icon name={icons.x}/>
          :watched => <Icon name={icons.rewind}/>
        }
        {name}
      </button>
    }
    if not lane.is_finished() { <span class="muted">"Your turn"</span> }
    if lane.trace.repairs.is_empty() { <span class="muted">"No repair"</span> }
  </div>
}

table remark(outcome: Mark) -> Str {
  :right   => ", predicted"
  :wrong   => ", missed"
  :watched => ""
}
