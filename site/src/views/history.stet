// Every operation so far, with a button to replay each of its repairs.
import fields
import icons { Icon }
import extra/data_table { Query }
import ../lab
import ../lesson/round { Mark, mark }
import ../lesson/session { RepairId }
import ../lesson/wording
import ../rules/pair { Species }
import ./panel { go_to_panel, title }

const page_size = 5

pub data Entry { round: Int, operation: Text }
pub Entry is fields.Fields

pub view History() {
  var query = Query { page_size }
  live columns = [data_table.column("operation", "Operation", sortable: false, width: 120)]
    + Species.all.map(it => data_table.column(it.name, title(it), sortable: false, has_data: false))
  live entries = List
    .filled_by(lab.session.rounds.size, round => {
      Entry { round, operation: wording.operation_name(lab.session.rounds[round].operation) }
    })
    .reversed()
  live table =
    data_table.table(@entries, entry => "{entry.round}", @columns, @query, on.query: @query = value)

  <section class="chapter" id="history">
    <hgroup>
      <h2>"History"</h2>
      <p>"Newest first. Choose any repair to replay it backward."</p>
    </hgroup>
    <div class="ledger">
      <data_table.Table table={@table} label="History" empty="Nothing has been added yet.">
        view cell(entry, field) {
          if Species.from_name(field) is some(species) {
            <Repairs species={species} entry={entry}/>
          } else {
            {entry.operation}
          }
        }
      </data_table.Table>
      if @entries.size > page_size { <data_table.Footer table={@table}/> }
    </div>
  </section>
}

view Repairs(species: Species, entry: Entry) {
  fn replay(index: Int) {
    lab.replay(species, RepairId { round: entry.round, index })
    go_to_panel(species)
  }

  round = lab.session.rounds.get(entry.round) else return
  lane = round.lanes.get(species)

  <div class="repairs">
    for index, repair in lane.shown_repairs() key index {
      (name, outcome) = (wording.case_name(repair.case), mark(lane.answers[index], repair))
      <button
        class="small {outcome.name}"
        aria-label="Replay {name} of {entry.operation}{remark(outcome)}"
        on.click={replay(index)}
      >
        match outcome {
          :right => <Icon name={icons.check}/>
          :wrong => <Icon name={icons.x}/>
          :watched => <Icon name={icons.rewind}/>
        }
        {name}
      </button>
    }
    if not lane.is_finished() { <span class="muted">"Your turn"</span> }
    if lane.trace.repairs.is_empty() { <span class="muted">"No repair"</span> }
  </div>
}

table remark(outcome: Mark) -> Str {
  :right   => ", predicted"
  :wrong   => ", missed"
  :watched => ""
}
