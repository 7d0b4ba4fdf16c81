// The table of faults, beside the job sheet of the one that's chosen.
import icons { Icon }
import ../selection
import ./fault_form { FaultForm }
import ./fault_table { FaultTable, TableKey }
import ./job_sheet { JobSheet }

pub view Repairs() {
  var is_adding = false

  <div class="repairs">
    <div class="fault-list">
      <FaultTable/>
      <footer>
        <TableKey/>
        <button class="small primary" on.click={@is_adding = true}>
          <Icon name={icons.plus}/>"Add fault"
        </button>
      </footer>
    </div>
    if selection.outcome is some(outcome) {
      <JobSheet key={outcome.fault.id} outcome={outcome}/>
    } else {
      <FirstSteps/>
    }
  </div>
  if @is_adding {
    <FaultForm key="new" existing={none} on.close={@is_adding = false}/>
  }
}

view FirstSteps() {
  <section class="panel">
    <h2>"Describe your refrigerator"</h2>
    <ol>
      <li>"Add its modules, with the time and the tools to open each."</li>
      <li>"Add the parts inside them, with their prices and how often they fail."</li>
      <li>"Under Sites, say which tools each site has."</li>
      <li>"Under Compare, make that the baseline, and then try regrouping."</li>
    </ol>
  </section>
}
