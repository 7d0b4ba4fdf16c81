// The table of faults, beside the job sheet of the one that's chosen.
import icons { Icon }
import ../selection
import ./fault_form { FaultForm }
import ./fault_table { FaultTable, TableKey }
import ./job_sheet { JobSheet }

pub view Repairs() {
  var is_adding = false

  <div class="repairs">
    <div>
      <FaultTable/>
      <footer>
        <TableKey/>
        <button class="small primary" on.click={@is_adding = true}>
          <Icon name={icons.plus}/>"Add fault"
        </button>
      </footer>
    </div>
    if selection.outcome is some(outcome) { <JobSheet key={outcome.fault.id} outcome={outcome}/> }
  </div>
  if @is_adding {
    <FaultForm key="new" existing={none} on.close={@is_adding = false}/>
  }
}
