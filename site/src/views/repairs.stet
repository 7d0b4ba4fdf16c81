import ../selection
import ./fault_table { FaultTable }
import ./job_sheet { JobSheet }

pub view Repairs() {
  <div class="repairs">
    <div><FaultTable/></div>
    if selection.outcome is some(outcome) { <JobSheet outcome={outcome}/> }
  </div>
}
