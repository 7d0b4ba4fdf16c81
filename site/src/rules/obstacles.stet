// Explains why a site can't repair a fault, or can't do it with a smaller spare.
import ./assembly { Work }
import ./repair { Job }

pub type Obstacle =
  | is_sealed(name: Text)
  | cannot_open(name: Text, missing: List<Text>)
  | cannot_replace(name: Text, missing: List<Text>)
  | not_stocked(name: Text)

// Returns all that stands in the way, beginning with what's nearest to each broken item. That's
// nothing if the fault can be repaired.
pub fn to_any_repair(job: Job) -> List<Obstacle> { in_rows(job, 0, job.assembly.items.size) }

// Returns what keeps a site from working inside this module, or none if it could.
pub fn to_working_inside(job: Job, row: Size) -> Obstacle? {
  to_opening(job, row) else in_rows(job, row + 1, job.assembly.end_of(row)).first()
}

fn in_rows(job: Job, first: Size, end: Size) -> List<Obstacle> {
  var found = List<Obstacle>()
  for row in first..end {
    if not job.fault.breaks.has(job.assembly.items[row].id) { continue }
    for obstacle in along(job, path_to(job, row).filter(outer => outer >= first)).reversed() {
      if not found.has(obstacle) { found.push(obstacle) }
    }
  }

  found
}

// Goes inward until a cover stops it. Returns nothing if anything on the way can be replaced.
fn along(job: Job, path: [Size]) -> List<Obstacle> {
  var found = List<Obstacle>()
  for row in path {
    item = job.assembly.items[row]
    (has_tools, may_stock) = (job.site.can_do(item.swapping), job.site.may_stock(item.id))
    if has_tools and may_stock { return [] }
    label = job.assembly.label_of(item.id)
    if not has_tools {
      found.push(:cannot_replace(label, missing_for(job, item.swapping)))
    }

    if not may_stock { found.push(:not_stocked(label)) }
    if row != path.last() and to_opening(job, row) is some(obstacle) { return found + [obstacle] }
  }

  found
}

fn to_opening(job: Job, row: Size) -> Obstacle? {
  item = job.assembly.items[row]
  if item.kind == :sealed_module { return :is_sealed(job.assembly.label_of(item.id)) }
  if job.site.can_do(item.opening) { return none }
  :cannot_open(job.assembly.label_of(item.id), missing_for(job, item.opening))
}

fn missing_for(job: Job, work: Work) -> List<Text> {
  work.tools.filter(tool => not job.site.tools.has(tool))
}

fn path_to(job: Job, row: Size) -> List<Size> {
  var path: List<Size> = [row]
  while path[0] != 0 { path.insert(0, job.assembly.parents[path[0]]) }
  path
}
