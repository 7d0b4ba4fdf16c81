// Explains why a site can't repair a fault, or can't do it with a smaller spare.
import ./assembly { Item, Work }
import ./repair { Job }

pub type Obstacle =
  | is_sealed(name: Text)
  | cannot_open(name: Text, missing: List<Text>)
  | cannot_replace(name: Text, missing: List<Text>)
  | not_stocked(name: Text)
  | uses_up(module: Text, part: Text, to_replacing: List<Obstacle>)

// Returns all that stands in the way, beginning with what's nearest to each broken item. That's
// nothing if the fault can be repaired.
pub fn to_any_repair(job: Job) -> List<Obstacle> { in_rows(job, 0, job.assembly.items.size) }

// Returns what keeps a site from working inside this module, or none if it could.
pub fn to_working_inside(job: Job, row: Size) -> Obstacle? {
  to_opening(job, row).first() else in_rows(job, row + 1, job.assembly.end_of(row)).first()
}

fn in_rows(job: Job, first: Size, end: Size) -> List<Obstacle> {
  var found = List<Obstacle>(), explained_to = first
  for row in first..end {
    if row < explained_to or not job.fault.breaks.has(job.assembly.items[row].id) { continue }
    (obstacles, cover) = along(job, path_to(job, row).filter(outer => outer >= first))

    // All else that's behind this cover would meet the same obstacles.
    if cover is some(shut) { explained_to = job.assembly.end_of(shut) }
    for obstacle in obstacles.reversed() {
      if not found.has(obstacle) { found.push(obstacle) }
    }
  }

  found
}

// Goes inward until a cover stops it, and returns what it met and that cover's row. There are no
// obstacles if anything on the way can be replaced.
fn along(job: Job, path: [Size]) -> (List<Obstacle>, Size?) {
  var found = List<Obstacle>()
  for row in path {
    to_whole = to_replacing(job, job.assembly.items[row])
    if to_whole.is_empty() { return ([], none) }
    found += to_whole
    if row == path.last() { break }
    to_cover = to_opening(job, row)
    if not to_cover.is_empty() { return (found + to_cover.reversed(), row) }
  }

  (found, none)
}

fn to_replacing(job: Job, item: Item) -> List<Obstacle> {
  var found = List<Obstacle>()
  if not job.site.can_do(item.swapping) {
    found.push(:cannot_replace(job.assembly.label_of(item.id), missing_for(job, item.swapping)))
  }

  if not job.site.may_stock(item.id) { found.push(:not_stocked(job.assembly.label_of(item.id))) }
  found
}

fn to_opening(job: Job, row: Size) -> List<Obstacle> {
  (assembly, item) = (job.assembly, job.assembly.items[row])
  if item.kind == :sealed_module { return [:is_sealed(assembly.label_of(item.id))] }

  var found = List<Obstacle>()
  if not job.site.can_do(item.opening) {
    found.push(:cannot_open(assembly.label_of(item.id), missing_for(job, item.opening)))
  }

  for inner in assembly.children_of(row) {
    // A broken part has to be replaced anyway, and is explained as any other is.
    part = assembly.items[inner]
    if not part.used_up_by_opening or job.fault.breaks.has(part.id) { continue }
    to_part = to_replacing(job, part)
    if to_part.is_empty() { continue }
    found.push(:uses_up(assembly.label_of(item.id), assembly.label_of(part.id), to_part))
  }

  found
}

fn missing_for(job: Job, work: Work) -> List<Text> {
  work.tools.filter(tool => not job.site.tools.has(tool))
}

fn path_to(job: Job, row: Size) -> List<Size> {
  var path: List<Size> = [row]
  while path[0] != 0 { path.insert(0, job.assembly.parents[path[0]]) }
  path
}
