// Quoting the place that the cause points to, once the run has ended.
part of follower

// Returns the first place that can be quoted, in the line that's given as the outcome's cause.
pub fn Follower.quote(edit self) -> Quote? {
  (:failed(chain) | :unfinished(some(chain))) = @outcome else return none
  cause = copy chain.likely_cause()

  // A line may have thousands of places that a large file lacks, so that isn't read for each.
  var last_lines = Map<FileId, Int>()
  for place in places.find((try cause.telling_line()).text) {
    path = allowed.from_folder(cause.folder, place.path)
    found = @lines_to_quote(path, place.line, edit last_lines) catch _ { continue }
    if found is some(rows) {
      return Quote { path: place.path, marked: place.line, lines: rows }
    }
  }

  none
}

fn Follower.lines_to_quote(
  edit self,
  path: Str,
  number: Int,
  edit last_lines: Map<FileId, Int>,
) -> List<Line>? {
  target = allowed.resolve(path)
  if target.found is not :file { return none }

  file = @allowed.open(target.real)
  id = FileId.of(file)
  if @output is some(output) and id.matches(output) { return none }
  if last_lines.get(id) is some(last) and number > last { return none }

  before = Bookmark.unread(file)
  found = quotes.lines_around(file, before.mark.size, number) catch quotes.TooShort(short) {
    last_lines[id] = short.last_line
    return none
  }

  // Lines that were counted in one version of a file don't number those of another.
  if before.is_intact(file) and not @may_be_next_runs(file) { return found }

  last_lines[id] = 0
  none
}
