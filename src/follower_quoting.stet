// Quoting the place that the cause points to, once the run has ended.
part of follower

// A file has no line that can be quoted outside these.
data LineRange { first: Int, last: Int }

const no_lines = LineRange { first: 1, last: 0 }

// Returns the first place that can be quoted, in the line that's given as the outcome's cause.
pub fn Follower.quote(edit self) -> Quote? {
  (:failed(chain) | :unfinished(some(chain))) = @outcome else return none
  cause = copy chain.likely_cause()

  // A line may have thousands of places that a large file lacks, so that isn't read for each.
  var ranges = Map<FileId, LineRange>()
  for place in places.find((try cause.telling_line()).text) {
    path = allowed.from_folder(cause.folder, place.path)
    found = @lines_to_quote(path, place.line, edit ranges) catch _ { continue }
    if found is some(rows) {
      return Quote { path: place.path, marked: place.line, lines: rows }
    }
  }

  none
}

fn Follower.lines_to_quote(
  edit self,
  path: Str,
  number: Int,
  edit ranges: Map<FileId, LineRange>,
) -> List<Line>? {
  target = allowed.resolve(path)
  if target.found is not :file { return none }

  file = @allowed.open(target.real)
  id = FileId.of(file)
  if @output is some(output) and id.matches(output) { return none }

  if not ranges.has(id) { ranges[id] = @unskipped_lines(path, id, file) }
  edit range = ranges[id]
  if not (range.first <= number <= range.last) { return none }

  before = Bookmark.unread(file)
  found = quotes.lines_around(file, before.mark.size, number) catch quotes.TooShort(short) {
    range.last = short.last_line
    return none
  }

  // Lines that were counted in one version of a file don't number those of another.
  if not before.is_intact(file) or @may_be_next_runs(file) {
    range = no_lines
    return none
  }

  found.filter(line => line.number >= range.first)
}

fn Follower.unskipped_lines(self, path: Str, id: FileId, file: io.File) -> LineRange {
  // The ledger doesn't have a skipped log that's behind a link or on another disk.
  if @settings.conventions.is_log_name(path) and file.stat().modified < @skipped_until {
    return no_lines
  }

  LineRange {
    first: @ledger.first_unskipped_line(id, file) else return no_lines,
    last: Int.max_value(),
  }
}
