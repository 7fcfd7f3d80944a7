// Works out which comment lines each reminder has.
import ./comment_lines { Line }
import ./headings { Heading }
import ./markers
import ./sentences

// A reminder's lines run from `first` to `end`, in the file's list of comment lines. The reminder
// before it stops at `previous_end`. `marker_end` is a position in its first line.
pub data Extent { previous_end: Int, first: Int, end: Int, marker_end: Int, heading: Heading? }

// Whether this line belongs to the same reminder as the one before it.
pub spec fn is_continuation(lines: [Line], index: Int) -> Bool {
  0 < index < lines.size
    and not markers.has_marker(lines[index].text)
    and continues(lines[index - 1], lines[index])
}

pub fn find(lines: [Line]) -> List<Extent> {
  // Every line with a marker starts a reminder, and no line is in two.
  claim every index, line in lines {
    markers.has_marker(line.text) == result.any(extent => extent.first == index)
  }

  claim result.map(extent => lines[extent.first])
    == lines.filter(line => markers.has_marker(line.text))

  // A reminder has each line that continues it, and stops at the first that doesn't.
  claim every extent in result {
    not is_continuation(lines, extent.end)
      and every index in extent.first + 1..extent.end { is_continuation(lines, index) }
  }

  claim every extent in result {
    markers.after_marker(lines[extent.first].text) == extent.marker_end
  }

  claim every extent in result { headings.is_known_for(extent, lines) }
  claim every extent in result { 0 <= extent.first < extent.end <= lines.size }
  claim every i in 0..result.size {
    every j in 0..i { result[j].end <= result[i].first }
  }

  var extents = List<Extent>()
  for index, line in lines {
    // The lines that the last reminder has taken beyond this point have no marker.
    invariant every taken in index..(extents.last()?.end else 0) {
      taken < lines.size and not markers.has_marker(lines[taken].text)
    }

    invariant extents.map(extent => lines[extent.first])
      == lines[..index].filter(earlier => markers.has_marker(earlier.text))

    previous_end = extents.last()?.end else 0
    if index < previous_end { continue }
    marker_end = markers.after_marker(line.text) else continue
    heading = headings.over(lines, index, extents.last())
    end = end_of(lines, index)
    extents.push(Extent { previous_end, first: index, end, marker_end, heading })
  }

  extents
}

// Returns where a reminder that starts on the line at `first` ends.
pub fn end_of(lines: [Line], first: Int) -> Int {
  require 0 <= first < lines.size
  claim first < result <= lines.size
  claim not is_continuation(lines, result)
    and every index in first + 1..result { is_continuation(lines, index) }

  var end = first + 1
  while lines.get(end) is some(line)
      and continues(lines[end - 1], line)
      and not markers.has_marker(line.text) {
    end += 1
  }

  end
}

// Whether a reminder's text goes on in this line, if that has no marker of its own.
fn continues(previous: Line, line: Line) -> Bool {
  line.number <= previous.number + 1
    and sentences.has_words(line.text)
    and not starts_with_tag(line.text)
    and ((line.is_attached and not is_aside(previous.text))
      or sentences.spans(previous.text, line.text))
}

const documentation_tags: List<Str> = [
  "@param", "@return", "@returns", "@throws", "@see", "@author", "@since", "@deprecated",
  "@example", "@type", "@typedef", "@typeParam",
]

// The word has to end there, or it's somebody's name, such as @seema.
fn starts_with_tag(line: [u8]) -> Bool {
  end = line.find_where(byte => not (markers.is_in_word(byte) or byte is '@' | '-')) else line.size
  documentation_tags.any(tag => tag.bytes == line[..end])
}

// Whether the line ends with a whole reminder in parentheses, as in "Slow (TODO: cache it)".
fn is_aside(line: [u8]) -> Bool {
  at = markers.after_marker(line) else return false
  rest = line[at..]
  line[..at].has('(')
    and rest.ends_with(")")
    and rest.count(byte => byte == ')') > rest.count(byte => byte == '(')
}
