// What's known of a file before its rows are read. A problem with any of it leaves every row in
// doubt.

import ./header { Header }
import ./marker { Marker }
import ./records { Width }
import ./sections { Line, Sections }
import ./strays

pub data Outline {
  parts: Sections,
  header: Header,
  // This is the customary one if none is declared.
  marker: Marker,
  is_marker_declared: Bool,
  // The number of the last data line, if the file stops at that line's last character.
  unended_line: Int?,
}

pub fn Outline.parse(file: [u8]) -> Outline {
  from file

  parts = sections.split(file)
  declared = header.parse(parts)
  declared_marker = marker.find(declared.declarations())
  is_marker_declared = declared_marker is not none
  null = declared_marker else Marker.customary()
  strays.check(parts, declared, null)

  unended_line = if parts.rows.last() is some(line) and sections.stops_in(file, line) {
    some(line.number)
  } else {
    none
  }

  Outline { parts, header: declared, marker: null, is_marker_declared, unended_line }
}

pub fn Outline.width(self) -> Width { @header.curves.size + 1 }

// The lines that declare nothing, though one may speak of a marker.
pub fn Outline.remarks(self) -> List<Line> { @parts.other + @parts.custom }
