// Reads and writes well logs in the LAS format.

import ./src/header { Header }
import ./src/problem { Problem }
import ./src/sections

// A well log that has been read. It keeps nothing that points into the file.
pub type Log { header: Header }

// Reads the bytes of one file, in LAS 1.2 or 2.0.
export fn read(file: [u8]) -> Log fails Problem {
  Log { header: header.parse(sections.split(file)) }
}

// Returns a copy of the header, as the file declared it.
export fn Log.header(self) -> Header { @header }

// Says what's wrong, in English.
export fn problem_message(problem: Problem) -> Text { "{problem}" }
