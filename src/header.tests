fn header_of(text: Str) -> Header { parse(sections.split(text)) }

test "the version decides which side of the colon a well's value is on" {
  rest = "~W\nWELL. LEFT : RIGHT\n~P\nMUD. LEFT : RIGHT\n~C\nDEPT.M :"
  old_header = header_of("~V\n{each("VERS. 1.2 :", "VERS.1.20:")}\n{rest}")
  expect old_header.well[0].value == "RIGHT".bytes
    and old_header.parameters[0].value == "LEFT".bytes

  new_header = header_of("~V\n{each("VERS. 2.0 :", "vers. LAS 2 :", "VERS. :", "")}\n{rest}")
  expect new_header.well[0].value == "LEFT".bytes
}

fn is_wrapped(line: Str) -> Bool { header_of("~V\n{line}\n~C\nDEPT.M :").is_wrapped() }

test is_wrapped {
  "WRAP. YES : Several lines" => true
  "wrap.yes:"                 => true
  "WRAP: YES"                 => true
  "WRAP=YES"                  => true
  "WRAP. NO : One line"       => false
  ""                          => false
}

expect header_of("~V\nVERS. 3.0 :\n~C\nDEPT.M :") fails Problem { reason: :unsupported_version, .. }
expect header_of("") fails Problem { reason: :no_curves, .. }
