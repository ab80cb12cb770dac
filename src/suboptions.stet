// Splits comma-separated options with glibc's getsubopt. suboptions.c answers the port.

pub data Suboption {
  key: Size?,    // The key's index in `keys`, or none if it isn't there.
  value: Text?,  // What follows the first "=". For an unknown key, it's the whole option.
}

pub port Suboptions {
  split(line: Str, keys: [Text]) readonly -> List<Suboption>
    require not line.has(0)  // C would take a zero byte for the end of the line.
}
