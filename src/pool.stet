// Several field files, taken as one run of lines.

// A field file's name, as it was typed, and what it holds.
pub data Source { name: Text, text: Text }

// Each file is split by itself, so that its last line can't run into the next file's first.
pub fn lines(files: [Source]) -> List<Str> { files.flat_map(file => file.text.lines()) }

// A file's position in the run, and the number of a line within that file.
pub data Place { file: Size, number: Int }

// Where one of the pooled lines came from. Lines are numbered from 1.
pub fn place_of(files: [Source], pooled_number: Int) -> Place {
  var number = pooled_number
  for at, file in files {
    count = file.text.lines().size
    if number <= count { return Place { file: at, number } }
    number -= count
  }

  panic("no file has that line")
}
