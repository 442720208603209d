// Several field files, taken as one run of lines.

// A field file's name, as it was typed, and what it holds.
pub data Source { name: Text, text: Text }

// Each file is split by itself, so that its last line can't run into the next file's first.
pub fn lines(files: [Source]) -> List<Str> {
  claim result == lines_of(files)

  // No file's line is lost or changed, and none is made up.
  claim every file in files {
    every line in file.text.lines() { result.has(line) }
  }

  claim every line in result {
    any file in files { file.text.lines().has(line) }
  }

  files.flat_map(file => file.text.lines())
}

// Each file's lines in turn.
pub spec fn lines_of(files: [Source]) -> [Str] { files.flat_map(file => file.text.lines()) }

// A file's position in the run, and the number of a line within that file.
pub data Place { file: Size, number: Int }

// Where one of the pooled lines came from. Lines are numbered from 1.
pub fn place_of(files: [Source], pooled_number: Int) -> Place {
  require pooled_number >= 1
  claim result.file < files.size and 1 <= result.number <= files[result.file].text.lines().size
  claim lines_of(files[..result.file]).size + result.number == pooled_number
  claim lines_of(files).get(pooled_number - 1) == files[result.file].text.lines()[result.number - 1]

  var number = pooled_number
  for at, file in files {
    // `number` counts from the top of this file.
    invariant number >= 1 and lines_of(files[..at]).size + number == pooled_number

    count = file.text.lines().size
    if number <= count { return Place { file: at, number } }
    number -= count
  }

  panic("no file has that line")
}
