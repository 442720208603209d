// Several field files, taken as one run of lines.

// A field file's name, as it was typed, and what it holds.
pub data Source { name: Text, text: Text }

// Each file is split by itself, so that its last line can't run into the next file's first.
pub fn lines(files: [Source]) -> List<Str> { files.flat_map(file => file.text.lines()) }
