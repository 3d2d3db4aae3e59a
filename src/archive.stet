// Turns the files that were named into survey lines. Files with the same samples are one line, so
// that a copy can't vouch for its original.
import ./survey { Sample }

pub data Source { name: Text, is_trusted: Bool, samples: List<Sample> }

// A file with the same samples as one that was named before it.
pub data Duplicate { name: Text, original: Text }

// Both lists are in the order in which the files were named.
pub data Archive { lines: List<Source>, copies: List<Duplicate> }

pub fn merge_copies(take files: List<Source>) -> Archive {
  var lines = List<Source>(), copies = List<Duplicate>()
  for file in take files {
    if lines.find_where(line => line.samples == file.samples) is some(index) {
      if file.is_trusted { lines[index].is_trusted = true }
      copies.push(Duplicate { name: file.name, original: lines[index].name })
    } else {
      lines.push(file)
    }
  }

  Archive { lines, copies }
}
