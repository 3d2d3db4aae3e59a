// Turns the files that were named into survey lines. Files with the same samples are one line, so
// that a copy can't vouch for its original.
import ./survey { Sample }

// A file was named, in this spelling, after `--campaign`.
pub data Listing { campaign: Text, file: Text }

pub data Source {
  name: Text,
  is_trusted: Bool,
  samples: List<Sample>,
  listings: List<Listing> = [],
}

// The campaign that the line is a member of.
pub fn Source.campaign(self) -> Str? {
  claim (result is none) == (@is_trusted or @listings.is_empty())
  claim if result is some(name) {
    any listing in @listings { listing.campaign == name }
  }

  if @is_trusted { none } else { (try @listings.first()).campaign }
}

// Two listings that put an untrusted line in different campaigns.
pub fn Source.conflict(self) -> (Listing, Listing)? {
  claim (result is none)
    == (@is_trusted or every listing in @listings { @campaign() == listing.campaign })

  campaign = try @campaign()
  (@listings[0], try @listings.first_where(listing => listing.campaign != campaign))
}

// A file with the same samples as one that was named before it.
pub data Duplicate { name: Text, original: Text }

// Both lists are in the order in which the files were named.
pub data Archive { lines: List<Source>, copies: List<Duplicate> }

// The line has the name of the first file with its samples, and is trusted if any such file is. It
// has the listings of them all.
spec fn stands_for(line: Source, files: [Source]) -> Bool {
  files.find_where(file => file.samples == line.samples) is some(first)
    and files[first].name == line.name
    and line.is_trusted == any file in files { file.samples == line.samples and file.is_trusted }
    and line.listings
      == files.flat_map(file => if file.samples == line.samples { file.listings } else { [] })
}

pub fn merge_copies(take files: List<Source>) -> Archive {
  spec named = old files

  // No two lines have the same samples.
  claim every later, line in result.lines {
    every earlier in 0..later { result.lines[earlier].samples != line.samples }
  }

  // Each file's samples are a line's, and each line is made from the files that have its samples.
  claim every file in named {
    any line in result.lines { line.samples == file.samples }
  }

  claim every line in result.lines { stands_for(line, named) }
  claim result.lines.size + result.copies.size == named.size

  var lines = List<Source>(), copies = List<Duplicate>()
  for done, file in take files {
    invariant every later, line in lines {
      every earlier in 0..later { lines[earlier].samples != line.samples }
    }

    invariant every seen in named[..done] {
      any line in lines { line.samples == seen.samples }
    }

    invariant every line in lines { stands_for(line, named[..done]) }

    if lines.find_where(line => line.samples == file.samples) is some(index) {
      if file.is_trusted { lines[index].is_trusted = true }
      lines[index].listings.extend(file.listings)
      copies.push(Duplicate { name: file.name, original: lines[index].name })
    } else {
      lines.push(file)
    }
  }

  Archive { lines, copies }
}
