// What the list of files on `correct`'s command line means. It becomes survey lines in two steps:
// - `FileList.new` goes by the names alone. It gives each file the heading that it comes after, and
//   takes two names of one file as one.
// - `FileList.read` goes by the samples. It takes files with the same samples as one line, so that
//   a copy can't vouch for its original.
// In both, a line is trusted if any of its names is, and keeps every campaign that it was named in.
import cli
import io
import ./comparison
import ./failure { bad_data, bad_request }
import ./input_file
import ./survey { Sample }

// --trusted covers every file after it. If it took one value, `--trusted good/*` would leave all
// but the first of those files open to adjustment.
pub type LineArgument =
  | trusted                 // the files after this are never adjusted
  | others                  // the files after this may have an offset
  | campaign(CampaignName)  // the files after this share one offset
  | file(cli.File)          // a survey file

// It's a Setting so that it can be looked up as a path.
type CampaignName = cli.Setting where not it.text().is_empty(), "can't be empty"

pub LineArgument is cli.Cli {
  trusted as "--trusted", others as "--others", campaign as "--campaign NAME", file as "FILE"
}

// A file was named, in this spelling, after `--campaign`.
pub data Listing { campaign: Text, file: Text }

pub data Input { file: cli.File, is_trusted: Bool, listings: List<Listing> = [] }

// Both lists are in the order first named, and neither has anything twice.
pub type FileList { pub readonly inputs: List<Input>, pub readonly campaign_names: List<Text> }

pub fn FileList.new(arguments: [LineArgument]) -> FileList {
  campaign_names = campaign_names_in(arguments)
  inputs = inputs_in(arguments)
  if not inputs.any(input => input.is_trusted) { fail bad_request("--trusted needs a file") }
  FileList { inputs, campaign_names }
}

fn campaign_names_in(arguments: [LineArgument]) -> List<Text> {
  var names = Set<Text>()
  for argument in arguments {
    :campaign(name) = argument else continue

    // `--campaign old/*.icr` would take the first file as the name, and drop it from the reports.
    if is_file(name) {
      fail bad_request("--campaign: {name.text()} is a file, so put the campaign's name before it")
    }

    names.add(name.text())
  }

  names.keys()
}

fn is_file(name: CampaignName) -> Bool {
  // A name needn't be a usable path. It may be too long for one, or lead into a closed folder.
  found = io.stat("{name.setting()}") catch _ { none }
  found is some(stat) and stat.kind is not :folder
}

fn inputs_in(arguments: [LineArgument]) -> List<Input> {
  var by_identity = Map<(Int, Int), Input>(), heading: Size? = none
  for index, argument in arguments {
    :file(file) = argument else {
      heading = index
      continue
    }

    at = heading else fail bad_request("{file.text()}: put it after --trusted or --others")
    stat = input_file.stat(file)
    edit input =
      by_identity.get_or_insert((stat.device, stat.inode), Input { file, is_trusted: false })
    if arguments[at] is :trusted { input.is_trusted = true }
    if arguments[at] is :campaign(name) {
      input.listings.push(Listing { campaign: name.text(), file: file.text() })
    }
  }

  by_identity.values()
}

pub data Source {
  name: Text,
  is_trusted: Bool,
  samples: List<Sample>,
  listings: List<Listing> = [],
}

// The campaign that the line is a member of.
pub fn Source.campaign(self) -> Str? {
  claim (result is none) == (@is_trusted or @listings.is_empty())
  claim if result is some(name) {
    any listing in @listings { listing.campaign == name }
  }

  if @is_trusted { none } else { (try @listings.first()).campaign }
}

// Two listings that put an untrusted line in different campaigns.
pub fn Source.conflict(self) -> (Listing, Listing)? {
  claim (result is none)
    == (@is_trusted or every listing in @listings { @campaign() == listing.campaign })

  campaign = try @campaign()
  (@listings[0], try @listings.first_where(listing => listing.campaign != campaign))
}

// A file with the same samples as one that was named before it.
pub data Duplicate { name: Text, original: Text }

// Both lists are in the order in which the files were named.
pub data Archive { lines: List<Source>, copies: List<Duplicate> }

pub fn FileList.read(self) -> Archive {
  claim if succeeds { comparison.read_with_both never failed }

  archive = merge_copies(@inputs.map(input => read_source(input)))
  refuse_two_campaigns(archive.lines)
  archive
}

fn read_source(input: Input) -> Source {
  claim if succeeds {
    result.is_trusted == input.is_trusted
      and result.listings == input.listings
      and result.name == input.file.text()
      and any input_file.contents(file) returned contents {
        identical(file, input.file) and any comparison.read_with_both(compared) returned agreed {
          compared == contents and agreed == result.samples
        }
      }
  }

  bytes = input_file.contents(input.file)
  samples = comparison.read_with_both(bytes) catch problem {
    fail bad_data(input.file, problem.message())
  }

  Source {
    name: input.file.text(),
    is_trusted: input.is_trusted,
    samples,
    listings: input.listings,
  }
}

// This has to wait until copies are merged, since one may be trusted or in another campaign.
fn refuse_two_campaigns(lines: [Source]) {
  for line in lines {
    (first, second) = line.conflict() else continue
    both = [first, second].map(listing => {
      if listing.file == line.name {
        listing.campaign
      } else {
        "{listing.campaign} (as {listing.file})"
      }
    })

    fail bad_request("{line.name}: it's in two campaigns, {both[0]} and {both[1]}")
  }
}

// The line has the name of the first file with its samples, and is trusted if any such file is. It
// has the listings of them all.
spec fn stands_for(line: Source, files: [Source]) -> Bool {
  files.find_where(file => file.samples == line.samples) is some(first)
    and files[first].name == line.name
    and line.is_trusted == any file in files { file.samples == line.samples and file.is_trusted }
    and line.listings
      == files.flat_map(file => if file.samples == line.samples { file.listings } else { [] })
}

fn merge_copies(take files: List<Source>) -> Archive {
  spec named = old files

  // No two lines have the same samples.
  claim every later, line in result.lines {
    every earlier in 0..later { result.lines[earlier].samples != line.samples }
  }

  // Each file's samples are a line's, and each line is made from the files that have its samples.
  claim every file in named {
    any line in result.lines { line.samples == file.samples }
  }

  claim every line in result.lines { stands_for(line, named) }
  claim result.lines.size + result.copies.size == named.size

  var lines = List<Source>(), copies = List<Duplicate>()
  for done, file in take files {
    invariant every later, line in lines {
      every earlier in 0..later { lines[earlier].samples != line.samples }
    }

    invariant every seen in named[..done] {
      any line in lines { line.samples == seen.samples }
    }

    invariant every line in lines { stands_for(line, named[..done]) }

    if lines.find_where(line => line.samples == file.samples) is some(index) {
      if file.is_trusted { lines[index].is_trusted = true }
      lines[index].listings.extend(file.listings)
      copies.push(Duplicate { name: file.name, original: lines[index].name })
    } else {
      lines.push(file)
    }
  }

  Archive { lines, copies }
}
