// The lines that the tests in more than one file pack.
import io
import server/scenarios { CommandResult, run_command, write_file }
import ./tool { pack_line }

// "late" crosses the trusted line, "early" crosses only "late", and "far" crosses nothing.
pub fn pack_survey() {
  pack_line("base", "0,0,1000 100,0,2000")
  pack_line("late", "10,-10,1600 10,10,1600 10,30,2000 10,40,")
  pack_line("early", "0,20,1000 20,20,1000")
  pack_line("far", "900,900,1000")
}

pub const survey_offsets: List<Int> = [0, 500, -300]

pub const lines_header =
  "file,status,offset_ns,round,crossings,supporting,contradicting,note,campaign,estimate_ns\n"

// The old reader's values for "base", and for "late" if it took the missing echo for a zero.
pub const base_values: List<i32> = [0, 0, 1000, 1000, 0, 2000]

pub const misread_late: List<i32> = [100, -100, 1600, 100, 100, 1600, 100, 300, 2000, 100, 400, 0]

pub const difference = "late: the readers differ at sample 4: the old one gives [100, 400, 0], and the new one [100, 400, -1]"

// line.icr is 400 ns late, but agrees with base.icr at a camp where it crosses that four times.
pub const camp = "1000,-5,10000 1000,5,10000 1010,5,10000 1010,-5,10000 1020,-5,10000 1020,5,10000 1030,5,10000 1030,-5,10000"

pub const after_camp =
  "2000,-5,10400 2000,5,10400 2600,5,10400 2600,-5,10400 3200,-5,10400 3200,5,10400"

pub fn pack_camp() {
  pack_line("base.icr", "0,0,10000 5000,0,10000")
  pack_line("line.icr", "{camp} {after_camp}")
}

pub const camp_files = "--trusted base.icr --others line.icr"

// a.icr's places imply 300, 410 and 900, and b.icr's 330 and 451. c.icr crosses only b.icr.
pub fn pack_season() {
  pack_line("base.icr", "0,0,10000 9000,0,10000")
  pack_line(
    "a.icr",
    "1000,-50,10300 1000,50,10300 2000,50,10410 2000,-50,10410 3000,-50,10900 3000,50,10900",
  )
  pack_line("b.icr", "5000,-50,10330 5000,50,10330 6000,50,10451 6000,-50,10451 6000,-900,10451")
  pack_line("c.icr", "5500,-500,10600 6500,-500,10600")
}

pub const one_campaign = "--trusted base.icr --campaign old a.icr b.icr c.icr"

// a.icr crosses t.icr twice, and is 400 ns late. m.icr crosses a.icr, and d.icr crosses only m.icr,
// twice. Those two need no offset.
pub fn pack_chain() {
  pack_line("t.icr", "0,0,10000 9000,0,10000")
  pack_line("a.icr", "200,50,10400 200,-50,10400 1000,-50,10400 1000,3000,10400")
  pack_line("m.icr", "900,1000,10000 4000,1000,10000")
  pack_line("d.icr", "2000,900,10000 2000,1100,10000 3000,1100,10000 3000,900,10000")
}

// t.csv has its columns out of order, a note, Windows line endings and a blank line.
pub fn pack_from_spreadsheets() {
  io.make_folders("old")
  write_file(
    "t.csv",
    "delay_ns,note,y_m,x_m\r\n10000,\"firn, wet\",0,0\r\n10000,,0,9000\r\n\r\n,,-0.5,9000.1\r\n",
  )
  write_file("old/a.csv", "x_m,y_m,delay_ns\n1000,-50,10400\n1000,50,10400\n")
  for name in ["t", "old/a"] {
    expect run_command("pack {name}.csv --out {name}.icr") == CommandResult {}
  }
}
